// Moves are made at the epoch, which is the start of a Thursday, so this is their deadline.
pub const friday_at_five = Moment.epoch() + 41h

// Returns a request that was sent to team "a", after these moves.
pub fn played(moves: [Move], from: Custody = Custody { holder: "a" }) -> Custody {
  var current = copy from
  for move in moves {
    current = current.after(move, "someone", Moment.epoch(), friday_at_five)
  }

  current
}

// Adds a step with none of the usual checks. Returns none if the type itself rules out the result.
pub fn with_step(before: Custody, event: Event, user_id: Str, holder: Str) -> Custody? {
  var steps = copy before.steps
  due = if event is :offered(_) { some(friday_at_five) } else { none }
  steps.push(Step { event, holder: before.holder, user_id, time: Moment.epoch(), due })
  stage = stage_after(event)
  if is_possible(holder, stage, steps) { Custody { holder, stage, steps } } else { none }
}

test "a request only moves when an offer is accepted" {
  expect played([:offer("b")]).holder == "a"
  expect played([:offer("b"), each(Move.decline, Move.withdraw, Move.resolve)]).holder == "a"
  expect played([:offer("b"), :accept]).holder == "b"
}

test "an offer to a team that held or declined the request goes to the referee" {
  circle = played([:offer("b"), :accept, :offer("c"), :accept, :offer(each("a", "b"))])
  expect circle.stage is :with_referee and circle.holder == "c"
  expect played([:offer("b"), :decline, :offer("b")]).stage is :with_referee
  expect played([:offer("b"), :decline, :offer("c"), :accept, :offer("b")]).stage is :with_referee
}

test "an offer that was withdrawn can be made again" {
  expect played([:offer("b"), :withdraw, :offer("b")]).stage == :offered("b")
}

test "an offer expires at its deadline and no sooner, and the request stays put" {
  offered = played([:offer("b")])
  expect offered.as_of(friday_at_five - 1ms) == offered
  expired = offered.as_of(friday_at_five + each(0ms, 1ms, 1_000_000h))
  expect expired.holder == "a" and expired.stage is :working
  expect expired.steps[1..]
    == [Step { event: :expired("b"), holder: "a", user_id: "", time: friday_at_five }]
  expect expired.as_of(friday_at_five + 1h) == expired
}

test "reopening a request forgets neither its teams nor its referee" {
  expect played([:offer("b"), :accept, :resolve, :reopen, :offer("a")]).stage is :with_referee
  reopened = played([:offer("b"), :decline, :offer("b"), :assign("b"), :resolve, :reopen])
  expect reopened.obstacle(:offer("c"))
    == "A referee assigned this request, so it can't be passed on."
}

test "a circle that an older build reopened stays free, until it circles again" {
  resolved = played([:offer("b"), :decline, :offer("b"), :resolve])
  freed = with_step(resolved, :reopened, "someone", "a") else panic("that's what it saved")
  expect freed.obstacle(:offer("c")) is none
  expect played([:resolve, :reopen], from: freed).stage is :working
  expect played([:offer("b"), :resolve, :reopen], from: freed).stage is :with_referee
}

test "a canceled request stays canceled" {
  canceled = played([:offer("b"), :cancel])
  expect canceled.obstacle(each(Move.accept, Move.reopen, Move.resolve, Move.offer("c")))
    == "This request has been canceled."
}

test "a request can't be on offer to a team that has had it, or after a referee's assignment" {
  expect is_possible("b", :offered("c"), played([:offer("b"), :accept]).steps)
  expect not is_possible("b", :offered(each("a", "b")), played([:offer("b"), :accept]).steps)
  assigned = played([:offer("b"), :decline, :offer("b"), :assign("a")])
  expect not is_possible("a", each(Stage.offered("c"), Stage.with_referee), assigned.steps)
}

// ## A plain model
// It remembers what the brief's rules need, and keeps no trail.

pub type Team = a | b | c

pub type Attempt =
  | offer(Team)
  | withdraw
  | accept
  | decline
  | let_expire
  | call_referee
  | assign(Team)
  | resolve
  | cancel
  | reopen

pub data Model {
  holder: Team = :a,
  offered_to: Team? = none,
  had_it: List<Team> = [:a],
  is_disputed: Bool = false,
  reached_referee: Bool = false,
  is_final: Bool = false,
  is_open: Bool = true,
  is_canceled: Bool = false,
  is_overdue: Bool = false,
}

// A call needs `is_overdue` as well, which a Custody knows nothing of.
pub fn Model.allows(self, attempt: Attempt) -> Bool {
  is_free = @is_open and @offered_to is none and not @is_disputed and not @is_final
  match attempt {
    :offer(team) => is_free and team != @holder
    :withdraw | :accept | :decline | :let_expire => @offered_to is not none
    :call_referee => @is_open and not @is_disputed and not @is_final
    :assign(_) => @is_disputed
    :resolve | :cancel => @is_open
    :reopen => not @is_open and not @is_canceled
  }
}

pub fn Model.apply(edit self, attempt: Attempt) {
  if @offered_to.take() is some(team) and attempt is :accept | :decline | :let_expire {
    @had_it.push(team)
    if attempt is :accept { @holder = team }
  }

  @is_open = attempt is not :resolve | :cancel
  @is_canceled = attempt is :cancel
  if attempt is :offer(team) {
    if @had_it.has(team) { @reached_referee = true } else { @offered_to = team }
  }

  if attempt is :call_referee { @reached_referee = true }
  if attempt is :assign(team) { (@holder, @is_final) = (team, true) }
  @is_disputed = @is_open and @reached_referee and not @is_final

  // The holder never replies here, so its clock is older than any offer's.
  if attempt is :let_expire { @is_overdue = true }
  if attempt is :accept or @is_disputed or not @is_open { @is_overdue = false }
}

fn Model.stage(self) -> Stage {
  if @is_canceled { return :canceled }
  if not @is_open { return :resolved }
  if @is_disputed { return :with_referee }
  if @offered_to is some(team) { :offered(team.name) } else { :working }
}

fn move_for(attempt: Attempt) -> Move? {
  match attempt {
    :let_expire => none
    :offer(team) => :offer(team.name)
    :assign(team) => :assign(team.name)
    :call_referee => :call_referee
    :withdraw => :withdraw
    :accept => :accept
    :decline => :decline
    :resolve => :resolve
    :cancel => :cancel
    :reopen => :reopen
  }
}

pub fn every_attempt() -> List<Attempt> {
  var attempts: List<Attempt> = [
    :withdraw, :accept, :decline, :let_expire, :call_referee, :resolve, :cancel, :reopen,
  ]
  for team in Team.all { attempts.extend([:offer(team), :assign(team)]) }
  attempts
}

// Returns none if the attempt is refused, or changes nothing.
fn try_out(real: Custody, attempt: Attempt) -> Custody? {
  if move_for(attempt) is some(move) {
    return if real.obstacle(move) is none { played([move], from: real) } else { none }
  }

  later = real.as_of(friday_at_five)
  if later == real { none } else { later }
}

fn compare_from(real: Custody, model: Model, moves_left: Int) {
  expect real.holder == model.holder.name and real.is_open() == model.is_open
  expect real.stage == model.stage() and real.is_final() == model.is_final
  if moves_left == 0 { return }
  for attempt in every_attempt() {
    tried = try_out(real, attempt)
    expect (tried is not none) == model.allows(attempt)
    moved = tried else continue
    var next = copy model
    next.apply(attempt)
    compare_from(moved, next, moves_left - 1)
  }
}

test "every run of nine moves among three teams matches the model" {
  compare_from(Custody { holder: "a" }, Model {}, 9)
}

// Which team holds a request, and how that may change. This is the heart of the help desk. It knows
// nothing of accounts or the store, and access.stet says who may make each move.

pub type TeamId = Text
pub type Stage = working | offered(TeamId) | with_referee | resolved | canceled

// What someone asks to do.
pub type Move =
  | offer(TeamId)
  | withdraw
  | accept
  | decline
  | call_referee
  | assign(TeamId)
  | resolve
  | cancel
  | reopen

// What came of it. `circled` is an offer that went to the referee instead of the team that it
// names. `reopened_for_referee` reopens a request that was resolved while it waited for one. An
// offer that has `expired` is nobody's move, so its step has no user.
pub type Event =
  | offered(TeamId)
  | circled(TeamId)
  | withdrawn
  | accepted(TeamId)
  | declined(TeamId)
  | expired(TeamId)
  | assigned(TeamId)
  | resolved
  | canceled
  | reopened
  | reopened_for_referee
  | called_referee

// `holder` is the team that had the request just before this step. Only an offer has a `due`, and
// not one that an older build saved.
pub data Step { event: Event, holder: TeamId, user_id: Text, time: Moment, due: Moment? = none }

// The two teams in a step, which are the same if it isn't a referral.
pub fn Step.teams(self) -> (Str, Str) {
  match @event {
    :offered(team)
      | :circled(team)
      | :accepted(team)
      | :declined(team)
      | :expired(team)
      | :assigned(team) => (@holder, team)
    :withdrawn | :called_referee | :resolved | :canceled | :reopened | :reopened_for_referee =>
      (@holder, @holder)
  }
}

// There's one `holder`, and an offer only names a second team. So no order of moves can leave a
// request with two owners, or with none.
pub data Custody { holder: TeamId, stage: Stage = :working, steps: List<Step> = [] }
  where is_possible(holder, stage, steps)

fn is_possible(holder: Str, stage: Stage, steps: [Step]) -> Bool {
  match stage {
    :offered(team) => team != holder and not had_turn(steps, team) and not was_assigned(steps)
    :with_referee => not was_assigned(steps)
    :working | :resolved | :canceled => true
  }
}

fn had_turn(steps: [Step], team: Str) -> Bool {
  steps.any(
    step => step.holder == team
      or (step.event is :declined(other) | :expired(other) and other == team)
  )
}

fn was_assigned(steps: [Step]) -> Bool { steps.any(step => step.event is :assigned(_)) }

pub fn Custody.is_open(self) -> Bool { @stage is :working | :offered(_) | :with_referee }

// Whether a referee has picked the team that must finish it.
pub fn Custody.is_final(self) -> Bool { was_assigned(@steps) }

pub fn Custody.would_circle(self, team: Str) -> Bool { had_turn(@steps, team) }

// Whether a team's move would be made for this one.
pub fn Custody.is_move_of(self, team: Str, move: Move) -> Bool {
  if move is :accept | :decline { @stage == :offered(team) } else { @holder == team }
}

pub fn Custody.reached_referee(self) -> Bool {
  @steps.any(step => step.event is :circled(_) | :called_referee)
}

// The deadline of the offer that's waiting, if there is one.
pub fn Custody.offer_due(self) -> Moment? {
  if @stage is :offered(_) { @steps.last()?.due } else { none }
}

pub fn Custody.has_run_out(self, now: Moment) -> Bool { @offer_due() is some(due) and due <= now }

// Returns the custody as it is at `now`, by when its offer may have expired.
pub fn Custody.as_of(self, now: Moment) -> Custody {
  (:offered(team), some(due)) = (@stage, @offer_due()) else return self
  if now < due { return self }
  var steps = copy @steps
  steps.push(Step { event: :expired(team), holder: @holder, user_id: "", time: due })
  Custody { holder: @holder, stage: :working, steps }
}

// Each team that has held the request or been offered it. A team may be listed more than once.
pub fn Custody.teams(self) -> List<TeamId> {
  claim every team: TeamId { result.has(team) == @involves(team) }

  [copy @holder] + @steps.flat_map(step => [Text(step.teams().0), Text(step.teams().1)])
}

pub spec fn Custody.involves(self, team: Str) -> Bool {
  team == @holder or any step in @steps { step.teams().0 == team or step.teams().1 == team }
}

// Returns why nobody can make this move now, or none if it can be made.
pub fn Custody.obstacle(self, move: Move) -> Str? {
  if move is :offer(team) and team == @holder { return "Your team already holds this request." }
  obstacles(move, @stage, is_final: @is_final())
}

// The first row that matches wins.
table obstacles(move: Move, stage: Stage, is_final: Bool) -> Str? {
  :reopen             | :resolved     | _    => none
  _                   | :resolved     | _    => "This request has been resolved."
  _                   | :canceled     | _    => "This request has been canceled."
  :reopen             | _             | _    => "This request is still open."
  :resolve or :cancel | _             | _    => none
  :call_referee       | _             | true => "A referee has already assigned this request."
  :call_referee       | :with_referee | _    => "This request is waiting for the referee."
  :call_referee       | _             | _    => none
  :offer(_)           | _             | true => "A referee assigned this request, so it can't be passed on."
  :offer(_)           | :offered(_)   | _    => "This request is already on offer. Withdraw that offer first."
  :offer(_)           | :with_referee | _    => "This request is waiting for the referee."
  :offer(_)           | :working      | _    => none
  :assign(_)          | :with_referee | _    => none
  :assign(_)          | _             | _    => "This request isn't waiting for a referee."
  _                   | :offered(_)   | _    => none
  _                   | _             | _    => "This request isn't on offer."
}

// Returns the custody as it is once `move` has been made. `due` is an offer's deadline.
pub fn Custody.after(self, move: Move, user_id: Str, time: Moment, due: Moment) -> Custody {
  require @obstacle(move) is none
  claim never panics

  // A request stays with its team until another accepts it, or a referee assigns it.
  claim match move {
    :accept => @stage == :offered(result.holder)
    :assign(team) => @stage is :with_referee and result.holder == team and result.is_final()
    else => result.holder == @holder
  }

  // An offer goes to the referee if that team has held the request, declined it or let it expire,
  // and otherwise to the team.
  claim if move is :offer(team) {
    if any step in @steps {
      step.holder == team or step.event == :declined(team) or step.event == :expired(team)
    } {
      result.stage is :with_referee
    } else {
      result.stage == :offered(team)
    }
  }

  // The trail remembers each team that held or declined it.
  claim result.steps.size == @steps.size + 1
    and result.steps[..@steps.size] == @steps
    and result.steps[@steps.size].holder == @holder
  claim if move is :decline and @stage is :offered(team) {
    result.steps[@steps.size].event == :declined(team)
  }

  // The harm: nobody but a referee can land a team with a request that it has already been rid of,
  // and once a referee has spoken, the asker is never sent anywhere else.
  claim if result.holder != @holder and move is not :assign(_) {
    every step in @steps {
      step.holder != result.holder
        and step.event != :declined(result.holder)
        and step.event != :expired(result.holder)
    }
  }

  claim if any step in @steps { step.event is :assigned(_) } {
    result.holder == @holder and result.stage is :working | :resolved | :canceled
  }

  event = @event_for(move)
  var steps = copy @steps
  offer_due = if event is :offered(_) { some(due) } else { none }
  steps.push(Step { event, holder: @holder, user_id, time, due: offer_due })
  holder = if event is :accepted(team) | :assigned(team) { team } else { @holder }
  Custody { holder, stage: stage_after(event), steps }
}

fn Custody.event_for(self, move: Move) -> Event {
  match (move, @stage) {
    (:offer(team), _) => if @would_circle(team) { :circled(team) } else { :offered(team) }
    (:accept, :offered(team)) => :accepted(team)
    (:decline, :offered(team)) => :declined(team)
    (:accept | :decline, _) => panic("only an offer can be answered")
    (:withdraw, _) => :withdrawn
    (:call_referee, _) => :called_referee
    (:assign(team), _) => :assigned(team)
    (:resolve, _) => :resolved
    (:cancel, _) => :canceled
    (:reopen, _) => if @was_resolved_in_dispute() { :reopened_for_referee } else { :reopened }
  }
}

// It isn't enough that a circle has had no ruling. An older build reopened such requests without
// the referee, and those stay free.
fn Custody.was_resolved_in_dispute(self) -> Bool {
  before_resolving = @steps.get(@steps.size - 2) else return false
  @reached_referee() and not @is_final() and stage_after(before_resolving.event) is :with_referee
}

fn stage_after(event: Event) -> Stage {
  match event {
    :offered(team) => :offered(team)
    :circled(_) | :called_referee | :reopened_for_referee => :with_referee
    :withdrawn | :accepted(_) | :declined(_) | :expired(_) | :assigned(_) | :reopened => :working
    :resolved => :resolved
    :canceled => :canceled
  }
}

// These break each rule about requests on purpose. The mutations never do, so nothing else would
// notice if one were weakened.
import time
import server/private_rows { Private }
import ./bare_state { broken_rule, message_by, request_with, save_message, save_reason, state_with }
import ./custody { Event, Move, Step, friday_at_five, played, with_step }
import ./roles { Role }
import ./state { Agent, Owed }

const in_own_name = "a request starts afresh, in its sender's own name"
const recorded = "a request is never removed or rewritten, and its trail records each move"
const by_consent = "a request only moves when a team accepts it or a referee assigns it"
const own_move = "people only make the moves that are theirs to make"
const right_stage = "a move is only made at a stage that allows it"

const true_circle = "an offer goes to the referee exactly when its team has already had its turn"

const true_trail = "a request is where its trail says that it went"
const own_words = "people only write as themselves, where they have a part to play"
const own_reason = "a reason is only saved with the step that it explains"
const explained = "whatever needs a reason or a message is saved with one"

const today = time.date(Moment.epoch())

// After these moves, "a" holds the request and it's waiting for the referee.
const circle: List<Move> = [:offer("b"), :decline, :offer("b")]

// Returns the rule that's broken if `user_id` turns one request into the other.
fn broken_by_change(user_id: Str, from: Request?, to: Request?) -> Text? {
  broken_by_writing(user_id, from, to, db => {
    if to is some(request) { add_words(edit db, user_id, request.custody) }
  })
}

// Saves the reason or the message that goes with a request's latest step.
fn add_words(edit db: State, user_id: Str, held: Custody) {
  match held.steps.last()?.event {
    none => add_message(edit db, message_by(user_id, :question, :asker))
    some(:reopened | :reopened_for_referee) =>
      add_message(edit db, message_by(user_id, :reopening, :asker))
    some(:resolved) => add_message(edit db, message_by(user_id, :resolution, :team(held.holder)))
    some(:withdrawn | :accepted(_) | :expired(_) | :called_referee | :canceled) => {}
    some(_) => save_reason(edit db, held.steps.size - 1)
  }
}

fn add_message(edit db: State, message: Message) {
  revision = db.requests.get("1")?.custody.steps.size
  save_message(edit db, "new", Message { ..message, revision })
  if message.voice is :asker and message.kind is :question | :reply {
    db.usage.put((message.author_id, today), 1)
  }
}

// Like `broken_by_change`, but `write` saves the change's words. Ann, who asked, is in all three
// teams and is a referee.
fn broken_by_writing(
  user_id: Str,
  from: Request?,
  to: Request?,
  write: fn(edit State),
  now: Moment = Moment.epoch(),
) -> Text? {
  var before = state_with(from)
  for id in ["a", "b", "c"] {
    before.agents.insert((id, "ann"), Agent { since: Moment.epoch() })
  }

  role = if user_id is "referee" | "ann" { Role.referee } else { Role.member }
  broken_rule(before, user_id, role, now: now, db => {
    if to is some(request) { db.requests.put("1", request) } else { db.requests.remove("1") }
    write(edit db)
  })
}

// Adds a step with none of the usual checks, and returns the rule that this breaks.
fn forced(moves: [Move], user_id: Str, event: Event, holder: Str) -> Text? {
  before = played(moves)
  after = with_step(before, event, user_id, holder) else panic("Custody's own `where` forbids that")
  broken_by_change(user_id, request_with(before), request_with(after))
}

test "a request starts in its sender's name, with a real team and no trail" {
  expect broken_by_change("ann", none, request_with(played([]))) is none
  expect broken_by_change("a", none, request_with(played([]))) == in_own_name
  expect broken_by_change("ann", none, request_with(played([:offer("b"), :accept]))) == in_own_name
  expect broken_by_change("ann", none, request_with(Custody { holder: "nobody" }))
    == "every request is held by a team that exists"
}

test "a request is never removed or rewritten" {
  declined = request_with(played([:offer("b"), :decline]))
  expect broken_by_change("ann", declined, none) == recorded
  expect broken_by_change("ann", declined, Request { ..declined, title: "Other" }) == recorded
  expect broken_by_change("a", declined, request_with(played([:offer("b"), :withdraw]))) == recorded
}

test "a request only moves when a team accepts it or a referee assigns it" {
  expect forced([:offer("b")], "b", :accepted("b"), "b") is none
  expect forced([:offer("b")], each("a", "c", "referee"), :accepted("b"), "b") == by_consent
  expect forced([:offer("b")], "c", :accepted("c"), "c") == by_consent
  expect forced([:offer("b"), :withdraw], "b", :accepted("b"), "b") == by_consent
  expect forced([:offer("b"), :accept], "a", :withdrawn, "a") == by_consent
  expect forced([], "referee", :assigned("b"), "b") == by_consent
}

test "a referee's assignment can't be passed on" {
  expect forced(circle, "referee", :assigned("c"), "c") is none
  expect forced(circle + [:assign("c")], "referee", :assigned("b"), "b")
    == "a referee's assignment can't be passed on"
}

test "people only make the moves that are theirs to make" {
  expect forced([], each("b", "referee", "ann"), :offered("b"), "a") == own_move
  expect forced([], each("b", "referee", "ann"), :resolved, "a") == own_move
  expect forced([:offer("b")], each("a", "c", "ann"), :declined("b"), "a") == own_move
  expect forced([:offer("b"), :decline, :offer("b")], each("a", "ann"), :assigned("a"), "a")
    == own_move
  expect forced([], "a", :canceled, "a") == own_move
  expect forced([], "ann", :canceled, "a") is none
}

test "a request only leaves the referee when it's assigned or closed" {
  expect forced(circle, "a", :withdrawn, "a") == right_stage
  expect forced(circle, "a", each(Event.offered("c"), Event.circled("b")), "a") == right_stage
  expect forced(circle, "ann", :reopened, "a") == right_stage
  expect forced(circle, "a", :resolved, "a") is none
  expect forced(circle, "ann", :canceled, "a") is none
}

test "a resolved request can only be reopened, and a canceled one stays canceled" {
  closing = each(Move.resolve, Move.cancel)
  expect forced([closing], "a", each(Event.offered("b"), Event.withdrawn, Event.resolved), "a")
    == right_stage
  expect forced([closing], "ann", :canceled, "a") == right_stage
  expect forced([:cancel], "ann", :reopened, "a") == right_stage
  expect forced([:resolve], "ann", :reopened, "a") is none
}

test "a reopening goes to the referee if the request was waiting for one, and only then" {
  waited = each(circle + [:resolve], circle + [:resolve, :reopen, :resolve])
  expect forced(waited, "ann", :reopened_for_referee, "a") is none
  expect forced(waited, each("a", "referee"), :reopened_for_referee, "a") == own_move
  expect forced(waited, "ann", :reopened, "a")
    == "an open request that has reached the referees is waiting for one or assigned by one"
  expect forced([:resolve], "ann", :reopened_for_referee, "a")
    == "a reopened request goes to the referee exactly when it was resolved while waiting for one"
}

test "there's one offer at a time, and only an offer can be withdrawn" {
  expect forced([:offer("b")], "a", :offered("c"), "a") == right_stage
  expect forced([], "a", :withdrawn, "a") == right_stage
  expect forced([:offer("b")], "a", :withdrawn, "a") is none
}

test "only an offer to another team that has had the request is a circle" {
  expect forced([], "a", :circled("b"), "a") == true_circle
  expect forced([:offer("b"), :withdraw], "a", :circled(each("a", "b")), "a") == true_circle
  expect forced([:offer("b"), :decline], "a", :circled("b"), "a") is none
  expect forced([:offer("b"), :accept], "b", :circled("a"), "b") is none
}

test "the trail can't name one team while another holds the request" {
  expect forced([:offer("b")], "b", :accepted("b"), "a") == true_trail
  expect forced(circle, "referee", :assigned("b"), each("a", "c")) == true_trail
}

test "the trail can't say one thing while the request is left at another stage" {
  (moves, user_id, event, holder): (List<Move>, Str, Event, Str) = each(
    ([], "a", :offered("b"), "a"),
    ([], "a", :resolved, "a"),
    ([], "ann", :canceled, "a"),
    ([:resolve], "ann", :reopened, "a"),
    ([:offer("b")], "a", :withdrawn, "a"),
    ([:offer("b")], "b", :declined("b"), "a"),
    ([:offer("b")], "b", :accepted("b"), "b"),
  )
  honest =
    with_step(played(moves), event, user_id, holder) else panic("each of these is a fair move")
  stage = each(Stage.working, Stage.offered("c"), Stage.resolved, Stage.canceled)
  expect broken_by_change(
    user_id,
    request_with(played(moves)),
    request_with(Custody { ..honest, stage }),
  ) == if stage == honest.stage { none } else { true_trail }
}

test "a step has its true author, team and time, and a request its true date" {
  honest = Step { event: :resolved, holder: "a", user_id: "a", time: Moment.epoch() }
  later = Moment.epoch() + 1h
  step = each(
    Step { ..honest, user_id: "b" },
    Step { ..honest, holder: "b" },
    Step { ..honest, time: later },
  )
  fresh = request_with(played([]))
  expect broken_by_change("a", fresh, request_with(Custody {
    holder: "a",
    stage: :resolved,
    steps: [step],
  })) == recorded

  expect broken_by_change("ann", none, Request { ..fresh, sent_at: later }) == in_own_name
}

test "every offer is to a team that exists" {
  expect forced([], "a", :offered("nobody"), "a") == "every offer is to a team that exists"
}

test "an offer or a circle that's waiting is its trail's latest step" {
  held = each(played([:offer("b")]), played(circle))
  expect waits_on_latest_step(held)
  expect not waits_on_latest_step(Custody { ..held, steps: [] })
  expect not waits_on_latest_step(Custody { ..held, stage: :offered("c") })
}

// ## Clocks

test "an offer is saved with its deadline" {
  var offered = with_step(played([]), :offered("b"), "a", "a") else panic("that's a fair move")
  due: Moment? =
    each(none, some(friday_at_five - 1ms), some(friday_at_five), some(friday_at_five + 1ms))
  offered.steps[0].due = due
  expect broken_by_change("a", request_with(played([])), request_with(offered))
    == if due == friday_at_five { none } else { "an offer is saved with its deadline" }
}

const on_time = "no offer expires before its deadline, or is answered or withdrawn from then on"

// Returns the rule that's broken if the offer from "a" to "b" is turned into `to` at this time.
fn broken_at(now: Moment, user_id: Str, to: Custody) -> Text? {
  broken_by_writing(
    user_id,
    Request { ..request_with(played([:offer("b")])), owed: none },
    Request { ..request_with(to), owed: none },
    _ => {},
    now: now,
  )
}

test "an offer doesn't expire before its deadline, and its expiry is dated then" {
  expired = played([:offer("b")]).as_of(friday_at_five)
  expect broken_at(friday_at_five + each(0ms, 1h), "", expired) is none
  expect broken_at(friday_at_five - 1ms, each("", "a"), expired) == on_time

  var misdated = copy expired
  misdated.steps[1].time += 1h
  expect broken_at(friday_at_five + 1h, "", misdated) == recorded
}

test "an offer isn't answered or withdrawn from its deadline on" {
  (user_id, move) = each(("b", Move.accept), ("b", Move.decline), ("a", Move.withdraw))
  late = played([:offer("b")]).after(move, user_id, friday_at_five, friday_at_five)
  expect broken_at(friday_at_five, user_id, late) == on_time
}

test "an offer whose deadline has come expires before anything else happens" {
  (offered, now) = (played([:offer("b")]), friday_at_five)
  expect broken_at(now, "ann", offered.as_of(now).after(:cancel, "ann", now, now)) is none
  expect broken_at(now, "ann", offered.after(:cancel, "ann", now, now)) == recorded

  reply = Message { ..message_by("a", :reply, :team("a")), time: now }
  expect broken_by_writing(
    "a",
    request_with(offered),
    request_with(offered),
    db => add_message(edit db, reply),
    now: now,
  ) == own_words
}

const clocked = "the holder's clock starts and stops just when it should"

// One that's `running` started a while ago, and a `fresh` one starts with the change.
table HolderClock | owed: Owed? {
  stopped         | none
  running         | Owed { due: Moment.epoch() + 10h }
  fresh           | Owed { due: friday_at_five }
}

// Lists the clocks that the rules let a change leave a request with.
fn allowed_clocks(
  user_id: Str,
  from: Request?,
  to: Custody,
  write: fn(edit State),
) -> List<HolderClock> {
  HolderClock.all.filter(clock => {
    broken =
      broken_by_writing(user_id, from, Request { ..request_with(to), owed: clock.owed }, write)
    expect broken is none or broken == clocked
    broken is none
  })
}

test "each move starts the holder's clock afresh, stops it or leaves it alone" {
  (moves, user_id, move, wanted): (List<Move>, Str, Move, HolderClock) = each(
    ([], "a", :offer("b"), :running),
    ([:offer("b")], "a", :withdraw, :running),
    ([:offer("b")], "b", :decline, :running),
    ([:offer("b")], "b", :accept, :fresh),
    (circle, "referee", :assign("a"), :fresh),
    ([:resolve], "ann", :reopen, :fresh),
    ([:offer("b"), :decline], "a", :offer("b"), :stopped),
    (circle + [:resolve], "ann", :reopen, :stopped),
    ([], "a", :resolve, :stopped),
    ([], "ann", :cancel, :stopped),
  )
  var from = request_with(played(moves))
  if from.owed is not none { from.owed = HolderClock.running.owed }
  to = from.custody.after(move, user_id, Moment.epoch(), friday_at_five)
  expect allowed_clocks(user_id, from, to, db => add_words(edit db, user_id, to)) == [wanted]
}

test "a new request has a fresh clock, which nothing but a move or a reply changes" {
  held = played([])
  expect allowed_clocks("ann", none, held, db => add_words(edit db, "ann", held)) == [:fresh]
  running = Request { ..request_with(held), owed: HolderClock.running.owed }
  expect allowed_clocks(each("a", "ann", ""), running, held, _ => {}) == [:running]

  early = Request { ..running, owed: Owed { due: Moment.epoch() + 10h, is_missed: true } }
  expect broken_by_writing("", running, early, _ => {}) == clocked
}

test "the holder's reply stops its clock, and the asker's starts one if none is running" {
  (moves, was, user_id, voice, wanted): (List<Move>, HolderClock, Str, Voice, HolderClock) = each(
    ([], :running, "a", :team("a"), :stopped),
    ([], :stopped, "ann", :asker, :fresh),
    ([], :running, "ann", :asker, :running),
    ([:offer("b")], :running, "b", :team("b"), :running),
    ([:offer("b")], :stopped, "b", :team("b"), :stopped),
    (circle, :stopped, "ann", :asker, :stopped),
  )
  from = Request { ..request_with(played(moves)), owed: was.owed }
  reply = message_by(user_id, :reply, voice)
  expect allowed_clocks(user_id, from, from.custody, db => add_message(edit db, reply)) == [wanted]
}

// Returns the rule that's broken if the referee is called when the holder's deadline is `left`
// away.
fn broken_by_call(moves: [Move], user_id: Str, left: Duration?) -> Text? {
  owed = left.map(it => Owed { due: Moment.epoch() + it })
  called = with_step(played(moves), :called_referee, user_id, "a").map(request_with)
  broken_by_change(user_id, Request { ..request_with(played(moves)), owed }, called)
}

test "only its asker calls the referee, and only while a request is overdue" {
  moves: List<Move> = each([], [:offer("b")])
  expect broken_by_call(moves, "ann", 0s) is none
  expect broken_by_call(moves, each("a", "b", "referee", ""), 0s) == own_move
  expect broken_by_call(moves, "ann", each(none, some(1ms)))
    == "a request only reaches the referees by a circle, or its asker's call while it's overdue"
  expect broken_by_call(each(circle, [:resolve], [:cancel]), "ann", 0s) == right_stage
}

test "no clock runs on a request that's closed or waiting for a referee" {
  stopped = request_with(played(each(circle, [:resolve], [:cancel])))
  expect not is_timed_needlessly(stopped)
  expect is_timed_needlessly(Request { ..stopped, owed: HolderClock.running.owed })
}

// ## Messages

// Returns the rule that's broken if a message's author saves it after these moves, while adding any
// `step` to the trail.
fn posted(moves: [Move], message: Message, step: Event? = none) -> Text? {
  before = played(moves)
  after = if step is some(event) {
    with_step(before, event, message.author_id, before.holder)
  } else {
    before
  }

  is_answer = message.voice == :team(before.holder)
  broken_by_writing(
    message.author_id,
    request_with(before),
    after
      .map(request_with)
      .map(it => Request { ..it, owed: if is_answer { none } else { it.owed } }),
    db => add_message(edit db, message),
  )
}

// Tries a reply from each person in each voice, and lists those that the rules allow.
fn repliers(moves: [Move]) -> List<Text> {
  voices: List<(Text, Voice)> = [
    ("asker", :asker), ("a", :team("a")), ("b", :team("b")), ("referee", :referee),
  ]
  var allowed = List<Text>()
  for person in ["ann", "a", "b", "referee", "stranger"] {
    for (name, voice) in voices {
      broken = posted(moves, message_by(person, :reply, voice))
      if broken is none { allowed.push("{person} for {name}") } else { expect broken == own_words }
    }
  }

  allowed
}

test "a reply speaks for its author's own part in an open request" {
  expect repliers([]) == ["ann for asker", "a for a"]
  expect repliers([:offer("b")]) == ["ann for asker", "a for a", "b for b"]
  expect repliers([:offer("b"), each(Move.decline, Move.withdraw)]) == ["ann for asker", "a for a"]
  expect repliers([:offer("b"), :accept]) == ["ann for asker", "b for b"]
  expect repliers(circle) == ["ann for asker", "a for a", "referee for referee"]
  expect repliers(circle + [:assign("b")]) == ["ann for asker", "b for b"]
  expect repliers([each(Move.resolve, Move.cancel)]).is_empty()
}

test "a message has its true author, time and revision, and is filed under its own request" {
  fresh = request_with(played([]))
  honest = Message { ..message_by("a", :reply, :team("a")), revision: 0 }
  (id, owner, message) = each(
    ("1", "1", Message { ..honest, author_id: "ann" }),
    ("1", "1", Message { ..honest, time: Moment.epoch() + 1h }),
    ("1", "1", Message { ..honest, revision: 1 }),
    ("1", "1", Message { ..honest, revision: none }),
    ("1", "2", honest),
    ("2", "2", honest),
  )
  expect broken_by_writing(
    "a",
    fresh,
    fresh,
    db => db.messages.insert((id, "new"), Private(owner, message)),
  ) == own_words
}

test "a question, a resolution or a reopening only comes with what it announces" {
  question = message_by("ann", :question, :asker)
  expect broken_by_writing(
    "ann",
    none,
    request_with(played([])),
    db => add_message(edit db, question),
  ) is none
  expect posted([], question) == own_words

  resolution = message_by("a", :resolution, :team("a"))
  expect posted([], resolution, step: :resolved) is none
  expect posted([], resolution) == own_words and posted([:resolve], resolution) == own_words

  reopening = message_by("ann", :reopening, :asker)
  expect posted([:resolve], reopening, step: :reopened) is none
  expect posted([], reopening) == own_words and posted([:resolve], reopening) == own_words
}

// ## Reasons

test "a reason is only saved with the step that it explains" {
  fresh = request_with(played([]))
  offered = with_step(played([]), :offered("b"), "a", "a").map(request_with)
  expect broken_by_writing("a", fresh, offered, db => save_reason(edit db, 0)) is none
  expect broken_by_writing("a", fresh, offered, db => save_reason(edit db, 1)) == own_reason
  expect broken_by_writing("a", fresh, offered, db => save_reason(edit db, 0, owner: "2"))
    == own_reason
  expect broken_by_writing("a", fresh, offered, db => save_reason(edit db, 0, "2", "2"))
    == own_reason
  expect broken_by_writing("b", offered, offered, db => save_reason(edit db, 0)) == own_reason
  expect broken_by_writing("b", offered, offered, db => save_reason(edit db, 1)) == own_reason

  canceled = with_step(played([]), :canceled, "ann", "a").map(request_with)
  expect broken_by_writing("ann", fresh, canceled, db => save_reason(edit db, 0)) == own_reason
}

test "whatever needs a reason or a message is saved with one" {
  expect broken_by_writing("ann", none, request_with(played([])), _ => {}) == explained
  (moves, user_id, event): (List<Move>, Str, Event) = each(
    ([], "a", :offered("b")),
    ([:offer("b")], "b", :declined("b")),
    ([:offer("b"), :decline], "a", :circled("b")),
    (circle, "referee", :assigned("a")),
    ([], "a", :resolved),
    ([:resolve], "ann", :reopened),
  )
  after = with_step(played(moves), event, user_id, "a").map(request_with)
  expect broken_by_writing(user_id, request_with(played(moves)), after, _ => {}) == explained
}

// ## The allowance

// Returns the rule that's broken if Ann, who has used `used` today, makes this edit.
fn broken_after_using(used: Int, make_edit: fn(edit State)) -> Text? {
  var before = state_with(request_with(played([])))
  before.usage.insert(("ann", today), used)
  broken_rule(before, "ann", :member, make_edit)
}

fn broken_by_reply(used: Int, then_used: Int) -> Text? {
  broken_after_using(used, db => {
    add_message(edit db, message_by("ann", :reply, :asker))
    db.usage.put(("ann", today), then_used)
  })
}

test "an allowance counts just what its own account sends that day" {
  counted = "each request and asker's reply uses one of its sender's allowance, and nothing else changes that"
  tomorrow = time.date(Moment.epoch() + 24h)
  expect broken_by_reply(5, 6) is none
  expect broken_by_reply(5, each(1, 5, 7)) == counted
  expect broken_after_using(5, db => db.usage.remove(("ann", today))) == counted
  expect broken_after_using(5, db => db.usage.put(("ann", today), 6)) == counted
  expect broken_after_using(5, db => db.usage.put(("ann", tomorrow), 1)) == counted
  expect broken_after_using(5, db => db.usage.put(("bo", today), 1)) == counted
}

test "nobody uses more than 200 in a day" {
  expect broken_by_reply(199, 200) is none
  expect broken_by_reply(200, 201) == "nobody uses more than 200 in a day"
}

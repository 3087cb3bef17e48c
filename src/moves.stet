// The mutations that move a request. Each takes the revision that the person was looking at, so of
// two that race, such as a withdrawal and an acceptance, the second is refused and told why.
//
// A dialog goes on to a later revision once it has said what happened, by when the move may be
// another team's. So it also gives the team that it names, as `for_team`.
import calls { Seen }
import server/backend { Tx, User }
import server/private_rows { Private }
import ./access
import ./clocks
import ./conversation
import ./custody { Custody, Event, Move }
import ./directory { is_staffed }
import ./notices
import ./office_hours
import ./roles { Role }
import ./rules { standing }
import ./state { MessageText, Reason, ReasonText, Request, State }
import ./too_late

// What a person added to a request's trail. It's none unless that was one step, which came straight
// after those that the person had seen. So a claim that names it rules out an out-of-date screen.
spec fn added(before: State, after: State, tx: Tx, id: Str, seen: Seen<Int>) -> Event? {
  (from, to) = ((try current(before, tx, id)).custody, (try after.requests.row(id)).custody)
  if from.steps.size == seen.value and to.steps.size == seen.value + 1 {
    to.steps.last()?.event
  } else {
    none
  }
}

// The request as a change finds it, once any offer whose deadline has come has expired.
spec fn current(db: State, tx: Tx, id: Str) -> Request? {
  standing(try db.requests.row(id), tx.now)
}

// The team that a request's latest step was made for, if that was an offer, a decline or a
// resolution.
spec fn acted_for(db: State, id: Str) -> Text? {
  step = try db.requests.row(id)?.custody.steps.last()
  if step.event is :declined(team) { team } else { step.holder }
}

export mutation offer(
  user: User,
  edit db: State,
  edit tx: Tx,
  id: Text,
  seen: Seen<Int>,
  team_id: Text,
  reason: ReasonText,
  for_team: Text? = none,
) {
  claim if succeeds {
    added(old db, db, old tx, id, seen) is some(:offered(to) | :circled(to)) and to == team_id
  }

  claim if succeeds and for_team is not none { acted_for(db, id) == for_team }

  // The asker reads the conversation, so a reason must never be copied there.
  claim identical(db.messages, old db.messages)

  moved = make(edit db, edit tx, user, id, seen, :offer(team_id), for_team: for_team)
  explain(edit db, id, moved, reason)
}

export mutation withdraw(user: User, edit db: State, edit tx: Tx, id: Text, seen: Seen<Int>) {
  claim if succeeds { added(old db, db, old tx, id, seen) == :withdrawn }

  _ = make(edit db, edit tx, user, id, seen, :withdraw)
}

export mutation accept(user: User, edit db: State, edit tx: Tx, id: Text, seen: Seen<Int>) {
  claim if succeeds { added(old db, db, old tx, id, seen) is some(:accepted(_)) }

  _ = make(edit db, edit tx, user, id, seen, :accept)
}

export mutation decline(
  user: User,
  edit db: State,
  edit tx: Tx,
  id: Text,
  seen: Seen<Int>,
  reason: ReasonText,
  for_team: Text? = none,
) {
  claim if succeeds { added(old db, db, old tx, id, seen) is some(:declined(_)) }
  claim if succeeds and for_team is not none { acted_for(db, id) == for_team }
  claim identical(db.messages, old db.messages)

  moved = make(edit db, edit tx, user, id, seen, :decline, for_team: for_team)
  explain(edit db, id, moved, reason)
}

export mutation call_referee(user: User, edit db: State, edit tx: Tx, id: Text, seen: Seen<Int>) {
  claim if succeeds { added(old db, db, old tx, id, seen) == :called_referee }

  _ = make(edit db, edit tx, user, id, seen, :call_referee)
}

export mutation assign(
  user: User,
  edit db: State,
  edit tx: Tx,
  id: Text,
  seen: Seen<Int>,
  team_id: Text,
  reason: ReasonText,
) {
  claim if succeeds { added(old db, db, old tx, id, seen) == :assigned(team_id) }
  claim identical(db.messages, old db.messages)

  moved = make(edit db, edit tx, user, id, seen, :assign(team_id))
  explain(edit db, id, moved, reason)
}

export mutation resolve(
  user: User,
  edit db: State,
  edit tx: Tx,
  id: Text,
  seen: Seen<Int>,
  text: MessageText,
  for_team: Text? = none,
) {
  claim if succeeds { added(old db, db, old tx, id, seen) == :resolved }
  claim if succeeds and for_team is not none { acted_for(db, id) == for_team }

  moved = make(edit db, edit tx, user, id, seen, :resolve, for_team: for_team)
  conversation.add(edit db, edit tx, id, :resolution, :team(moved.holder), text)
}

export mutation reopen(
  user: User,
  edit db: State,
  edit tx: Tx,
  id: Text,
  seen: Seen<Int>,
  text: MessageText,
) {
  claim if succeeds {
    added(old db, db, old tx, id, seen) is some(:reopened | :reopened_for_referee)
  }

  _ = make(edit db, edit tx, user, id, seen, :reopen)
  conversation.add(edit db, edit tx, id, :reopening, :asker, text)
}

export mutation cancel(user: User, edit db: State, edit tx: Tx, id: Text, seen: Seen<Int>) {
  claim if succeeds { added(old db, db, old tx, id, seen) == :canceled }

  _ = make(edit db, edit tx, user, id, seen, :cancel)
}

// Checks a move and saves it. Returns the request's new custody.
fn make(
  edit db: State,
  edit tx: Tx,
  user: User,
  id: Str,
  seen: Seen<Int>,
  move: Move,
  for_team: Text? = none,
) -> Custody {
  claim if fails { identical(db, old db) }
  claim if succeeds {
    current(old db, old tx, id) is some(was)
      and was.custody.steps.size == seen.value
      and was.obstacle(move, (old tx).now) is none
      and result == was.custody.after(
        move,
        user.id,
        (old tx).now,
        office_hours.deadline((old db).zone, (old tx).now, was.is_urgent),
      )
      and db.requests.row(id) is some(saved)
      and saved == Request { ..was, custody: result, owed: saved.owed }
  }

  // A server that refused everything would keep every rule, so this says that it doesn't.
  claim if (old db).requests.row(id) is some(saved)
      and standing(saved, (old tx).now) returns was
      and was.custody.steps.size == seen.value
      and is_fair(old db, old tx, user, was, move)
      and (if for_team is some(team) {
        if move is :accept | :decline {
          was.custody.stage == :offered(team)
        } else {
          was.custody.holder == team
        }
      }) {
    succeeds
  }

  // A request doesn't go to a team in which nobody but its asker can sign in.
  claim if succeeds and move is :offer(team) | :assign(team) and result.stage is not :with_referee {
    (old db).requests.row(id) is some(was)
      and is_staffed(old db, (old tx).members, team, was.asker_id)
  }

  request = access.request(db, user, id).as_of(tx.now)

  // This comes before the other refusals, since "you're too late" explains more than they would.
  seen.check_unchanged(request.custody.steps.size, message: too_late.message(db, request.custody))
  if for_team is some(team) and not request.custody.is_move_of(team, move) {
    fail calls.invalid(too_late.message(db, request.custody))
  }

  if access.refusal(db, user, request, move) is some(why) { fail calls.forbidden(why) }
  if request.obstacle(move, tx.now) is some(why) { fail calls.invalid(why) }

  due = office_hours.deadline(db.zone, tx.now, request.is_urgent)
  moved = request.custody.after(move, user.id, tx.now, due)

  // A circular offer goes to the referee, so it doesn't matter if its team has no agents left.
  if moved.stage is :offered(team_id) {
    directory.check_available(db, tx.members, team_id, request.asker_id)
  }

  if move is :assign(team_id) {
    directory.check_available(db, tx.members, team_id, request.asker_id)
  }

  // Whoever accepts is an agent who has signed in, so their team only has to exist.
  if move is :accept { _ = access.team(db, moved.holder) }

  clocks.catch_up(edit db, edit tx, id)
  owed = clocks.after_move(request.owed, move, moved.stage, due)
  saved = Request { ..request, custody: moved, owed }
  db.requests.put(id, saved)
  notices.tell_of_step(db, edit tx, id, saved)
  moved
}

// The moves that NOTES.md allows. This deliberately doesn't use access.stet or `Request.obstacle`.
spec fn is_fair(db: State, tx: Tx, user: User, request: Request, move: Move) -> Bool {
  (held, latest) = (request.custody, request.custody.steps.last()?.event)
  is_open = held.stage is not :resolved | :canceled
  if user.id == request.asker_id {
    may_call = request.owed?.due is some(due)
      and due <= tx.now
      and held.stage is :working | :offered(_)
      and held.steps.all(step => step.event is not :assigned(_))
    return (move is :call_referee and may_call)
      or (move is :cancel and is_open)
      or (move is :reopen and held.stage is :resolved)
  }

  holds_it = db.agents.has((held.holder, user.id))
  match (move, held.stage) {
    (:resolve, _) => holds_it and is_open
    (:withdraw, :offered(_)) => holds_it
    (:offer(team), :working) => holds_it
      and team != held.holder
      and held.steps.all(step => step.event is not :assigned(_))
      and (is_staffed(db, tx.members, team, request.asker_id) or had_turn(held, team))
    (:accept | :decline, :offered(team)) =>
      latest == :offered(team) and db.teams.has(team) and db.agents.has((team, user.id))
    (:assign(team), :with_referee) => user.role >= Role.referee.rank()
      and held.steps.any(step => step.event is :circled(_) | :called_referee)
      and is_staffed(db, tx.members, team, request.asker_id)
    else => false
  }
}

spec fn had_turn(held: Custody, team: Str) -> Bool {
  any step in held.steps {
    step.holder == team or step.event == :declined(team) or step.event == :expired(team)
  }
}

// Saves the private reason for the latest step.
fn explain(edit db: State, id: Str, moved: Custody, text: ReasonText) {
  db.reasons.insert((id, moved.steps.size - 1), Private(id, Reason { text }))
}

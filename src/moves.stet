// The mutations that move a request. Each takes the revision that the person was looking at, so of
// two that race, such as a withdrawal and an acceptance, the second is refused and told why.
//
// A dialog goes on to a later revision once it has said what happened, by when the move may be
// another team's. So it also gives the team that it names, as `for_team`.
import calls { Seen }
import server/backend { Tx, User }
import server/private_rows { Private }
import ./access
import ./clocks
import ./conversation
import ./custody { Custody, Move }
import ./directory { is_staffed }
import ./move_specs { acted_for, added, is_made, must_go_through }
import ./notices
import ./office_hours
import ./rules { standing }
import ./state { MessageText, Reason, ReasonText, Request, State }
import ./too_late

export mutation offer(
  user: User,
  edit db: State,
  edit tx: Tx,
  id: Text,
  seen: Seen<Int>,
  team_id: Text,
  reason: ReasonText,
  for_team: Text? = none,
) {
  claim if succeeds {
    added(old db, db, old tx, id, seen) is some(:offered(to) | :circled(to)) and to == team_id
  }

  claim if succeeds and for_team is not none { acted_for(db, id) == for_team }

  // The asker reads the conversation, so a reason must never be copied there.
  claim identical(db.messages, old db.messages)

  moved = make(edit db, edit tx, user, id, seen, :offer(team_id), for_team: for_team)
  explain(edit db, id, moved, reason)
}

export mutation withdraw(user: User, edit db: State, edit tx: Tx, id: Text, seen: Seen<Int>) {
  claim if succeeds { added(old db, db, old tx, id, seen) == :withdrawn }

  _ = make(edit db, edit tx, user, id, seen, :withdraw)
}

export mutation accept(user: User, edit db: State, edit tx: Tx, id: Text, seen: Seen<Int>) {
  claim if succeeds { added(old db, db, old tx, id, seen) is some(:accepted(_)) }

  _ = make(edit db, edit tx, user, id, seen, :accept)
}

export mutation decline(
  user: User,
  edit db: State,
  edit tx: Tx,
  id: Text,
  seen: Seen<Int>,
  reason: ReasonText,
  for_team: Text? = none,
) {
  claim if succeeds { added(old db, db, old tx, id, seen) is some(:declined(_)) }
  claim if succeeds and for_team is not none { acted_for(db, id) == for_team }
  claim identical(db.messages, old db.messages)

  moved = make(edit db, edit tx, user, id, seen, :decline, for_team: for_team)
  explain(edit db, id, moved, reason)
}

export mutation call_referee(user: User, edit db: State, edit tx: Tx, id: Text, seen: Seen<Int>) {
  claim if succeeds { added(old db, db, old tx, id, seen) == :called_referee }

  _ = make(edit db, edit tx, user, id, seen, :call_referee)
}

export mutation assign(
  user: User,
  edit db: State,
  edit tx: Tx,
  id: Text,
  seen: Seen<Int>,
  team_id: Text,
  reason: ReasonText,
) {
  claim if succeeds { added(old db, db, old tx, id, seen) == :assigned(team_id) }
  claim identical(db.messages, old db.messages)

  moved = make(edit db, edit tx, user, id, seen, :assign(team_id))
  explain(edit db, id, moved, reason)
}

export mutation resolve(
  user: User,
  edit db: State,
  edit tx: Tx,
  id: Text,
  seen: Seen<Int>,
  text: MessageText,
  for_team: Text? = none,
) {
  claim if succeeds { added(old db, db, old tx, id, seen) == :resolved }
  claim if succeeds and for_team is not none { acted_for(db, id) == for_team }

  moved = make(edit db, edit tx, user, id, seen, :resolve, for_team: for_team)
  conversation.add(edit db, edit tx, id, :resolution, :team(moved.holder), text)
}

export mutation reopen(
  user: User,
  edit db: State,
  edit tx: Tx,
  id: Text,
  seen: Seen<Int>,
  text: MessageText,
) {
  claim if succeeds {
    added(old db, db, old tx, id, seen) is some(:reopened | :reopened_for_referee)
  }

  _ = make(edit db, edit tx, user, id, seen, :reopen)
  conversation.add(edit db, edit tx, id, :reopening, :asker, text)
}

export mutation cancel(user: User, edit db: State, edit tx: Tx, id: Text, seen: Seen<Int>) {
  claim if succeeds { added(old db, db, old tx, id, seen) == :canceled }

  _ = make(edit db, edit tx, user, id, seen, :cancel)
}

// Checks a move and saves it. Returns the request's new custody.
fn make(
  edit db: State,
  edit tx: Tx,
  user: User,
  id: Str,
  seen: Seen<Int>,
  move: Move,
  for_team: Text? = none,
) -> Custody {
  claim if fails { identical(db, old db) }
  claim if succeeds { is_made(old db, db, old tx, user, id, seen, move, result) }

  // A server that refused everything would keep every rule, so this says that it doesn't.
  claim if (old db).requests.row(id) is some(saved) and standing(saved, (old tx).now) returns was {
    if must_go_through(old db, old tx, user, was, seen, move, for_team) { succeeds }
  }

  // A request doesn't go to a team in which nobody but its asker can sign in.
  claim if succeeds and move is :offer(team) | :assign(team) and result.stage is not :with_referee {
    (old db).requests.row(id) is some(was)
      and is_staffed(old db, (old tx).members, team, was.asker_id)
  }

  request = access.request(db, user, id).as_of(tx.now)

  // This comes before the other refusals, since "you're too late" explains more than they would.
  check_not_overtaken(db, request.custody, seen, move, for_team)
  check_allowed(db, user, request, move, tx.now)
  due = office_hours.deadline(db.zone, tx.now, request.is_urgent)
  moved = request.custody.after(move, user.id, tx.now, due)
  check_destination(db, tx, request.asker_id, move, moved)

  owed = clocks.after_move(request.owed, move, moved.stage, due)
  save(edit db, edit tx, id, Request { ..request, custody: moved, owed })
  moved
}

fn check_not_overtaken(db: State, held: Custody, seen: Seen<Int>, move: Move, for_team: Text?) {
  message = too_late.message(db, held)
  seen.check_unchanged(held.steps.size, message: message)
  if for_team is some(team) and not held.is_move_of(team, move) { fail calls.invalid(message) }
}

fn check_allowed(db: State, user: User, request: Request, move: Move, now: Moment) {
  if access.refusal(db, user, request, move) is some(why) { fail calls.forbidden(why) }
  if request.obstacle(move, now) is some(why) { fail calls.invalid(why) }
}

// Checks that the team which a request is going to can work on it.
fn check_destination(db: State, tx: Tx, asker_id: Str, move: Move, moved: Custody) {
  // A circular offer goes to the referee, so it doesn't matter if its team has no agents left.
  if move is :offer(team_id) | :assign(team_id) and moved.stage is not :with_referee {
    directory.check_available(db, tx.members, team_id, asker_id)
  }

  // Whoever accepts is an agent who has signed in, so their team is there. But a proof starts from
  // any rows at all, and needs this to show that the new holder exists.
  if move is :accept { _ = access.team(db, moved.holder) }
}

fn save(edit db: State, edit tx: Tx, id: Str, request: Request) {
  clocks.catch_up(edit db, edit tx, id)  // so that a deadline which has just passed is mailed
  db.requests.put(id, request)
  notices.tell_of_step(db, edit tx, id, request)
}

// Saves the private reason for the latest step.
fn explain(edit db: State, id: Str, moved: Custody, text: ReasonText) {
  db.reasons.insert((id, moved.steps.size - 1), Private(id, Reason { text }))
}

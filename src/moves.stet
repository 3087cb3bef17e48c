// The mutations that move a request. Each takes the revision that the person was looking at, so of
// two that race, such as a withdrawal and an acceptance, the second is refused and told why.
import calls { Seen }
import server/backend { Tx, User }
import server/private_rows { Private }
import ./access
import ./conversation
import ./custody { Custody, Move }
import ./directory
import ./notices
import ./state { MessageText, Reason, ReasonText, Request, State }

export mutation offer(
  user: User,
  edit db: State,
  edit tx: Tx,
  id: Text,
  seen: Seen<Int>,
  team_id: Text,
  reason: ReasonText,
) {
  moved = make(edit db, edit tx, user, id, seen, :offer(team_id))
  explain(edit db, id, moved, reason)
}

export mutation withdraw(user: User, edit db: State, edit tx: Tx, id: Text, seen: Seen<Int>) {
  _ = make(edit db, edit tx, user, id, seen, :withdraw)
}

export mutation accept(user: User, edit db: State, edit tx: Tx, id: Text, seen: Seen<Int>) {
  _ = make(edit db, edit tx, user, id, seen, :accept)
}

export mutation decline(
  user: User,
  edit db: State,
  edit tx: Tx,
  id: Text,
  seen: Seen<Int>,
  reason: ReasonText,
) {
  moved = make(edit db, edit tx, user, id, seen, :decline)
  explain(edit db, id, moved, reason)
}

export mutation assign(
  user: User,
  edit db: State,
  edit tx: Tx,
  id: Text,
  seen: Seen<Int>,
  team_id: Text,
  reason: ReasonText,
) {
  moved = make(edit db, edit tx, user, id, seen, :assign(team_id))
  explain(edit db, id, moved, reason)
}

export mutation resolve(
  user: User,
  edit db: State,
  edit tx: Tx,
  id: Text,
  seen: Seen<Int>,
  text: MessageText,
) {
  moved = make(edit db, edit tx, user, id, seen, :resolve)
  conversation.add(edit db, edit tx, id, :resolution, :team(moved.holder), text)
}

export mutation reopen(
  user: User,
  edit db: State,
  edit tx: Tx,
  id: Text,
  seen: Seen<Int>,
  text: MessageText,
) {
  _ = make(edit db, edit tx, user, id, seen, :reopen)
  conversation.add(edit db, edit tx, id, :reopening, :asker, text)
}

export mutation cancel(user: User, edit db: State, edit tx: Tx, id: Text, seen: Seen<Int>) {
  _ = make(edit db, edit tx, user, id, seen, :cancel)
}

// Checks a move and saves it. Returns the request's new custody.
fn make(edit db: State, edit tx: Tx, user: User, id: Str, seen: Seen<Int>, move: Move) -> Custody {
  request = access.request(db, user, id)

  // This comes before the other refusals, since "you're too late" explains more than they would.
  seen.check_unchanged(request.custody.steps.size, message: too_late(db, request.custody))
  if access.refusal(db, user, request, move) is some(why) { fail calls.forbidden(why) }
  if request.custody.obstacle(move) is some(why) { fail calls.invalid(why) }

  moved = request.custody.after(move, user.id, tx.now)

  // A circular offer goes to the referee, so it doesn't matter if its team has no agents left.
  if moved.stage is :offered(team_id) { directory.check_available(db, team_id, request.asker_id) }
  if move is :accept | :assign(_) {
    directory.check_available(db, moved.holder, request.asker_id)
  }

  saved = Request { ..request, custody: moved }
  db.requests.put(id, saved)
  notices.tell_of_move(db, edit tx, id, saved)
  moved
}

// Saves the private reason for the latest step.
fn explain(edit db: State, id: Str, moved: Custody, text: ReasonText) {
  db.reasons.insert((id, moved.steps.size - 1), Private(id, Reason { text }))
}

fn too_late(db: State, held: Custody) -> Text {
  step = held.steps.last() else return "Your screen was out of date, so nothing was changed."
  "Nothing was changed, because {notices.describe(db, step)} first."
}

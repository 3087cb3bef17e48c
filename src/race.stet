// Proves what happens when an offer is withdrawn just as it's accepted. The store makes one change
// at a time, so a race is one of two orders. Nothing calls this code: `stet prove` proves it.
import calls { Seen }
import server/backend { Tx, User }
import ./moves
import ./state { State }

// An agent of each team is looking at the same offer. Whoever is first succeeds, the other is
// refused, and the request ends up with the winner's team.
pub fn first_call_wins(
  edit db: State,
  id: Text,
  seen: Seen<Int>,
  withdrawer: User,
  edit withdrawal: Tx,
  accepter: User,
  edit acceptance: Tx,
  is_withdrawal_first: Bool,
) -> Bool fails nothing {
  claim result

  request = db.requests.get(id) else return true
  :offered(to) = request.custody.stage else return true
  from = request.custody.holder
  is_race = seen.value == request.custody.steps.size
    and request.custody.steps.last()?.event == :offered(to)
    and db.teams.has(to)
    and db.agents.has((from, withdrawer.id))
    and db.agents.has((to, accepter.id))
    and withdrawer.id != request.asker_id
    and accepter.id != request.asker_id
  if not is_race { return true }

  var was_withdrawn = false, was_accepted = false
  if is_withdrawal_first {
    was_withdrawn = withdraws(withdrawer, edit db, edit withdrawal, id, seen)
    was_accepted = accepts(accepter, edit db, edit acceptance, id, seen)
  } else {
    was_accepted = accepts(accepter, edit db, edit acceptance, id, seen)
    was_withdrawn = withdraws(withdrawer, edit db, edit withdrawal, id, seen)
  }

  held = db.requests.get(id)?.custody else return false
  was_withdrawn == is_withdrawal_first
    and was_accepted != was_withdrawn
    and held.stage is :working
    and held.holder == if was_withdrawn { from } else { to }
}

fn withdraws(user: User, edit db: State, edit tx: Tx, id: Text, seen: Seen<Int>) -> Bool {
  moves.withdraw(user, edit db, edit tx, id, seen) catch _ { return false }
  true
}

fn accepts(user: User, edit db: State, edit tx: Tx, id: Text, seen: Seen<Int>) -> Bool {
  moves.accept(user, edit db, edit tx, id, seen) catch _ { return false }
  true
}

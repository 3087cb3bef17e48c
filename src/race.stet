// Proves what happens when an offer is accepted just as it's withdrawn, expires or is cut short by
// a call. The store makes one change at a time, so a race is one of two orders. Nothing calls this
// code: `stet prove` proves it.
import calls { Seen }
import server/backend { Tx, User }
import ./clocks
import ./moves
import ./state { Request, State }

// An agent of each team is looking at the same offer. Whoever is first succeeds, the other is
// refused, and the request ends up with the winner's team.
pub fn first_call_wins(
  edit db: State,
  id: Text,
  seen: Seen<Int>,
  withdrawer: User,
  edit withdrawal: Tx,
  accepter: User,
  edit acceptance: Tx,
  is_withdrawal_first: Bool,
) -> Bool fails nothing {
  claim result

  request = db.requests.get(id) else return true
  :offered(to) = request.custody.stage else return true
  from = request.custody.holder
  is_race = is_facing_offer(db, request, seen, accepter)
    and is_in_time(request, if is_withdrawal_first { withdrawal.now } else { acceptance.now })
    and db.agents.has((from, withdrawer.id))
    and withdrawer.id != request.asker_id
  if not is_race { return true }

  var was_withdrawn = false, was_accepted = false
  if is_withdrawal_first {
    was_withdrawn = withdraws(withdrawer, edit db, edit withdrawal, id, seen)
    was_accepted = accepts(accepter, edit db, edit acceptance, id, seen)
  } else {
    was_accepted = accepts(accepter, edit db, edit acceptance, id, seen)
    was_withdrawn = withdraws(withdrawer, edit db, edit withdrawal, id, seen)
  }

  held = db.requests.get(id)?.custody else return false
  was_withdrawn == is_withdrawal_first
    and was_accepted != was_withdrawn
    and held.stage is :working
    and held.holder == if was_withdrawn { from } else { to }
}

// The acceptance succeeds exactly if it comes before the deadline, whenever the job runs, unless
// the clock has been set back since the job found the offer expired.
pub fn deadline_decides(
  edit db: State,
  id: Text,
  seen: Seen<Int>,
  accepter: User,
  edit acceptance: Tx,
  edit job: Tx,
  is_job_first: Bool,
) -> Bool fails nothing {
  claim result

  request = db.requests.get(id) else return true
  :offered(to) = request.custody.stage else return true
  if not is_facing_offer(db, request, seen, accepter) { return true }
  should_accept =
    is_in_time(request, acceptance.now) and (is_in_time(request, job.now) or not is_job_first)

  if is_job_first { clocks.catch_up(edit db, edit job, id) }
  was_accepted = accepts(accepter, edit db, edit acceptance, id, seen)
  if not is_job_first { clocks.catch_up(edit db, edit job, id) }

  held = db.requests.get(id)?.custody else return false
  was_accepted == should_accept
    and held.holder == if was_accepted { to } else { request.custody.holder }
}

// The asker of an overdue request calls the referee. Again, exactly the first succeeds.
pub fn call_or_acceptance_wins(
  edit db: State,
  id: Text,
  seen: Seen<Int>,
  asker: User,
  edit call: Tx,
  accepter: User,
  edit acceptance: Tx,
  is_call_first: Bool,
) -> Bool fails nothing {
  claim result

  request = db.requests.get(id) else return true
  :offered(to) = request.custody.stage else return true
  is_race = is_facing_offer(db, request, seen, accepter)
    and is_in_time(request, if is_call_first { call.now } else { acceptance.now })
    and asker.id == request.asker_id
    and request.is_overdue(call.now)
  if not is_race { return true }

  var was_called = false, was_accepted = false
  if is_call_first {
    was_called = calls_referee(asker, edit db, edit call, id, seen)
    was_accepted = accepts(accepter, edit db, edit acceptance, id, seen)
  } else {
    was_accepted = accepts(accepter, edit db, edit acceptance, id, seen)
    was_called = calls_referee(asker, edit db, edit call, id, seen)
  }

  held = db.requests.get(id)?.custody else return false
  was_called == is_call_first
    and was_accepted != was_called
    and (held.stage is :with_referee) == was_called
    and held.holder == if was_called { request.custody.holder } else { to }
}

// Whether an agent of the team that has the offer is looking at it.
fn is_facing_offer(db: State, request: Request, seen: Seen<Int>, accepter: User) -> Bool {
  request.custody.stage is :offered(to)
    and seen.value == request.custody.steps.size
    and request.custody.steps.last()?.event == :offered(to)
    and db.teams.has(to)
    and db.agents.has((to, accepter.id))
    and accepter.id != request.asker_id
}

fn is_in_time(request: Request, now: Moment) -> Bool {
  if request.custody.steps.last()?.due is some(due) { now < due } else { true }
}

fn calls_referee(user: User, edit db: State, edit tx: Tx, id: Text, seen: Seen<Int>) -> Bool {
  moves.call_referee(user, edit db, edit tx, id, seen) catch _ { return false }
  true
}

fn withdraws(user: User, edit db: State, edit tx: Tx, id: Text, seen: Seen<Int>) -> Bool {
  moves.withdraw(user, edit db, edit tx, id, seen) catch _ { return false }
  true
}

fn accepts(user: User, edit db: State, edit tx: Tx, id: Text, seen: Seen<Int>) -> Bool {
  moves.accept(user, edit db, edit tx, id, seen) catch _ { return false }
  true
}

// What the claims in moves.stet go by. Only claims use these.
import calls { Seen }
import server/backend { Tx, User }
import ./custody { Custody, Event, Move }
import ./directory { is_staffed }
import ./office_hours
import ./roles { Role }
import ./rules { standing }
import ./state { Request, State }

// What a person added to a request's trail. It's none unless that was one step, which came straight
// after those that the person had seen. So a claim that names it rules out an out-of-date screen.
pub spec fn added(before: State, after: State, tx: Tx, id: Str, seen: Seen<Int>) -> Event? {
  (from, to) = ((try current(before, tx, id)).custody, (try after.requests.row(id)).custody)
  if from.steps.size == seen.value and to.steps.size == seen.value + 1 {
    to.steps.last()?.event
  } else {
    none
  }
}

// The request as a change finds it, once any offer whose deadline has come has expired.
spec fn current(db: State, tx: Tx, id: Str) -> Request? {
  standing(try db.requests.row(id), tx.now)
}

// The team that a request's latest step was made for, if that was an offer, a decline or a
// resolution.
pub spec fn acted_for(db: State, id: Str) -> Text? {
  step = try db.requests.row(id)?.custody.steps.last()
  if step.event is :declined(team) { team } else { step.holder }
}

// Whether the move was up to date and possible, `moved` is what comes of it, and that was saved.
// Nothing else in the request may have changed but the holder's clock.
pub spec fn is_made(
  before: State,
  after: State,
  tx: Tx,
  user: User,
  id: Str,
  seen: Seen<Int>,
  move: Move,
  moved: Custody,
) -> Bool {
  current(before, tx, id) is some(was)
    and was.custody.steps.size == seen.value
    and was.obstacle(move, tx.now) is none
    and moved == was.custody.after(
      move,
      user.id,
      tx.now,
      office_hours.deadline(before.zone, tx.now, was.is_urgent),
    )
    and after.requests.row(id) is some(saved)
    and saved == Request { ..was, custody: moved, owed: saved.owed }
}

pub spec fn must_go_through(
  db: State,
  tx: Tx,
  user: User,
  request: Request,
  seen: Seen<Int>,
  move: Move,
  for_team: Text?,
) -> Bool {
  request.custody.steps.size == seen.value
    and is_fair(db, tx, user, request, move)
    and is_for_named_team(request.custody, move, for_team)
}

// Whether this move is for the team that it names, if it names one. This deliberately doesn't use
// `Custody.is_move_of`.
spec fn is_for_named_team(held: Custody, move: Move, for_team: Text?) -> Bool {
  team = for_team else return true
  if move is :accept | :decline { held.stage == :offered(team) } else { held.holder == team }
}

// The moves that NOTES.md allows. This deliberately doesn't use access.stet or `Request.obstacle`.
spec fn is_fair(db: State, tx: Tx, user: User, request: Request, move: Move) -> Bool {
  (held, latest) = (request.custody, request.custody.steps.last()?.event)
  is_open = held.stage is not :resolved | :canceled
  if user.id == request.asker_id {
    may_call = request.owed?.due is some(due)
      and due <= tx.now
      and held.stage is :working | :offered(_)
      and held.steps.all(step => step.event is not :assigned(_))
    return (move is :call_referee and may_call)
      or (move is :cancel and is_open)
      or (move is :reopen and held.stage is :resolved)
  }

  holds_it = db.agents.has((held.holder, user.id))
  match (move, held.stage) {
    (:resolve, _) => holds_it and is_open
    (:withdraw, :offered(_)) => holds_it
    (:offer(team), :working) => holds_it
      and team != held.holder
      and held.steps.all(step => step.event is not :assigned(_))
      and (is_staffed(db, tx.members, team, request.asker_id) or had_turn(held, team))
    (:accept | :decline, :offered(team)) =>
      latest == :offered(team) and db.teams.has(team) and db.agents.has((team, user.id))
    (:assign(team), :with_referee) => user.role >= Role.referee.rank()
      and held.steps.any(step => step.event is :circled(_) | :called_referee)
      and is_staffed(db, tx.members, team, request.asker_id)
    else => false
  }
}

spec fn had_turn(held: Custody, team: Str) -> Bool {
  any step in held.steps {
    step.holder == team or step.event == :declined(team) or step.event == :expired(team)
  }
}

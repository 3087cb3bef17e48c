// Turns a request's steps into referrals, each of which is an offer together with what came of it.
import server/backend { User }
import ./access
import ./account
import ./custody { Custody, Event }
import ./state { State }

// An offer has `lapsed` if the request was closed before anyone answered.
pub type Outcome = waiting | accepted | declined | withdrawn | lapsed | circled | assigned

// `reason` is none if there isn't one, or if it's private from this user.
pub data Act { person: Text, time: Moment, reason: Text? }

// `from` and `to` are teams' names, which are unique. `number` counts from 1.
pub data Referral {
  key number: Int,
  from: Text,
  to: Text,
  outcome: Outcome,
  made: Act,
  answered: Act? = none,
  is_in_circle: Bool = false,
}

pub fn referrals(db: State, user: User, id: Str, held: Custody) -> List<Referral> {
  var found = List<Referral>()
  for position, step in held.steps {
    reason = access.reason(db, user, id, position)
    act = Act { person: account.name_of(db, step.user_id), time: step.time, reason }
    if opening(step.event) is some((team, outcome)) {
      (from, to) = (db.team_name(step.holder), db.team_name(team))
      found.push(Referral { number: found.size + 1, from, to, outcome, made: act })
      if outcome is :circled { mark_circle(edit found, to) }
    } else if found.last()?.outcome == :waiting {
      edit offer = found[found.size - 1]
      offer.outcome = ending(step.event)
      offer.answered = act
    }
  }

  found
}

// The team and first outcome of the referral that this event begins, if it begins one.
fn opening(event: Event) -> (Text, Outcome)? {
  match event {
    :offered(team) => (team, :waiting)
    :circled(team) => (team, :circled)
    :assigned(team) => (team, :assigned)
    else => none
  }
}

table ending(event: Event) -> Outcome {
  :accepted(_) => :accepted
  :declined(_) => :declined
  :withdrawn   => :withdrawn
  else         => :lapsed
}

// Marks the referrals from the last one back to where `team` passed the request on or declined it.
// Offers that led nowhere in between aren't part of the circle.
fn mark_circle(edit found: List<Referral>, team: Str) {
  found[found.size - 1].is_in_circle = true
  for i in reverse 0..found.size {
    edit referral = found[i]
    is_start = (referral.outcome is :accepted and referral.from == team)
      or (referral.outcome is :declined and referral.to == team)
    if is_start or referral.outcome is :accepted { referral.is_in_circle = true }
    if is_start { return }
  }
}

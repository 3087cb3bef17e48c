// Turns a request's steps into referrals, each of which is an offer together with what came of it.
import zone { Zone }
import server/backend { User }
import ./access
import ./account
import ./custody { Custody, Event, Step }
import ./office_hours { Deadline, in_words }
import ./state { State }

// An offer has `lapsed` if the request was closed before anyone answered, and was `cut_short` if
// the asker called the referee. That call is a referral of its own, from the holder to the holder.
pub type Outcome =
  | waiting
  | accepted
  | declined
  | expired
  | withdrawn
  | lapsed
  | cut_short
  | circled
  | called
  | assigned

// `person` is none for an expiry. `reason` is none if there isn't one, or if it's private from this
// user.
pub data Act { person: Text?, time: Moment, reason: Text? }

// `from` and `to` are teams' names, which are unique. `number` counts from 1.
pub data Referral {
  key number: Int,
  from: Text,
  to: Text,
  outcome: Outcome,
  made: Act,
  due: Deadline? = none,
  answered: Act? = none,
  is_in_circle: Bool = false,
}

// A step with names in place of its ids.
data NamedStep { event: Event, from: Text, to: Text, person: Text?, time: Moment, due: Deadline? }

pub fn referrals(db: State, user: User, id: Str, held: Custody) -> List<Referral> {
  office = office_hours.zone_named(db.zone)
  pair_up(held.steps.map(step => named(db, step, office)), readable_reasons(db, user, id, held))
}

fn readable_reasons(db: State, user: User, id: Str, held: Custody) -> List<Text?> {
  claim result.size == held.steps.size
  claim every position in 0..result.size {
    result[position] == access.reason(db, user, id, position)
  }

  List.filled_by(held.steps.size, position => access.reason(db, user, id, position))
}

// A trail depends only on people's and teams' names, the time zone, and the reasons that its reader
// is given.
pub proof fn same_referrals(one: State, other: State, user: User, id: Str, held: Custody) {
  require identical(one.names, other.names) and identical(one.teams, other.teams)
  require one.zone == other.zone
  require every position in 0..held.steps.size {
    access.reason(one, user, id, position) == access.reason(other, user, id, position)
  }

  claim if referrals(one, user, id, held) returns first {
    if referrals(other, user, id, held) returns second { identical(first, second) }
  }
}

fn named(db: State, step: Step, office: Zone) -> NamedStep {
  NamedStep {
    event: step.event,
    from: db.team_name(step.teams().0),
    to: db.team_name(step.teams().1),
    person: if step.event is :expired(_) { none } else { account.name_of(db, step.user_id) },
    time: step.time,
    due: step.due.map(due => in_words(office, due)),
  }
}

// This isn't given the State, so privacy.stet's proof doesn't have to look inside its loop.
fn pair_up(steps: [NamedStep], reasons: [Text?]) -> List<Referral> {
  var found = List<Referral>()
  for position, step in steps {
    act = Act { person: step.person, time: step.time, reason: reasons[position] }
    if found.last()?.outcome == :waiting {
      edit offer = found[found.size - 1]
      offer.outcome = ending(step.event)
      offer.answered = act
    }

    if opening(step.event) is some(outcome) {
      NamedStep { from, to, due, .. } = step
      found.push(Referral { number: found.size + 1, from, to, outcome, made: act, due })
      if outcome is :circled { mark_circle(edit found, to) }
    }
  }

  found
}

// The first outcome of the referral that this event begins, if it begins one.
table opening(event: Event) -> Outcome? {
  :offered(_)     => :waiting
  :circled(_)     => :circled
  :called_referee => :called
  :assigned(_)    => :assigned
  else            => none
}

table ending(event: Event) -> Outcome {
  :accepted(_)    => :accepted
  :declined(_)    => :declined
  :expired(_)     => :expired
  :withdrawn      => :withdrawn
  :called_referee => :cut_short
  else            => :lapsed
}

// Marks the referrals from the last one back to where `team` passed the request on, declined it or
// let it expire. Offers that led nowhere in between aren't part of the circle.
fn mark_circle(edit found: List<Referral>, team: Str) {
  found[found.size - 1].is_in_circle = true
  for i in reverse 0..found.size {
    edit referral = found[i]
    is_start = (referral.outcome is :accepted and referral.from == team)
      or (referral.outcome is :declined | :expired and referral.to == team)
    if is_start or referral.outcome is :accepted { referral.is_in_circle = true }
    if is_start { return }
  }
}

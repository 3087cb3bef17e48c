// A request as a list or a heading shows it.
import fields
import zone { Zone }
import server/backend { User }
import ./access
import ./account
import ./custody { Custody }
import ./office_hours { Deadline, in_words }
import ./state { Request, State }
import ./visibility { has_expired, sees_every_message_at }

pub type Status = working | offered | with_referee | assigned | resolved | canceled

// `moved_at` is the time of its latest step, and `revision` counts those steps. `answer_due` and
// `is_overdue` give away who wrote last, so they're only for those who read the whole conversation.
pub data Summary {
  key id: Text,
  number: Int,
  title: Text,
  asker: Text,
  is_urgent: Bool,
  sent_at: Moment,
  holder: Text,
  status: Status,
  offered_to: Text?,
  offer_due: Deadline?,
  answer_due: Deadline?,
  is_overdue: Bool,
  moved_at: Moment,
  revision: Int,
}

pub Summary is fields.Fields

// Whether this says who holds its request now and how it stands, and has the revision that a move
// needs.
pub spec fn Summary.is_current(self, db: State, now: Moment) -> Bool {
  saved = db.requests.row(@id) else return false
  is_expired = has_expired(saved.custody, now)
  db.teams.row(saved.custody.holder)?.name == @holder
    and @revision == saved.custody.steps.size + (if is_expired { 1 } else { 0 })
    and match saved.custody.stage {
      :working => @status is :working | :assigned
      :offered(_) if is_expired => @status is :working
      :offered(team) => @status is :offered and db.teams.row(team)?.name == @offered_to
      :with_referee => @status is :with_referee
      :resolved => @status is :resolved
      :canceled => @status is :canceled
    }
}

// Whether this has its request's true deadline and mark if the user may see those, and else
// neither.
pub spec fn Summary.is_timed_for(self, db: State, user: User, now: Moment) -> Bool {
  saved = db.requests.row(@id) else return false
  due = if sees_every_message_at(db, user, saved, now) { saved.owed?.due } else { none }
  @answer_due?.at == due and @is_overdue == (due is some(at) and at <= now)
}

pub fn summarize(
  db: State,
  user: User,
  now: Moment,
  id: Str,
  saved: Request,
  office: Zone,
) -> Summary {
  // `as_of` makes a copy, which would slow a long list.
  if saved.custody.has_run_out(now) {
    describe(db, user, now, id, saved.as_of(now), office)
  } else {
    describe(db, user, now, id, saved, office)
  }
}

fn describe(
  db: State,
  user: User,
  now: Moment,
  id: Str,
  request: Request,
  office: Zone,
) -> Summary {
  held = request.custody
  due = access.answer_due(db, user, request)
  Summary {
    id,
    number: request.number,
    title: request.title,
    asker: account.name_of(db, request.asker_id),
    is_urgent: request.is_urgent,
    sent_at: request.sent_at,
    holder: db.team_name(held.holder),
    status: status_of(held),
    offered_to: if held.stage is :offered(team) { db.team_name(team) } else { none },
    offer_due: held.offer_due().map(at => in_words(office, at)),
    answer_due: due.map(at => in_words(office, at)),
    is_overdue: due is not none and request.is_overdue(now),
    moved_at: held.steps.last()?.time else request.sent_at,
    revision: held.steps.size,
  }
}

fn status_of(held: Custody) -> Status {
  match held.stage {
    :working => if held.is_final() { :assigned } else { :working }
    :offered(_) => :offered
    :with_referee => :with_referee
    :resolved => :resolved
    :canceled => :canceled
  }
}

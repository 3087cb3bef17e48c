// Who may see and do what. Queries and mutations get their rows from these functions, and don't
// test the user themselves.
import calls
import server/backend { User }
import server/members { Members }
import server/private_rows { Private, Reader }
import server/store
import ./custody { Custody, Move }
import ./roles { Role }
import ./shelves { Shelf }
import ./state { Message, Request, State, Team, Voice }
import ./visibility {
  had_part, is_due_on, sees_every_message, sees_message, sees_reason, sees_request, sees_shelf,
}

// Everyone who is signed in may see every team.
pub fn team(db: State, id: Str) -> Team {
  db.teams.get(id) else fail calls.not_found("There's no such team.")
}

pub fn is_admin(user: User) -> Bool { user.role >= Role.admin.rank() }
pub fn is_referee(user: User) -> Bool { user.role >= Role.referee.rank() }

pub fn check_referee(user: User) {
  if not is_referee(user) { fail calls.forbidden("That's only for referees.") }
}

fn is_agent(db: State, user: User, team_id: Str) -> Bool { db.agents.has((team_id, user.id)) }

// ## Seeing

fn referees(user: User, saved: Request) -> Bool {
  is_referee(user) and saved.custody.reached_referee()
}

fn may_see(db: State, user: User, saved: Request) -> Bool {
  saved.asker_id == user.id
    or referees(user, saved)
    or saved.custody.teams().any(id => is_agent(db, user, id))
}

pub fn request(db: State, user: User, id: Str) -> Request {
  // The asker can always look, wherever their request has gone.
  claim if db.requests.row(id) is some(own) and own.asker_id == user.id {
    succeeds and result == own
  }

  claim succeeds == (db.requests.row(id) is some(found) and sees_request(db, user, found))
  claim if succeeds { db.requests.row(id) == result }

  if db.requests.get(id) is some(saved) and may_see(db, user, saved) { return saved }
  fail calls.not_found("That request doesn't exist, or isn't yours to see.")
}

pub fn asker_address(db: State, accounts: Members, user: User, id: Str) -> Text {
  claim succeeds == (db.requests.row(id) is some(found) and sees_request(db, user, found))
  claim if succeeds and db.requests.row(id) is some(found) {
    accounts.get(found.asker_id)?.name == result
  }

  accounts.get(request(db, user, id).asker_id)?.name
    else panic("only an unused account is ever removed")
}

// Returns the requests that are on a shelf at `now`, as they were saved.
pub fn shelf(
  db: State,
  user: User,
  wanted: Shelf,
  team_id: Str,
  now: Moment,
) -> List<(Text, Request)> {
  claim succeeds == sees_shelf(db, user, wanted, team_id)

  // No request drops off its asker's lists, its holder's desk or the referees' queue.
  claim if succeeds {
    every id: Text {
      if db.requests.row(id) is some(saved) and is_due_on(user, saved, wanted, team_id, now) {
        any found in result { found.0 == id }
      }
    }
  }

  // A list shows nobody a request that they couldn't open.
  claim if succeeds {
    every found in result {
      db.requests.row(found.0) == found.1 and sees_request(db, user, found.1)
    }
  }

  shelves.rows_on(db, wanted, shelf_owner(db, user, wanted, team_id), now)
}

pub fn shelf_size(db: State, user: User, wanted: Shelf, team_id: Str, now: Moment) -> Int {
  claim succeeds == sees_shelf(db, user, wanted, team_id)

  shelves.size_of(db, wanted, shelf_owner(db, user, wanted, team_id), now)
}

// Whose shelf the user is asking for. It fails if they may not see that.
fn shelf_owner(db: State, user: User, wanted: Shelf, team_id: Str) -> Text {
  match wanted {
    :asked | :closed => user.id
    :offered | :held | :handled => {
      if not is_agent(db, user, team_id) {
        fail calls.forbidden("That desk is only for its team's agents.")
      }

      team_id
    }
    :disputed | :settled | :overdue => {
      check_referee(user)
      shelves.referees
    }
  }
}

pub type MessageRows = store.Iter<(Text, Text), Private<Message>>

// A walk over a request's messages, which stops short of the first that the user may not read.
// The caller brings the `reader`, so that main.stet's list has everyone who can look inside a row.
pub fn message_rows(db: State, user: User, id: Str, reader: Reader) -> MessageRows {
  from db

  claim succeeds == (db.requests.row(id) is some(saved) and sees_request(db, user, saved))
  claim if succeeds and db.requests.row(id) is some(saved) {
    every key: (Text, Text) {
      if result.rows_left().has(key) { key.0 == id and not hides(db, user, saved, key, reader) }
    }
  }

  end = first_hidden(db, user, id, request(db, user, id), reader)
  var walk = db.messages.all().under(id)
  if end is some(message_id) { walk = walk.before((id, message_id)) }
  walk
}

// Returns the id of the first of a request's messages that the user may not read.
fn first_hidden(db: State, user: User, id: Str, saved: Request, reader: Reader) -> Text? {
  claim every key: (Text, Text) {
    if key.0 == id and (if result is some(end) { key.1 < end }) {
      not hides(db, user, saved, key, reader)
    }
  }

  claim if result is some(end) { hides(db, user, saved, (id, end), reader) }

  if reads_everything(db, user, saved) { return none }
  last = last_part(db, user, saved.custody)
  for row in db.messages.all().under(id) {
    invariant every key: (Text, Text) {
      if key.0 == id and not _rest.rows_left().has(key) { not hides(db, user, saved, key, reader) }
    }

    is_hidden = row.read(stored => {
      stored.read(reader) is some(message)
        and not (last is some(position) and is_before_step(message, saved.custody, position))
    })

    if is_hidden { return row.key().1 }
  }

  none
}

// Whether the row that has this key is a message that the user may not read.
pub spec fn hides(
  db: State,
  user: User,
  saved: Request,
  key: (Text, Text),
  reader: Reader,
) -> Bool {
  db.messages.row(key) is some(stored)
    and stored.read(reader) is some(message)
    and not sees_message(db, user, saved, message)
}

// An older build's messages only have their times. One that ties with the step may have come after
// it, unless it's the question.
fn is_before_step(message: Message, held: Custody, position: Int) -> Bool {
  match message.revision {
    some(revision) => revision <= position
    none => message.kind is :question or message.time < held.steps[position].time
  }
}

pub fn reads_everything(db: State, user: User, saved: Request) -> Bool {
  claim result == sees_every_message(db, user, saved)

  saved.asker_id == user.id
    or referees(user, saved)
    or has_part(db, user, saved.custody, saved.custody.steps.size)
}

// The holder's deadline, if its clock is running and the user may know that.
pub fn answer_due(db: State, user: User, saved: Request) -> Moment? {
  owed = try saved.owed
  if reads_everything(db, user, saved) { owed.due } else { none }
}

// Returns the latest revision at which one of the user's teams had a part. That's also the position
// of the step that ended it, if one has.
fn last_part(db: State, user: User, held: Custody) -> Int? {
  claim if result is some(last) {
    0 <= last <= held.steps.size and had_part(db, user, held, last)
  }

  claim every later in (result else -1) + 1..=held.steps.size {
    not had_part(db, user, held, later)
  }

  for revision in reverse 0..=held.steps.size {
    if has_part(db, user, held, revision) { return revision }
  }

  none
}

fn has_part(db: State, user: User, held: Custody, revision: Int) -> Bool {
  is_agent(db, user, held.steps.get(revision)?.holder else held.holder)
    or (held.steps.get(revision - 1)?.event is some(:offered(id)) and is_agent(db, user, id))
}

// Returns the private reason for one of a request's steps, if it has one that the user may read.
pub fn reason(db: State, user: User, id: Str, position: Int) -> Text? {
  claim (result is not none)
    == (sees_reason(db, user, id, position) and db.reasons.row((id, position))?.owner == id)
  claim if result is some(text) {
    db.reasons.row((id, position)) is some(row) and row.read(private_rows.read_as(id))?.text == text
  }

  // This is called for each step of a trail, so it mustn't copy the request, as `get` would.
  may_read = try db.requests.read(id, saved => may_read_reason(db, user, saved, position))
  if not may_read { return none }
  stored = try db.reasons.get((id, position))
  stored.read(private_rows.read_as(id))?.text
}

fn may_read_reason(db: State, user: User, saved: Request, position: Int) -> Bool {
  step = saved.custody.steps.get(position) else return false
  (from, to) = step.teams()
  saved.asker_id != user.id
    and (is_agent(db, user, from) or is_agent(db, user, to) or referees(user, saved))
}

// ## Acting

// Returns why this move isn't the user's to make, or none if it is. Whether the request is at the
// right stage for it is up to `Request.obstacle`.
pub fn refusal(db: State, user: User, saved: Request, move: Move) -> Str? {
  is_asker = saved.asker_id == user.id
  match move {
    :call_referee | :cancel | :reopen => unless(is_asker, "Only the person who asked can do that.")
    _ if is_asker => "This is your own request, so someone else has to do that."
    :offer(_) | :withdraw | :resolve => unless(
      is_agent(db, user, saved.custody.holder),
      "Only the team that holds this request can do that.",
    )
    :accept | :decline => unless(
      saved.custody.stage is :offered(id) and is_agent(db, user, id),
      "This request isn't on offer to your team.",
    )
    :assign(_) => unless(is_referee(user), "Only a referee can assign a request.")
  }
}

fn unless(is_allowed: Bool, why_not: Str) -> Str? {
  if is_allowed { none } else { why_not }
}

// Whom the user would speak for in a request's conversation, or none if they can only read it.
pub fn voice(db: State, user: User, saved: Request) -> Voice? {
  if saved.asker_id == user.id and saved.custody.is_open() { return :asker }
  duty(db, user, saved.custody)
}

// Whether the user would be working on this request, if it weren't their own.
pub fn must_stand_aside(db: State, user: User, saved: Request) -> Bool {
  saved.asker_id == user.id and duty(db, user, saved.custody) is not none
}

fn duty(db: State, user: User, held: Custody) -> Voice? {
  if not held.is_open() { return none }
  if is_agent(db, user, held.holder) { return :team(held.holder) }
  if held.stage is :offered(id) and is_agent(db, user, id) { return :team(id) }
  if held.stage is :with_referee and is_referee(user) { :referee } else { none }
}

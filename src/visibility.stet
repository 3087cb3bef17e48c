// Who may see what, as NOTES.md has it. Only claims use these. They deliberately call nothing from
// access.stet or custody.stet, so that loosening the code can't loosen its claims too.
import text_search
import server/backend { User }
import server/private_rows
import ./custody { Custody, Step }
import ./roles { Role }
import ./shelves { Shelf }
import ./state { Message, Request, State }

pub spec fn sees_request(db: State, user: User, request: Request) -> Bool {
  request.asker_id == user.id
    or db.agents.has((request.custody.holder, user.id))
    or any step in request.custody.steps { is_party_to(db, user, step) }
    or referees(user, request)
}

pub spec fn sees_every_message(db: State, user: User, request: Request) -> Bool {
  request.asker_id == user.id
    or referees(user, request)
    or had_part(db, user, request.custody, request.custody.steps.size)
}

// The same for a saved request, whose offer may have expired since.
pub spec fn sees_every_message_at(db: State, user: User, saved: Request, now: Moment) -> Bool {
  if not has_expired(saved.custody, now) { return sees_every_message(db, user, saved) }
  saved.asker_id == user.id
    or referees(user, saved)
    or db.agents.has((saved.custody.holder, user.id))
}

pub spec fn has_expired(held: Custody, now: Moment) -> Bool {
  held.stage is :offered(_) and held.steps.last()?.due is some(due) and due <= now
}

pub spec fn sees_message(db: State, user: User, request: Request, message: Message) -> Bool {
  sees_every_message(db, user, request) or any position in 0..request.custody.steps.size {
    ended_last_part(db, user, request.custody, position)
      and came_before(message, request.custody, position)
  }
}

// The saved message that has this key, if the user may read it.
pub spec fn readable(db: State, user: User, key: (Text, Text)) -> Message? {
  request = try db.requests.row(key.0)
  stored = try db.messages.row(key)
  message = try stored.read(private_rows.read_as(key.0))
  if sees_request(db, user, request) and sees_message(db, user, request, message) {
    copy message
  } else {
    none
  }
}

// Whether a folded word is in one of a request's messages that the user may read.
pub spec fn is_said(db: State, user: User, id: Str, word: Str) -> Bool {
  any message_id: Text {
    readable(db, user, (id, message_id)) is some(message)
      and text_search.fold(message.text).contains(word)
  }
}

pub spec fn sees_reason(db: State, user: User, id: Str, position: Int) -> Bool {
  db.requests.row(id) is some(request)
    and request.asker_id != user.id
    and request.custody.steps.get(position) is some(step)
    and (is_party_to(db, user, step) or referees(user, request))
}

pub spec fn sees_shelf(db: State, user: User, shelf: Shelf, team_id: Str) -> Bool {
  match shelf {
    :asked | :closed => true
    :offered | :held | :handled => db.agents.has((team_id, user.id))
    :disputed | :settled | :overdue => user.role >= Role.referee.rank()
  }
}

// Whether someone is relying on this shelf to find the request.
pub spec fn is_due_on(
  user: User,
  request: Request,
  shelf: Shelf,
  team_id: Str,
  now: Moment,
) -> Bool {
  held = request.custody
  is_closed = held.stage is :resolved | :canceled
  match shelf {
    :asked => request.asker_id == user.id and not is_closed
    :closed => request.asker_id == user.id and is_closed
    :held => held.holder == team_id and not is_closed
    :offered => held.stage == :offered(team_id)
      and held.steps.last()?.event == :offered(team_id)
      and not has_expired(held, now)
    :disputed => held.stage is :with_referee
      and any step in held.steps { step.event is :circled(_) | :called_referee }
    :overdue => request.owed?.due is some(due)
      and due <= now
      and any step in held.steps { step.event is :circled(_) | :called_referee }
      and any step in held.steps { step.event is :assigned(_) }
    :handled | :settled => false
  }
}

// Whether a team of the user's held the request, or had it on offer, after this many steps.
pub spec fn had_part(db: State, user: User, held: Custody, count: Int) -> Bool {
  holder = if count < held.steps.size { held.steps[count].holder } else { held.holder }
  db.agents.has((holder, user.id))
    or (count > 0
      and held.steps[count - 1].event is :offered(team)
      and db.agents.has((team, user.id)))
}

spec fn ended_last_part(db: State, user: User, held: Custody, position: Int) -> Bool {
  had_part(db, user, held, position)
    and every count in position + 1..=held.steps.size { not had_part(db, user, held, count) }
}

spec fn came_before(message: Message, held: Custody, position: Int) -> Bool {
  if message.revision is some(count) { return count <= position }
  message.kind is :question or message.time < held.steps[position].time
}

spec fn is_party_to(db: State, user: User, step: Step) -> Bool {
  db.agents.has((step.holder, user.id))
    or (step.event is :offered(team)
        | :circled(team)
        | :accepted(team)
        | :declined(team)
        | :expired(team)
        | :assigned(team)
      and db.agents.has((team, user.id)))
}

spec fn referees(user: User, request: Request) -> Bool {
  user.role >= Role.referee.rank()
    and any step in request.custody.steps { step.event is :circled(_) | :called_referee }
}

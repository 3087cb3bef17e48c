// Who may see and do what. Queries and mutations get their rows from these functions, and don't
// test the user themselves.
import calls
import server/backend { User }
import server/private_rows
import ./roles { Role }
import ./state { Message, Request, State, Team }

// Everyone who is signed in may see every team.
pub fn team(db: State, id: Str) -> Team {
  db.teams.get(id) else fail calls.not_found("There's no such team.")
}

pub fn is_referee(user: User) -> Bool { user.role >= Role.referee.rank() }

fn is_agent(db: State, user: User, team_id: Str) -> Bool { db.agents.has((team_id, user.id)) }

// ## Seeing

fn may_see(db: State, user: User, saved: Request) -> Bool {
  saved.asker_id == user.id
    or (is_referee(user) and saved.custody.has_circled())
    or saved.custody.teams().any(id => is_agent(db, user, id))
}

pub fn request(db: State, user: User, id: Str) -> Request {
  if db.requests.get(id) is some(saved) and may_see(db, user, saved) { return saved }
  fail calls.not_found("That request doesn't exist, or isn't yours to see.")
}

// Whoever may see a request may read its whole conversation.
pub fn messages(db: State, user: User, id: Str) -> List<Message> {
  claim if succeeds {
    db.requests.row(id) is some(saved) and may_see(db, user, saved)
  }

  _ = request(db, user, id)
  reader = private_rows.read_as(id)
  db.messages.all().under(id).values().filter_map(stored => copy stored.read(reader))
}

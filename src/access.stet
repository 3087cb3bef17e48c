// Who may see and do what. Queries and mutations get their rows from these functions, and don't
// test the user themselves.
import calls
import ./state { State, Team }

// Everyone who is signed in may see every team.
pub fn team(db: State, id: Str) -> Team {
  db.teams.get(id) else fail calls.not_found("There's no such team.")
}

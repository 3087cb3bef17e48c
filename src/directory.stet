// The teams that a request can go to.
import calls
import server/backend { User }
import ./access
import ./state { State }

pub data Choice { key id: Text, name: Text, remit: Text, is_available: Bool }

export query teams(user: User, db: State) -> List<Choice> { choices(db, user.id) }

pub fn choices(db: State, asker_id: Str) -> List<Choice> {
  db.teams.all_by(it => it.name).to_list().map(((id, team)) => Choice {
    id,
    name: team.name,
    remit: team.remit,
    is_available: can_serve(db, id, asker_id),
  })
}

pub fn check_available(db: State, team_id: Str, asker_id: Str) {
  team = access.team(db, team_id)
  if not can_serve(db, team_id, asker_id) {
    fail calls.invalid("{team.name} has no agent who could take this request.")
  }
}

// Nobody handles their own request, so the team needs an agent besides the asker.
fn can_serve(db: State, team_id: Str, asker_id: Str) -> Bool {
  db.agents_of(team_id).any(id => id != asker_id)
}

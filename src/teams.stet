// The office's teams, which admins set up.
import calls { Edit }
import server/backend { Staff, Tx }
import ./access
import ./state { Remit, State, Team, TeamName }

pub data TeamDetails { name: TeamName, remit: Remit }
pub data ManagedTeam { key id: Text, details: TeamDetails }

export query list(_: Staff, db: State) -> List<ManagedTeam> {
  db.teams.all().to_list().map(((id, team)) => ManagedTeam { id, details: details_of(team) })
}

export mutation add(_: Staff, edit db: State, edit tx: Tx, details: TeamDetails) -> Text {
  id = tx.new_id()
  save(edit db, id, details)
  id
}

export mutation update(
  _: Staff,
  edit db: State,
  id: Text,
  change: Edit<TeamDetails>,
) -> TeamDetails {
  details = change.over(details_of(access.team(db, id)))
  save(edit db, id, details)
  details
}

fn details_of(team: Team) -> TeamDetails { TeamDetails { name: team.name, remit: team.remit } }

fn save(edit db: State, id: Str, details: TeamDetails) {
  team = Team { name: details.name, remit: details.remit }
  if db.teams.has_conflict(id, team) {
    fail calls.invalid("There's already a team with that name.", field: "name")
  }

  db.teams.put(id, team)
}

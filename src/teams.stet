// The office's teams, which admins set up.
import calls { Edit }
import server/backend { Staff, Tx }
import server/members { Members }
import ./access
import ./account
import ./directory
import ./shelves { Shelf }
import ./state { Agent, database, Remit, State, Team, TeamName }

pub data TeamDetails { name: TeamName, remit: Remit }
pub data NamedAgent { key id: Text, name: Text, is_invited: Bool }

// `stranded` counts the team's open requests that none of its agents can work on.
pub data ManagedTeam { key id: Text, details: TeamDetails, agents: List<NamedAgent>, stranded: Int }

export query list(_: Staff) -> List<ManagedTeam> {
  (db, accounts) = (database.state(), database.members())
  db.teams.all().to_list().map(((id, team)) => ManagedTeam {
    id,
    details: details_of(team),
    agents: db.agents_of(id).map(it => NamedAgent {
      id: it,
      name: account.name_of(db, it),
      is_invited: accounts.get(it)?.invited == true,
    }),
    stranded: count_stranded(db, accounts, id),
  })
}

fn count_stranded(db: State, accounts: Members, id: Str) -> Int {
  held = db.requests.all_with_key(it => it.shelf, (Shelf.held.name, id)).values()
  held.count(request => not directory.can_serve(db, accounts, id, request.asker_id))
}

export mutation add(_: Staff, edit db: State, edit tx: Tx, details: TeamDetails) -> Text {
  id = tx.new_id()
  save(edit db, id, details)
  id
}

export mutation update(
  _: Staff,
  edit db: State,
  id: Text,
  change: Edit<TeamDetails>,
) -> TeamDetails {
  details = change.over(details_of(access.team(db, id)))
  save(edit db, id, details)
  details
}

export mutation add_agent(_: Staff, edit db: State, edit tx: Tx, id: Text, user_id: Text) {
  _ = access.team(db, id)
  member = tx.members.get(user_id) else fail calls.not_found("That person has no account.")
  if member.disabled { fail calls.invalid("That person's account is disabled.") }
  if not db.agents.has((id, user_id)) { db.agents.insert((id, user_id), Agent { since: tx.now }) }
}

export mutation remove_agent(_: Staff, edit db: State, id: Text, user_id: Text) {
  db.agents.remove((id, user_id))
}

// Otherwise a team could go on taking requests that nobody can sign in to answer.
pub fn remove_from_all(edit db: State, user_id: Str) {
  for team_id in db.teams_of(user_id) { db.agents.remove((team_id, user_id)) }
}

fn details_of(team: Team) -> TeamDetails { TeamDetails { name: team.name, remit: team.remit } }

fn save(edit db: State, id: Str, details: TeamDetails) {
  team = Team { name: details.name, remit: details.remit }
  if db.teams.has_conflict(id, team) {
    fail calls.invalid("There's already a team with that name.", field: "name")
  }

  db.teams.put(id, team)
}

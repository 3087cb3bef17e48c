// The teams that a request can go to.
import calls
import server/backend { Now, User }
import server/members { Members }
import ./access
import ./custody { Custody }
import ./state { database, Request, State }

// What a team has had to do with one request.
pub type Turn = untried | holds | held | declined | let_expire

pub data Choice { key id: Text, name: Text, remit: Text, is_available: Bool, turn: Turn = :untried }

// These don't take `db`, since a query that does can't read the accounts.
export query teams(user: User) -> List<Choice> {
  choices(database.state(), database.members(), user.id)
}

export query teams_for(user: User, now: Now, id: Text) -> List<Choice> {
  db = database.state()
  request = access.request(db, user, id).as_of(now)
  choices(db, database.members(), request.asker_id)
    .map(it => Choice { ..it, turn: turn_of(request.custody, it.id) })
}

fn turn_of(held: Custody, team_id: Str) -> Turn {
  if held.holder == team_id { return :holds }
  if not held.would_circle(team_id) { return :untried }
  if held.steps.any(step => step.holder == team_id) { return :held }
  if held.steps.any(step => step.event == :expired(team_id)) { :let_expire } else { :declined }
}

fn choices(db: State, accounts: Members, asker_id: Str) -> List<Choice> {
  db.teams.all_by(it => it.name).to_list().map(((id, team)) => Choice {
    id,
    name: team.name,
    remit: team.remit,
    is_available: can_serve(db, accounts, id, asker_id),
  })
}

// Whether this is a team that has an agent, besides the asker, who can sign in.
pub spec fn is_staffed(db: State, accounts: Members, team_id: Str, asker_id: Str) -> Bool {
  db.teams.has(team_id) and any agent: Text {
    db.agents.has((team_id, agent))
      and agent != asker_id
      and accounts.get(agent) is some(member)
      and not member.invited
      and not member.disabled
  }
}

pub fn check_available(db: State, accounts: Members, team_id: Str, asker_id: Str) {
  team = access.team(db, team_id)
  if not can_serve(db, accounts, team_id, asker_id) {
    fail calls.invalid("{team.name} has no agent who could take this request.")
  }
}

// Nobody handles their own request, so the team needs an agent besides the asker.
pub fn can_serve(db: State, accounts: Members, team_id: Str, asker_id: Str) -> Bool {
  claim if db.teams.has(team_id) { result == is_staffed(db, accounts, team_id, asker_id) }

  agents = db.agents_of(team_id)
  prove every id in agents { db.agents.has((team_id, id)) }
  agents.any(id => id != asker_id and can_sign_in(accounts, id))
}

fn can_sign_in(accounts: Members, user_id: Str) -> Bool {
  accounts.get(user_id) is some(member) and not (member.invited or member.disabled)
}

// Each team's totals, which show the referees where the passing around happens.
import fields
import server/backend { Now, User }
import ./access
import ./custody { Step }
import ./state { State }

pub data Tally {
  team: Text,
  holding: Int = 0,
  overdue: Int = 0,
  resolved: Int = 0,
  accepted: Int = 0,
  declined: Int = 0,
  let_expire: Int = 0,
  passed_on: Int = 0,
  circled: Int = 0,
  assigned: Int = 0,
}

pub Tally is fields.Fields

// This counts every request, including those that a referee can't open.
export query by_team(user: User, db: State, now: Now) -> List<Tally> {
  access.check_referee(user)
  var tallies = Map.of(db.teams.all().to_list(), ((id, team)) => (id, Tally { team: team.name }))
  for row in db.requests.all() {
    var request = row.value()
    if request.custody.has_run_out(now) { request = request.as_of(now) }
    held = request.custody
    if held.is_open() { tallies[held.holder].holding += 1 }
    if request.is_overdue(now) { tallies[held.holder].overdue += 1 }
    if held.stage is :resolved { tallies[held.holder].resolved += 1 }
    for step in held.steps { count(edit tallies, step) }
  }

  tallies.values()
}

fn count(edit tallies: Map<Text, Tally>, step: Step) {
  match step.event {
    :accepted(team) => {
      tallies[team].accepted += 1
      tallies[step.holder].passed_on += 1
    }
    :declined(team) => tallies[team].declined += 1
    :expired(team) => tallies[team].let_expire += 1
    :circled(_) => tallies[step.holder].circled += 1
    :assigned(team) => tallies[team].assigned += 1
    else => {}
  }
}

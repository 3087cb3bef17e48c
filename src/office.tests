// The office that scenes are set in.
import calls { Seen }
import server/scenarios { TestClient }
import ./account { signed_in }
import ./main { play }
import ./people { invited }
import ./requests
import ./summary { Summary }
import ./teams { TeamDetails }

// A team with one agent.
pub data Desk { id: Text, agent: TestClient, agent_id: Text }

// Ann is in no team, and Rita is a referee. The agents are Fay, Pat and Cal.
pub data Office {
  admin: TestClient,
  ann: TestClient,
  ann_id: Text,
  rita: TestClient,
  facilities: Desk,
  payroll: Desk,
  computing: Desk,
}

pub fn in_office(scene: fn(Office)) { play(() => scene(new_office())) }

pub fn new_office() -> Office {
  admin = signed_in("admin")
  (ann, ann_id) = invited("ann")
  Office {
    admin,
    ann,
    ann_id,
    rita: invited("rita", :referee).0,
    facilities: new_desk(admin, "Facilities", "fay"),
    payroll: new_desk(admin, "Payroll", "pat"),
    computing: new_desk(admin, "Computing", "cal"),
  }
}

pub fn new_desk(admin: TestClient, name: Str, agent_name: Str) -> Desk {
  id = admin.send(Server.teams.add(TeamDetails { name, remit: "" }))
  (agent, agent_id) = invited(agent_name)
  admin.send(Server.teams.add_agent(id, agent_id))
  Desk { id, agent, agent_id }
}

// Ann sends a request to Facilities.
pub fn Office.ask(self, title: Str = "Broken badge", is_urgent: Bool = false) -> Text {
  @ann.send(Server.requests.send(@facilities.id, title, "It won't open the door.", is_urgent))
}

// The request as Ann sees it.
pub fn Office.shown(self, id: Str) -> Summary { @ann.send(Server.requests.one(id)).summary }

pub fn Office.seen(self, id: Str) -> Seen<Int> { Seen.of(@shown(id).revision) }

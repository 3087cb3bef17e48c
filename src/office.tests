// The office that scenes are set in.
import calls { Edit, Seen }
import server/scenarios { TestClient, checkpoint, wait }
import ./account { signed_in }
import ./conversation
import ./main { play }
import ./moves
import ./office_hours { march }
import ./people { invited }
import ./requests
import ./summary { Summary }
import ./tally { Tally }
import ./teams { TeamDetails }
import ./time_zone

// A team with one agent.
pub data Desk { id: Text, name: Text, agent: TestClient, agent_id: Text }

// Ann is in no team, and Rita is a referee. The agents are Fay, Pat and Cal.
pub data Office {
  admin: TestClient,
  ann: TestClient,
  ann_id: Text,
  rita: TestClient,
  facilities: Desk,
  payroll: Desk,
  computing: Desk,
}

pub fn in_office(scene: fn(Office)) { play(() => scene(new_office())) }

pub fn new_office() -> Office {
  admin = signed_in("admin")
  (ann, ann_id) = invited("ann")
  Office {
    admin,
    ann,
    ann_id,
    rita: invited("rita", :referee).0,
    facilities: new_desk(admin, "Facilities", "fay"),
    payroll: new_desk(admin, "Payroll", "pat"),
    computing: new_desk(admin, "Computing", "cal"),
  }
}

pub fn new_desk(admin: TestClient, name: Str, agent_name: Str) -> Desk {
  id = admin.send(Server.teams.add(TeamDetails { name, remit: "" }))
  (agent, agent_id) = invited(agent_name)
  admin.send(Server.teams.add_agent(id, agent_id))
  Desk { id, name, agent, agent_id }
}

// Ann sends a request to Facilities.
pub fn Office.ask(self, title: Str = "Broken badge", is_urgent: Bool = false) -> Text {
  @ann.send(Server.requests.send(@facilities.id, title, "It won't open the door.", is_urgent))
}

// The request as Ann sees it.
pub fn Office.shown(self, id: Str) -> Summary { @ann.send(Server.requests.one(id)).summary }

// The holder's deadline, in the words that Ann is shown.
pub fn Office.due(self, id: Str) -> Text? { @shown(id).answer_due?.words }

pub fn Office.seen(self, id: Str) -> Seen<Int> { Seen.of(@shown(id).revision) }

// Each of these moves is made from an up-to-date screen, by the asker or a desk's agent.
pub fn Office.offer(self, id: Str, from: Desk, to: Desk, reason: Str = "It's yours.") {
  from.agent.send(Server.moves.offer(id, @seen(id), to.id, reason))
}

pub fn Office.withdraw(self, id: Str, desk: Desk) {
  desk.agent.send(Server.moves.withdraw(id, @seen(id)))
}

pub fn Office.accept(self, id: Str, desk: Desk) {
  desk.agent.send(Server.moves.accept(id, @seen(id)))
}

pub fn Office.decline(self, id: Str, desk: Desk, reason: Str = "It isn't ours.") {
  desk.agent.send(Server.moves.decline(id, @seen(id), reason))
}

// One team offers the request, and the other accepts.
pub fn Office.pass(self, id: Str, from: Desk, to: Desk, reason: Str = "It's yours.") {
  @offer(id, from, to, reason)
  @accept(id, to)
}

// The request goes to Payroll and then to Computing, who offer it back to Facilities.
pub fn Office.go_in_circle(self, id: Str) {
  @pass(id, @facilities, @payroll, "Her contract has lapsed.")
  @pass(id, @payroll, @computing, "The nightly sync failed.")
  @offer(id, @computing, @facilities, "The reader is broken.")
}

// Payroll declines the request, and Facilities, who still hold it, offer it to them again.
pub fn Office.dispute(self, id: Str) {
  @offer(id, @facilities, @payroll)
  @decline(id, @payroll)
  @offer(id, @facilities, @payroll)
}

pub fn Office.call_referee(self, id: Str) { @ann.send(Server.moves.call_referee(id, @seen(id))) }

pub fn Office.assign(self, id: Str, to: Desk) {
  @rita.send(Server.moves.assign(id, @seen(id), to.id, "Finish it."))
}

pub fn Office.resolve(self, id: Str, desk: Desk, text: Str = "done") {
  desk.agent.send(Server.moves.resolve(id, @seen(id), text))
}

pub fn Office.reopen(self, id: Str, text: Str = "again") {
  @ann.send(Server.moves.reopen(id, @seen(id), text))
}

pub fn Office.cancel(self, id: Str) { @ann.send(Server.moves.cancel(id, @seen(id))) }

pub fn Office.reply(self, id: Str, person: TestClient, text: Str = "Hello") {
  person.send(Server.conversation.reply(id, text))
}

pub fn Office.totals(self, desk: Desk) -> Tally {
  copy (@rita.send(Server.tally.by_team()).first_where(it => it.team == desk.name)
    else panic("not listed"))
}

pub fn Office.set_zone(self, name: Str) {
  was = @admin.send(Server.time_zone.current())
  _ = @admin.send(Server.time_zone.set(Edit<Text?>.of(was, Text(name))))
}

// Lets time pass until this day of March 2027 and this time in UTC. A scene starts just after 09:00
// on Monday the 1st.
pub fn wait_until(day: Int, clock: Str) {
  left = Duration.from_ms(march(day, clock).ms() - checkpoint().at)
  expect left >= 0s
  wait(left)
}

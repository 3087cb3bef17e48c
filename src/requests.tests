import server/scenarios { anonymous, kill, start }
import ./office { in_office }

with scenarios

test "a request is seen by its asker and its team, and by nobody else" {
  in_office(here => {
    id = here.ask()
    expect here.shown(id).holder == "Facilities" and here.shown(id).number == 1
    expect here.facilities.agent.send(Server.requests.one(id)).posts[0].text
      == "It won't open the door."
    for outsider in [here.payroll.agent, here.rita, here.admin] {
      expect outsider.send(Server.requests.one(id)) fails e and e.kind is :not_found
    }

    expect anonymous().send(Server.requests.one(id)) fails e and e.kind is :signed_out
  })
}

test "a request can't be sent to a team where nobody else could answer it" {
  in_office(here => {
    to_payroll = Server.requests.send(here.payroll.id, "Payslip", "It's missing.", false)
    expect here.payroll.agent.send(to_payroll) fails e
      and e.message == "Payroll has no agent who could take this request."
    expect here.ann.send(Server.requests.send("nowhere", "Payslip", "It's missing.", false)) fails e
      and e.message == "There's no such team."
  })
}

test "a request is saved once, even if it's sent again after the server is killed" {
  in_office(here => {
    same_call = here.ann.with_header("idempotency-key", "k1")
    sending = Server.requests.send(here.payroll.id, "Payslip", "It's missing.", false)
    id = same_call.send(sending)
    kill()
    start([])
    expect same_call.send(sending) == id
    expect here.shown(here.ask()).number == 2
  })
}

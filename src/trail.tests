import test_tabs { css }
import server/scenarios { TestClient, becomes_true }
import ./moves
import ./office { in_office, new_desk }
import ./requests
import ./teams

with scenarios

fn reasons_for(person: TestClient, id: Str) -> List<Text> {
  shown = person.send(Server.requests.one(id)).referrals
  shown.filter_map(it => copy it.made.reason) + shown.filter_map(it => it.answered?.reason)
}

test "a reason is read by its two teams and the referee, and never by the asker" {
  in_office(here => {
    for desk in [here.facilities, here.payroll] {
      here.admin.send(Server.teams.add_agent(desk.id, here.ann_id))
    }

    id = here.ask()
    here.go_in_circle(id)
    [first, second, third] = [
      "Her contract has lapsed.",
      "The nightly sync failed.",
      "The reader is broken.",
    ]
    expect reasons_for(here.ann, id).is_empty()
    expect reasons_for(here.facilities.agent, id) == [first, third]
    expect reasons_for(here.payroll.agent, id) == [first, second]
    expect reasons_for(here.computing.agent, id) == [second, third]
    expect reasons_for(here.rita, id) == [first, second, third]
  })
}

test "the circle leaves out what came before it, and offers that led nowhere" {
  in_office(here => {
    (id, legal) = (here.ask(), new_desk(here.admin, "Legal", "lee"))
    here.pass(id, here.facilities, here.payroll)
    here.pass(id, here.payroll, here.computing)
    here.offer(id, here.computing, legal)
    here.decline(id, legal)
    back_to_payroll = each(true, false)
    here.offer(id, here.computing, if back_to_payroll { here.payroll } else { legal })

    shown = here.ann.send(Server.requests.one(id)).referrals
    expect shown.map(it => it.outcome) == [:accepted, :accepted, :declined, :circled]
    expect shown.filter(it => it.is_in_circle).map(it => it.number)
      == if back_to_payroll { [2, 4] } else { [3, 4] }
  })
}

test "an offer lapses if the request is resolved first" {
  in_office(here => {
    id = here.ask()
    here.offer(id, here.facilities, here.payroll)
    here.facilities.agent.send(Server.moves.resolve(id, here.seen(id), "Done"))
    here.ann.send(Server.moves.reopen(id, here.seen(id), "It isn't."))
    expect here.ann.send(Server.requests.one(id)).referrals.map(it => it.outcome) == [:lapsed]
  })
}

test "the page draws a circle, lists it, and follows the referee's assignment" with test_tabs {
  in_office(here => {
    id = here.ask()
    here.go_in_circle(id)
    tab = here.payroll.agent.open_tab("/requests/{id}")
    expect tab.texts(css(".node .name")) == ["Facilities", "Payroll", "Computing"]
    expect tab.texts(css(".node.holds .name")) == ["Computing"]
    expect tab.texts(css(".arrow.accepted")) == ["1", "2"]
    expect tab.texts(css(".arrow.in-circle")) == ["1", "2", "3"]
    expect tab.texts(css(".reason q")) == ["Her contract has lapsed.", "The nightly sync failed."]
    expect tab.texts(css(".referral strong")) == [
      "Facilities offered it to Payroll",
      "Payroll accepted",
      "Payroll offered it to Computing",
      "Computing accepted",
      "Computing offered it back to Facilities",
      "That made a circle, so it went to the referee",
    ]

    here.assign(id, here.payroll)
    expect becomes_true(2s, () => tab.texts(css(".node.holds .name")) == ["Payroll"])
    expect tab.texts(css(".arrow.assigned")) == ["4"]
  })
}

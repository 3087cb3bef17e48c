import test_tabs { css }
import server/backend { fake_user }
import server/private_rows { Private }
import server/scenarios { TestClient, becomes_true }
import ./custody { played }
import ./moves
import ./office { in_office, new_desk, wait_until }
import ./requests
import ./state { Agent, Reason, Request, Team }
import ./teams

with scenarios

fn reasons_for(person: TestClient, id: Str) -> List<Text> {
  shown = person.send(Server.requests.one(id)).referrals
  shown.filter_map(it => copy it.made.reason) + shown.filter_map(it => it.answered?.reason)
}

test "a reason is read by its two teams and the referee, and never by the asker" {
  in_office(here => {
    for desk in [here.facilities, here.payroll] {
      here.admin.send(Server.teams.add_agent(desk.id, here.ann_id))
    }

    id = here.ask()
    here.go_in_circle(id)
    [first, second, third] = [
      "Her contract has lapsed.",
      "The nightly sync failed.",
      "The reader is broken.",
    ]
    expect reasons_for(here.ann, id).is_empty()
    expect reasons_for(here.facilities.agent, id) == [first, third]
    expect reasons_for(here.payroll.agent, id) == [first, second]
    expect reasons_for(here.computing.agent, id) == [second, third]
    expect reasons_for(here.rita, id) == [first, second, third]
  })
}

test "the circle leaves out what came before it, and offers that led nowhere" {
  in_office(here => {
    (id, legal) = (here.ask(), new_desk(here.admin, "Legal", "lee"))
    here.pass(id, here.facilities, here.payroll)
    here.pass(id, here.payroll, here.computing)
    here.offer(id, here.computing, legal)
    here.decline(id, legal)
    back_to_payroll = each(true, false)
    here.offer(id, here.computing, if back_to_payroll { here.payroll } else { legal })

    shown = here.ann.send(Server.requests.one(id)).referrals
    expect shown.map(it => it.outcome) == [:accepted, :accepted, :declined, :circled]
    expect shown.filter(it => it.is_in_circle).map(it => it.number)
      == if back_to_payroll { [2, 4] } else { [3, 4] }
  })
}

test "an offer lapses if the request is resolved first" {
  in_office(here => {
    id = here.ask()
    here.offer(id, here.facilities, here.payroll)
    here.facilities.agent.send(Server.moves.resolve(id, here.seen(id), "Done"))
    here.ann.send(Server.moves.reopen(id, here.seen(id), "It isn't."))
    expect here.ann.send(Server.requests.one(id)).referrals.map(it => it.outcome) == [:lapsed]
  })
}

test "the page draws a circle, lists it, and follows the referee's assignment" with test_tabs {
  in_office(here => {
    id = here.ask()
    here.go_in_circle(id)
    tab = here.payroll.agent.open_tab("/requests/{id}")
    expect tab.texts(css(".node .name")) == ["Facilities", "Payroll", "Computing"]
    expect tab.texts(css(".node.holds .name")) == ["Computing"]
    expect tab.texts(css(".arrow.accepted")) == ["1", "2"]
    expect tab.texts(css(".arrow.in-circle")) == ["1", "2", "3"]
    expect tab.texts(css(".reason q")) == ["Her contract has lapsed.", "The nightly sync failed."]
    expect tab.texts(css(".referral strong")) == [
      "Facilities offered it to Payroll",
      "Payroll accepted",
      "Payroll offered it to Computing",
      "Computing accepted",
      "Computing offered it back to Facilities",
      "That made a circle, so it went to the referee",
    ]

    here.assign(id, here.payroll)
    expect becomes_true(2s, () => tab.texts(css(".node.holds .name")) == ["Payroll"])
    expect tab.texts(css(".arrow.assigned")) == ["4"]
  })
}

// Nothing limits how often an offer is made and withdrawn.
test "a very long trail is shown within the time that the server allows a call" {
  set_time_limit(30s)
  var db = State {}, steps = List<Step>()
  for id in ["a", "b"] { db.teams.insert(id, Team { name: id, remit: "" }) }
  db.agents.insert(("a", "fay"), Agent { since: Moment.epoch() })
  for _ in 0..15_000 {
    db.reasons.insert(("1", steps.size), Private("1", Reason { text: "Yours" }))
    steps.extend(played([:offer("b"), :withdraw]).steps)
  }

  db.requests.insert("1", Request {
    number: 1,
    asker_id: "ann",
    title: "Help",
    is_urgent: false,
    sent_at: Moment.epoch(),
    custody: Custody { holder: "a", steps },
  })

  reader = each("ann", "fay")
  shown = requests.one(fake_user(reader), db, Moment.epoch(), "1").referrals
  expect shown.size == 15_000
  expect shown.all(it => (it.made.reason is none) == (reader == "ann"))
}

test "whoever sees an offer sees its deadline, in the office's zone" with test_tabs {
  in_office(here => {
    id = here.ask(is_urgent: true)
    wait_until(1, "10:00")
    here.offer(id, here.facilities, here.payroll)
    (zone, due) = each(("UTC", "14:00"), ("Asia/Tokyo", "23:00"))
    here.set_zone(zone)
    for (person, address) in [
      (here.ann, "/"),
      (here.ann, "/requests/{id}"),
      (here.facilities.agent, "/desks/{here.facilities.id}"),
      (here.payroll.agent, "/desks/{here.payroll.id}"),
    ] {
      tab = person.open_tab(address)
      expect tab.is_visible("Offer expires Mon 1 Mar 2027, {due} {zone}")
      tab.close()
    }

    here.decline(id, here.payroll)
    tab = here.payroll.agent.open_tab("/requests/{id}")
    expect tab.texts(css(".deadline")) == ["Deadline: Mon 1 Mar 2027, {due} {zone}"]
  })
}

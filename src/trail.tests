import test_tabs { BoundingBox, BrowserTab, css }
import server/backend { fake_user }
import server/scenarios { TestClient, becomes_true }
import ./bare_state { request_with, save_reason, state_with }
import ./custody { played }
import ./office { Desk, Office, in_office, wait_until, new_desk }
import ./requests
import ./teams { TeamDetails }

with scenarios

fn reasons_for(person: TestClient, id: Str) -> List<Text> {
  shown = person.send(Server.requests.one(id)).referrals
  shown.filter_map(it => copy it.made.reason) + shown.filter_map(it => it.answered?.reason)
}

test "a reason is read by its two teams and the referee, and never by the asker" {
  in_office(here => {
    for desk in [here.facilities, here.payroll] {
      here.admin.send(Server.teams.add_agent(desk.id, here.ann_id))
    }

    id = here.ask()
    here.go_in_circle(id)
    [first, second, third] = [
      "Her contract has lapsed.",
      "The nightly sync failed.",
      "The reader is broken.",
    ]
    expect reasons_for(here.ann, id).is_empty()
    expect reasons_for(here.facilities.agent, id) == [first, third]
    expect reasons_for(here.payroll.agent, id) == [first, second]
    expect reasons_for(here.computing.agent, id) == [second, third]
    expect reasons_for(here.rita, id) == [first, second, third]
  })
}

test "the circle leaves out what came before it, and offers that led nowhere" {
  in_office(here => {
    (id, legal) = (here.ask(), new_desk(here.admin, "Legal", "lee"))
    here.pass(id, here.facilities, here.payroll)
    here.pass(id, here.payroll, here.computing)
    here.offer(id, here.computing, legal)
    here.decline(id, legal)
    back_to_payroll = each(true, false)
    here.offer(id, here.computing, if back_to_payroll { here.payroll } else { legal })

    shown = here.ann.send(Server.requests.one(id)).referrals
    expect shown.map(it => it.outcome) == [:accepted, :accepted, :declined, :circled]
    expect shown.filter(it => it.is_in_circle).map(it => it.number)
      == if back_to_payroll { [2, 4] } else { [3, 4] }
  })
}

test "an offer lapses if the request is resolved first" {
  in_office(here => {
    id = here.ask()
    here.offer(id, here.facilities, here.payroll)
    here.resolve(id, here.facilities)
    here.reopen(id)
    expect here.ann.send(Server.requests.one(id)).referrals.map(it => it.outcome) == [:lapsed]
  })
}

test "the page draws a circle, lists it, and follows the referee's assignment" with test_tabs {
  in_office(here => {
    id = here.ask()
    here.go_in_circle(id)
    tab = here.payroll.agent.open_tab("/requests/{id}")
    expect tab.texts(css(".node .name")) == ["Facilities", "Payroll", "Computing"]
    expect tab.texts(css(".node.holds .name")) == ["Computing"]
    expect tab.texts(css(".arrow.accepted")) == ["1", "2"]
    expect tab.texts(css(".arrow.in-circle")) == ["1", "2", "3"]
    expect tab.texts(css(".reason q")) == ["Her contract has lapsed.", "The nightly sync failed."]
    expect tab.texts(css(".referral strong")) == [
      "Facilities offered it to Payroll",
      "Payroll accepted",
      "Payroll offered it to Computing",
      "Computing accepted",
      "Computing offered it back to Facilities",
      "That made a circle, so it went to the referee",
    ]

    here.assign(id, here.payroll)
    expect becomes_true(2s, () => tab.texts(css(".node.holds .name")) == ["Payroll"])
    expect tab.texts(css(".arrow.assigned")) == ["4"]
  })
}

// Nothing limits how often an offer is made and withdrawn.
test "a very long trail is shown within the time that the server allows a call" {
  set_time_limit(30s)
  var db = state_with(none), steps = List<Step>()
  for _ in 0..15_000 {
    save_reason(edit db, steps.size)
    steps.extend(played([:offer("b"), :withdraw]).steps)
  }

  db.requests.insert("1", request_with(Custody { holder: "a", steps }))
  reader = each("ann", "a")
  shown = requests.one(fake_user(reader), db, Moment.epoch(), "1").referrals
  expect shown.size == 15_000
  expect shown.all(it => (it.made.reason is none) == (reader == "ann"))
}

test "whoever sees an offer sees its deadline, in the office's zone" with test_tabs {
  in_office(here => {
    id = here.ask(is_urgent: true)
    wait_until(1, "10:00")
    here.offer(id, here.facilities, here.payroll)
    (zone, due) = each(("UTC", "14:00"), ("Asia/Tokyo", "23:00"))
    here.set_zone(zone)
    for (person, address) in [
      (here.ann, "/"),
      (here.ann, "/requests/{id}"),
      (here.facilities.agent, "/desks/{here.facilities.id}"),
      (here.payroll.agent, "/desks/{here.payroll.id}"),
    ] {
      tab = person.open_tab(address)
      expect tab.is_visible("Offer expires Mon 1 Mar 2027, {due} {zone}")
      tab.close()
    }

    here.decline(id, here.payroll)
    tab = here.payroll.agent.open_tab("/requests/{id}")
    expect tab.texts(css(".deadline")) == ["Deadline: Mon 1 Mar 2027, {due} {zone}"]
  })
}

// ## The drawing, as Chromium lays it out

// Fay is the agent of each of these teams.
fn more_desks(here: Office, names: [Text]) -> List<Desk> {
  names.map(name => {
    id = here.admin.send(Server.teams.add(TeamDetails { name, remit: "" }))
    here.admin.send(Server.teams.add_agent(id, here.facilities.agent_id))
    Desk { ..here.facilities, id, name }
  })
}

fn is_inside(inner: BoundingBox, outer: BoundingBox) -> Bool {
  outer.x <= inner.x
    and inner.x + inner.width <= outer.x + outer.width
    and outer.y <= inner.y
    and inner.y + inner.height <= outer.y + outer.height
}

fn expect_names_in_full(tab: BrowserTab, names: [Text]) {
  expect tab.texts(css(".node .name")).join("").replace(" ", "") == names.join("").replace(" ", "")
  for width in [1_280, 390] {
    tab.resize(width, 800)
    panel = tab.bounding_box(css(".trail-drawing"))
    for line in tab.bounding_boxes(css(".node .name")) { expect is_inside(line, panel) }
    expect not tab.overflows_horizontally(css("html"))
  }
}

test "two long names that begin alike are both drawn in full" with test_tabs {
  in_office(here => {
    id = here.ask()
    desks = more_desks(here, ["Gebäudemanagement-Nord", "Gebäudemanagement-Süd"])
    here.pass(id, here.facilities, desks[0])
    here.pass(id, desks[0], desks[1])
    tab = here.ann.open_tab("/requests/{id}")
    expect_names_in_full(tab, ["Facilities", "Gebäudemanagement-Nord", "Gebäudemanagement-Süd"])
  })
}

test "among twelve teams, nothing covers an arrow's number" with test_tabs {
  in_office(here => {
    id = here.ask()
    desks = [here.facilities, here.payroll, here.computing] + more_desks(here, [
      "Legal", "Travel", "Security", "Library", "Catering", "Post", "Training", "Press", "Stores",
    ])
    var holder = copy here.facilities
    for desk in desks[1..] {
      if desk.name is "Travel" | "Library" | "Stores" {
        here.pass(id, holder, desk)
        holder = desk
      } else {
        here.offer(id, holder, desk)
        here.decline(id, desk)
      }
    }

    tab = here.ann.open_tab("/requests/{id}")
    (numbers, shapes) = (
      tab.bounding_boxes(css(".arrow circle")),
      tab.bounding_boxes(css(".node circle, .node .name")),
    )
    expect numbers.size == 11
    for i, number in numbers {
      expect not shapes.any(it => it.overlaps(number))
      expect not numbers[..i].any(it => it.overlaps(number))
    }

    expect_names_in_full(tab, desks.map(it => it.name))
  })
}

test "any name of 30 characters is drawn in full, wherever it stands" with test_tabs {
  set_time_limit(2m)
  in_office(here => {
    filler = each("W", "i", "Щ", "語", "😀", "﷽", "e\u{301}", "w ", "WWWWWWW ", "Post-")
    names = List.filled_by(each(2, 12), i => Text("{i} {filler.repeat(30)}".first_chars(30).trim()))
    desks = more_desks(here, names)
    id = here.ann.send(Server.requests.send(desks[0].id, "Help", "Please", false))
    for i in 1..desks.size { here.pass(id, desks[i - 1], desks[i]) }

    tab = here.ann.open_tab("/requests/{id}")
    expect_names_in_full(tab, names)
    numbers = tab.bounding_boxes(css(".arrow circle"))
    lines = tab.bounding_boxes(css(".node .name"))
    expect not lines.any(line => numbers.any(number => number.overlaps(line)))
  })
}

import test_tabs { css }
import server/scenarios { becomes_true, wait }
import ./conversation
import ./office { in_office }
import ./requests

with scenarios

test "the asker's first screen says who holds each request, as it changes" with test_tabs {
  in_office(here => {
    tab = here.ann.open_tab("/")
    expect tab.has_text(css("main"), "You aren't waiting for anything.")
    (desk, leak, permit) = (here.ask("Desk"), here.ask("Leak", is_urgent: true), here.ask("Permit"))
    _ = here.rita.send(Server.requests.send(here.facilities.id, "Rita's", "Not Ann's", false))
    here.pass(desk, here.facilities, here.computing)
    here.offer(leak, here.facilities, here.payroll)
    here.resolve(permit, here.facilities)
    wait(2s)
    expect tab.texts(css(".request-card h3")) == ["Leak", "Desk"]
    expect tab.texts(css(".route > span"))
      == ["With Facilities", "Offered to Payroll", "Urgent", "Facilities", "With Computing"]
    expect tab.texts(css(".row-link")) == ["Permit"] and tab.count(css(".reason")) == 0

    tab.type("Search requests and messages", "nothing like it")
    expect becomes_true(2s, () => tab.count(css(".row-link")) == 0)
    tab.type("Search requests and messages", "#3")
    expect becomes_true(2s, () => tab.texts(css(".row-link")) == ["Permit"])
  })
}

test "a shelf is sorted and paged as a whole" {
  in_office(here => {
    for title in ["c", "B", "a"] { _ = here.ask(title) }
    second = Query { sort: "title", page: 2, page_size: 2 }
    found = here.facilities.agent.send(Server.lists.page(:held, here.facilities.id, second))
    expect found.total == 3 and found.rows.map(it => it.summary.title) == ["c"]
  })
}

test "a search needs all of its words, in any order, case or accent" {
  in_office(here => {
    longest = "É".repeat(100)
    for title in ["Café door", "Office door", copy longest] { _ = here.ask(title) }
    (search, wanted) = each(
      ("DOOR cafe", "Café door"),
      ("ÓFFICE", "Office door"),
      ("{longest} ann facilities #3", copy longest),
    )
    found = here.ann.send(Server.lists.page(:asked, "", Query { search }))
    expect found.rows.map(it => it.summary.title) == [wanted]
  })
}

test "a team's shelves are for its agents, and the referees' are for referees" {
  in_office(here => {
    for shelf in [
      Shelf.offered,
      Shelf.held,
      Shelf.handled,
      Shelf.disputed,
      Shelf.settled,
      Shelf.overdue,
    ] {
      expect here.payroll.agent.send(Server.lists.all(shelf, here.facilities.id)) fails e
        and e.kind is :forbidden
    }

    _ = here.ask()
    expect here.admin.send(Server.lists.all(:held, here.facilities.id)) fails e
      and e.kind is :forbidden
    expect here.admin.send(Server.lists.all(:asked, here.ann_id)).is_empty()
  })
}

test "a desk sorts a team's requests into offers, its own and earlier ones" with test_tabs {
  in_office(here => {
    (pat, facilities, payroll) = (here.payroll.agent, here.facilities, here.payroll)
    (older, newer, urgent) =
      (here.ask("Older"), here.ask("Newer"), here.ask("Rush", is_urgent: true))
    (offered, declined, _) = (here.ask("Offered"), here.ask("Declined"), here.ask("Elsewhere"))
    for id in [newer, copy older, urgent] { here.pass(id, facilities, payroll) }
    pat.send(Server.conversation.reply(older, "On it."))
    here.offer(offered, facilities, payroll, "It's about pay.")
    here.offer(declined, facilities, payroll)
    here.decline(declined, payroll)

    tab = pat.open_tab("/desks/{payroll.id}")
    expect tab.texts(css(".request-card h3")) == ["Offered"] and tab.is_visible("1 offer to answer")
    expect tab.texts(css(".reason q")) == ["It's about pay."]
    expect tab.texts(css(".row-link")) == ["Rush", "Older", "Newer"]
    expect tab.texts(css("tbody tr")).map(row => row.contains("Needs a reply"))
      == [true, false, true]
    expect tab.texts(css("nav .count")) == ["4"]
    tab.click("Earlier")
    expect tab.texts(css(".row-link")) == ["Declined"] and tab.has_text(css("tbody"), "Facilities")
    tab.visit("/desks/{facilities.id}")
    expect tab.is_visible("That desk is only for its team's agents.")
  })
}

test "a circle waits on the referee's screen, and stays on its team's desk" with test_tabs {
  in_office(here => {
    (waiting, settled, _) = (here.ask("Waiting"), here.ask("Over"), here.ask("Ordinary"))
    here.go_in_circle(waiting)
    here.go_in_circle(settled)
    here.assign(settled, here.payroll)
    tab = here.rita.open_tab("/referee")
    expect tab.texts(css(".request-card h3")) == ["Waiting"]
      and tab.texts(css("nav .count")) == ["1"]
    expect tab.texts(css(".row-link")) == ["Over"]
    cals_tab = here.computing.agent.open_tab("/desks/{here.computing.id}")
    expect cals_tab.texts(css(".row-link")) == ["Waiting"]
      and not cals_tab.has_text(css("nav"), "Referee")
  })
}

test "a resolved request leaves the desk, and the latest to be closed comes first" with test_tabs {
  in_office(here => {
    (fay, first, second, third) =
      (here.facilities.agent, here.ask("A"), here.ask("B"), here.ask("C"))
    for id in [second, third, first] {
      here.resolve(id, here.facilities)
      wait(10m)
    }

    tab = fay.open_tab("/desks/{here.facilities.id}")
    expect tab.is_visible("All clear. Your team holds no requests.")
      and tab.count(css("nav .count")) == 0
    tab.click("Earlier")
    expect tab.texts(css(".row-link")) == ["A", "C", "B"]
    expect tab.texts(css("tbody time")) == ["10 minutes ago", "20 minutes ago", "30 minutes ago"]
  })
}

test "a desk's earlier requests can be sorted by their teams, either way" with test_tabs {
  in_office(here => {
    (badge, desk, lamp) = (here.ask("Broken badge"), here.ask("Desk"), here.ask("Lamp"))
    here.pass(badge, here.facilities, here.payroll)
    wait(1m)
    here.pass(desk, here.facilities, here.computing)
    wait(1m)
    here.resolve(lamp, here.facilities)

    tab = here.facilities.agent.open_tab("/desks/{here.facilities.id}")
    tab.click("Earlier")
    expect tab.texts(css(".row-link")) == ["Lamp", "Desk", "Broken badge"]
    tab.click("Team")
    expect tab.texts(css(".row-link")) == ["Desk", "Lamp", "Broken badge"]
    tab.click("Team")
    expect tab.texts(css(".row-link")) == ["Broken badge", "Lamp", "Desk"]
  })
}

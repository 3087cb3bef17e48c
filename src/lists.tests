import test_tabs { css }
import server/scenarios { becomes_true, wait }
import ./moves
import ./office { in_office }
import ./requests

with scenarios

test "the asker's first screen says who holds each request, as it changes" with test_tabs {
  in_office(here => {
    tab = here.ann.open_tab("/")
    expect tab.has_text(css("main"), "You aren't waiting for anything.")
    (desk, leak, permit) = (here.ask("Desk"), here.ask("Leak", is_urgent: true), here.ask("Permit"))
    _ = here.rita.send(Server.requests.send(here.facilities.id, "Rita's", "Not Ann's", false))
    here.pass(desk, here.facilities, here.computing)
    here.offer(leak, here.facilities, here.payroll)
    here.facilities.agent.send(Server.moves.resolve(permit, here.seen(permit), "Done"))
    wait(2s)
    expect tab.texts(css(".request-card h3")) == ["Leak", "Desk"]
    expect tab.texts(css(".route > span"))
      == ["With Facilities", "Offered to Payroll", "Urgent", "Facilities", "With Computing"]
    expect tab.texts(css(".row-link")) == ["Permit"] and tab.count(css(".reason")) == 0

    tab.type("Search", "nothing like it")
    expect becomes_true(2s, () => tab.count(css(".row-link")) == 0)
    tab.type("Search", "#3")
    expect becomes_true(2s, () => tab.texts(css(".row-link")) == ["Permit"])
  })
}

test "a shelf is sorted and paged as a whole" {
  in_office(here => {
    for title in ["c", "B", "a"] { _ = here.ask(title) }
    second = Query { sort: "title", page: 2, page_size: 2 }
    found = here.facilities.agent.send(Server.lists.page(:held, here.facilities.id, second))
    expect found.total == 3 and found.rows.map(it => it.summary.title) == ["c"]
  })
}

test "a team's shelves are for its agents, and the referees' are for referees" {
  in_office(here => {
    for shelf in [Shelf.offered, Shelf.held, Shelf.handled, Shelf.disputed, Shelf.settled] {
      expect here.payroll.agent.send(Server.lists.all(shelf, here.facilities.id)) fails e
        and e.kind is :forbidden
    }

    _ = here.ask()
    expect here.admin.send(Server.lists.all(:held, here.facilities.id)) fails e
      and e.kind is :forbidden
    expect here.admin.send(Server.lists.all(:asked, here.ann_id)).is_empty()
  })
}

import server/scenarios { TestClient, wait }
import ./lists
import ./moves
import ./office { Office, in_office }
import ./requests
import ./shelves { Shelf }
import ./teams

with scenarios

// One person's view of one list.
data Searcher { person: TestClient, shelf: Shelf, team_id: Text = "" }

// Each row's title.
fn Searcher.search(self, search: Str) -> List<Text> {
  found = @person.send(Server.lists.page(@shelf, @team_id, Query { search }))
  expect found.total == found.rows.size
  found.rows.map(row => copy row.summary.title)
}

const vpn = "Can't work from home"

fn resolved_vpn_request(here: Office) -> Text {
  cal = here.computing.agent
  id = here.ann.send(
    Server.requests.send(here.computing.id, vpn, "The VPN shows Error 809.", false)
  )
  here.reply(id, cal, "Try the café's network.")
  cal.send(Server.moves.resolve(id, here.seen(id), "Opened port 4500 on the router."))
  id
}

test "a search looks in the question, the replies, the resolution and a reopening" {
  in_office(here => {
    (id, cal) = (resolved_vpn_request(here), here.computing.agent)
    for list in [
      Searcher { person: cal, shelf: :handled, team_id: here.computing.id },
      Searcher { person: here.ann, shelf: :closed },
    ] {
      for search in ["error 809", "CAFE", "rout", "home 809", "809 4500"] {
        expect list.search(search) == [vpn]
      }

      for search in ["", "home", "computing home"] { expect list.search(search) == [vpn] }
      for search in ["809 printer", "809.try", "network.the", "cal"] {
        expect list.search(search).is_empty()
      }
    }

    here.ann.send(Server.moves.reopen(id, here.seen(id), "Now it says 809 again."))
    held = Searcher { person: cal, shelf: :held, team_id: here.computing.id }
    expect held.search("again") == [vpn]
  })
}

test "a search goes back further than a page of the conversation" {
  in_office(here => {
    (id, fay) = (here.ask("Badge"), here.facilities.agent)
    here.reply(id, fay, "It's a ZX-41.")
    for number in 2..=150 { here.reply(id, fay, "Reply {number}") }
    held = Searcher { person: fay, shelf: :held, team_id: here.facilities.id }
    expect held.search("zx-41") == ["Badge"]
  })
}

test "only a search's first 500 bytes count" {
  in_office(here => {
    _ = here.ask("Badge")
    list = Searcher { person: here.ann, shelf: :asked }
    expect list.search("{" ".repeat(496)}doorbell") == ["Badge"]
    expect list.search("{" ".repeat(495)}doorbell").is_empty()
  })
}

test "private reasons aren't searched, even for those who may read them" {
  in_office(here => {
    (facilities, payroll) = (here.facilities, here.payroll)
    id = here.ann.send(
      Server.requests.send(facilities.id, "My badge", "The turnstile rejects it.", false)
    )
    here.pass(id, facilities, payroll, "Contract lapsed")
    held = Searcher { person: payroll.agent, shelf: :held, team_id: payroll.id }
    expect held.search("turnstile") == ["My badge"]
    expect held.search("lapsed").is_empty()

    here.offer(id, payroll, facilities)
    here.assign(id, payroll)
    settled = Searcher { person: here.rita, shelf: :settled }
    expect settled.search("turnstile") == ["My badge"]
    expect settled.search("lapsed").is_empty()
  })
}

test "a team finds nothing by what was written after its part ended" {
  in_office(here => {
    (id, facilities, payroll) = (here.ask("Badge"), here.facilities, here.payroll)
    here.offer(id, facilities, payroll)
    here.reply(id, here.ann, "My salary is late too.")
    payroll.agent.send(Server.moves.accept(id, here.seen(id)))
    here.reply(id, payroll.agent, "Your salary is 40,000.")
    earlier = Searcher { person: facilities.agent, shelf: :handled, team_id: facilities.id }
    expect earlier.search("salary") == ["Badge"]
    for search in ["40,000", "late 40,000", "badge 40,000"] {
      expect earlier.search(search).is_empty()
    }

    // Someone in both teams reads everything, from either desk.
    here.admin.send(Server.teams.add_agent(payroll.id, facilities.agent_id))
    expect earlier.search("40,000") == ["Badge"]
  })
}

test "a team whose offer has ended searches no further than it reads" {
  in_office(here => {
    (id, payroll) = (here.ask("Badge", is_urgent: true), here.payroll)
    here.offer(id, here.facilities, payroll)
    match each("declined", "withdrawn", "expired", "resolved") {
      "declined" => here.decline(id, payroll)
      "withdrawn" => here.facilities.agent.send(Server.moves.withdraw(id, here.seen(id)))
      "expired" => wait(5h)
      else => here.resolve(id, here.facilities)
    }

    if here.shown(id).status is not :resolved { here.reply(id, here.facilities.agent, "done") }
    earlier = Searcher { person: payroll.agent, shelf: :handled, team_id: payroll.id }
    expect earlier.search("door") == ["Badge"]
    expect earlier.search("done").is_empty()
  })
}

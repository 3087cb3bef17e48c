import test_tabs { css }
import server/scenarios { becomes_true }
import ./moves
import ./office { in_office }
import ./people { invited }
import ./requests
import ./lists

with scenarios

test "someone sends a request, sees who holds it, and gets a reply" with test_tabs {
  in_office(here => {
    tab = here.ann.open_tab("/new")
    tab.click("Payroll")
    tab.type("What do you need?", "My payslip")
    tab.type("Details", " ")
    tab.click("Send request")
    expect tab.is_visible("Write something, in up to 4,000 characters.")
    tab.type("Details", "It never came.")
    tab.click("This is stopping me from working")
    tab.click("Send request")
    expect tab.is_visible("Payroll holds this request") and tab.is_visible("Urgent")

    pats_tab = here.payroll.agent.open_tab(tab.address())
    pats_tab.type("Reply", "Which month?")
    pats_tab.click("Send reply")
    expect becomes_true(2s, () => tab.texts(css(".post p")) == ["It never came.", "Which month?"])
    expect tab.texts(css(".post strong")) == ["ann", "pat"]
  })
}

test "only those who have a part to play can reply, and only while the request is open" {
  in_office(here => {
    id = here.ask()
    replying = Server.conversation.reply(id, "Hello")
    expect here.payroll.agent.send(replying) fails e and e.kind is :not_found
    here.offer(id, here.facilities, here.payroll)
    here.payroll.agent.send(replying)
    here.decline(id, here.payroll)
    expect here.payroll.agent.send(replying) fails e and e.kind is :forbidden
    here.offer(id, here.facilities, here.payroll)
    for person in [here.facilities.agent, here.rita, here.ann] { person.send(replying) }
    expect here.ann.send(Server.requests.one(id)).posts.map(it => it.on_behalf_of else "asker")
      == ["asker", "Payroll", "Facilities", "Referee", "asker"]

    here.ann.send(Server.moves.cancel(id, here.seen(id)))
    expect here.ann.send(replying) fails e and e.message.contains("has been closed")
  })
}

test "a long conversation is read a page at a time, and none of it is skipped" with test_tabs {
  set_time_limit(120s)
  in_office(here => {
    id = here.ask()
    var said: List<Text> = ["It won't open the door."]
    for number in 1..=200 {
      here.ann.send(Server.conversation.reply(id, "Reply {number}"))
      said.push("Reply {number}")
    }

    tab = here.facilities.agent.open_tab("/requests/{id}")
    expect tab.texts(css(".post p")) == said[101..] and not tab.is_visible("Latest messages")
    tab.type("Reply", "I've read it all.")
    tab.click("Earlier messages")
    expect tab.texts(css(".post p")) == said[1..101]
    tab.click("Earlier messages")
    expect tab.texts(css(".post p")) == said[..1] and not tab.is_visible("Earlier messages")
    tab.click("Latest messages")
    expect tab.texts(css(".post p")) == said[101..]

    // A reply that's sent from an earlier page is shown too, and so is it on the asker's card.
    tab.click("Earlier messages")
    tab.click("Send reply")
    expect tab.texts(css(".post p")).last() == "I've read it all."
    expect here.ann.send(Server.lists.all(:asked, ""))[0].reply == "I've read it all."
  })
}

test "the note under a reply names everyone who may come to read it" with test_tabs {
  in_office(here => {
    id = here.ask()
    note = here.ann.open_tab("/requests/{id}").texts(css(".thread form small")).join("")
    here.go_in_circle(id)
    (person, kind) = each(
      (here.ann, "asker"),
      (here.facilities.agent, "team on the trail"),
      (here.rita, "referees"),
      (here.admin, "admins"),
      (invited("bo").0, "colleagues"),
    )
    can_read = person.post_call(Server.requests.one(id)).status() == 200
    expect note.contains(kind) == can_read
  })
}

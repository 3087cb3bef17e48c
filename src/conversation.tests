import test_tabs { css }
import extra/data_table { Query }
import server/backend { fake_user }
import server/scenarios { TestClient, becomes_true, move_clock }
import ./bare_state { message_by, request_with, save_message, state_with }
import ./custody { played }
import ./office { Office, in_office }
import ./people { invited }
import ./requests
import ./lists
import ./teams

with scenarios

test "someone sends a request, sees who holds it, and gets a reply" with test_tabs {
  in_office(here => {
    tab = here.ann.open_tab("/new")
    tab.click("Payroll")
    tab.type("What do you need?", "My payslip")
    tab.type("Details", " ")
    tab.click("Send request")
    expect tab.is_visible("Write something, in up to 4,000 characters.")
    tab.type("Details", "It never came.")
    tab.click("This is stopping me from working")
    tab.click("Send request")
    expect tab.is_visible("Payroll holds this request") and tab.is_visible("Urgent")

    pats_tab = here.payroll.agent.open_tab(tab.address())
    pats_tab.type("Reply", "Which month?")
    pats_tab.click("Send reply")
    expect becomes_true(2s, () => tab.texts(css(".post p")) == ["It never came.", "Which month?"])
    expect tab.texts(css(".post strong")) == ["ann", "pat"]
  })
}

test "only those who have a part to play can reply, and only while the request is open" {
  in_office(here => {
    id = here.ask()
    replying = Server.conversation.reply(id, "Hello")
    expect here.payroll.agent.send(replying) fails e and e.kind is :not_found
    here.offer(id, here.facilities, here.payroll)
    here.payroll.agent.send(replying)
    here.decline(id, here.payroll)
    expect here.payroll.agent.send(replying) fails e and e.kind is :forbidden
    here.offer(id, here.facilities, here.payroll)
    for person in [here.facilities.agent, here.rita, here.ann] { person.send(replying) }
    expect here.ann.send(Server.requests.one(id)).posts.map(it => it.on_behalf_of else "asker")
      == ["asker", "Payroll", "Facilities", "Referee", "asker"]

    here.cancel(id)
    expect here.ann.send(replying) fails e and e.message.contains("has been closed")
  })
}

test "a long conversation is read a page at a time, and none of it is skipped" with test_tabs {
  set_time_limit(120s)
  in_office(here => {
    id = here.ask()
    var said: List<Text> = ["It won't open the door."]
    for number in 1..=200 {
      here.facilities.agent.send(Server.conversation.reply(id, "Reply {number}"))
      said.push("Reply {number}")
    }

    tab = here.facilities.agent.open_tab("/requests/{id}")
    expect tab.texts(css(".post p")) == said[101..] and not tab.is_visible("Latest messages")
    tab.type("Reply", "I've read it all.")
    tab.click("Earlier messages")
    expect tab.texts(css(".post p")) == said[1..101]
    tab.click("Earlier messages")
    expect tab.texts(css(".post p")) == said[..1] and not tab.is_visible("Earlier messages")
    tab.click("Latest messages")
    expect tab.texts(css(".post p")) == said[101..]

    // A reply that's sent from an earlier page is shown too, and so is it on the asker's card.
    tab.click("Earlier messages")
    tab.click("Send reply")
    expect tab.texts(css(".post p")).last() == "I've read it all."
    expect here.ann.send(Server.lists.all(:asked, ""))[0].reply == "I've read it all."
  })
}

test "the note under a reply names everyone who may come to read it" with test_tabs {
  in_office(here => {
    id = here.ask()
    note = here.ann.open_tab("/requests/{id}").texts(css(".thread form small")).join("")
    here.go_in_circle(id)
    (person, kind) = each(
      (here.ann, "asker"),
      (here.facilities.agent, "team that holds the request"),
      (here.payroll.agent, "has the offer, now or later"),
      (here.rita, "referees"),
      (here.admin, "admins"),
      (invited("bo").0, "colleagues"),
    )
    can_read = person.post_call(Server.requests.one(id)).status() == 200
    expect note.contains(kind) == can_read
  })
}

// ## What a team reads once it's rid of a request

const cut_off = "Later messages aren't shown to your team"

// The messages on someone's screen, and then the line about later ones if that's there.
fn read_by(person: TestClient, id: Str) -> List<Text> {
  tab = person.open_tab("/requests/{id}")
  shown = tab.texts(css(".thread p"))
  expect not tab.is_visible("Earlier messages") and not tab.is_visible("Latest messages")
  tab.close()
  shown
}

fn send_one(here: Office, team_id: Str) -> Text {
  here.ann.send(Server.requests.send(team_id, "My pay", "one", false))
}

test "a team that has handed a request over reads nothing that's written later" with test_tabs {
  set_time_limit(120s)
  in_office(here => {
    (id, fay, pat) = (send_one(here, here.facilities.id), here.facilities.agent, here.payroll.agent)
    here.offer(id, here.facilities, here.payroll)
    here.ann.send(Server.conversation.reply(id, "two"))
    here.accept(id, here.payroll)
    here.ann.send(Server.conversation.reply(id, "three"))
    expect read_by(fay, id) == ["one", "two", cut_off]
    expect fay.send(Server.requests.one(id)).summary.holder == "Payroll"

    (bo, bo_id) = invited("bo")
    for desk in [here.facilities, here.payroll] {
      here.admin.send(Server.teams.add_agent(desk.id, bo_id))
    }

    for person in [pat, here.ann, bo] { expect read_by(person, id) == ["one", "two", "three"] }
    for _ in 0..150 { here.ann.send(Server.conversation.reply(id, "more")) }
    expect read_by(fay, id) == ["one", "two", cut_off]

    // Nor does it help to ask for the page that ends at a hidden message.
    hidden_id = copy pat.send(Server.requests.one(id)).posts[99].id
    expect fay.send(Server.requests.one(id, hidden_id)) == fay.send(Server.requests.one(id))
  })
}

test "a team reads a request while it has the offer, and no further" with test_tabs {
  in_office(here => {
    (id, fay, pat) = (send_one(here, here.payroll.id), here.facilities.agent, here.payroll.agent)
    here.offer(id, here.payroll, here.facilities)
    here.withdraw(id, here.payroll)
    expect read_by(fay, id) == ["one", cut_off]
    here.ann.send(Server.conversation.reply(id, "two"))
    expect read_by(fay, id) == ["one", cut_off]
    here.offer(id, here.payroll, here.facilities)
    expect read_by(fay, id) == ["one", "two"]
    here.resolve(id, here.payroll)
    expect read_by(fay, id) == ["one", "two", cut_off]
    expect read_by(pat, id) == ["one", "two", "done"]
  })
}

test "being named in a circle lets a team read no more, until it's assigned" with test_tabs {
  in_office(here => {
    (id, pat) = (send_one(here, here.facilities.id), here.payroll.agent)
    here.offer(id, here.facilities, here.payroll)
    here.decline(id, here.payroll)
    here.ann.send(Server.conversation.reply(id, "two"))
    here.offer(id, here.facilities, here.payroll)
    here.ann.send(Server.conversation.reply(id, "three"))
    expect read_by(pat, id) == ["one", cut_off]
    expect read_by(here.rita, id) == ["one", "two", "three"]
    here.assign(id, here.payroll)
    expect read_by(pat, id) == ["one", "two", "three"]
  })
}

test "a team's lists show the latest message that it may read" {
  in_office(here => {
    (id, fay) = (here.ask(), here.facilities.agent)
    fay.send(Server.conversation.reply(id, "We'll ask Payroll."))
    here.pass(id, here.facilities, here.payroll)
    for writer in [here.payroll.agent, here.ann] {
      writer.send(Server.conversation.reply(id, "It's 40,000."))
      rows = fay.send(Server.lists.all(:handled, here.facilities.id))
      expect rows[0].reply == "We'll ask Payroll."
      expect fay.send(Server.lists.page(:handled, here.facilities.id, Query {})).rows == rows
    }
  })
}

// After a small step back the store's time stands still, so the move and the replies tie.
test "what a team reads doesn't depend on the clock" with test_tabs {
  in_office(here => {
    (id, step_back) = (send_one(here, here.facilities.id), each(20s, 10m))
    here.offer(id, here.facilities, here.payroll)
    here.ann.send(Server.conversation.reply(id, "two"))
    move_clock(0s - step_back)
    here.accept(id, here.payroll)
    move_clock(0s - step_back)
    here.ann.send(Server.conversation.reply(id, "three"))
    expect read_by(here.facilities.agent, id) == ["one", "two", cut_off]
  })
}

// Team "a" offers the request to "b" at minute 0, and resolves it at minute `ended`.
test "messages that an older build saved are told apart by their times, and a tie is hidden" {
  (ended, readable): (Int, List<Text>) = each((2, ["0", "1"]), (1, ["0"]), (0, ["0"]))
  var held = played([:offer("b"), :resolve, :reopen])
  for edit step in held.steps[1..] { step.time += 1m * ended }
  var db = state_with(request_with(held))

  // The last is this build's, after the clock was set back.
  saved: List<(MessageKind, Int, Int?)> = [
    (:question, 0, none), (:reply, min(1, ended), none), (:resolution, ended, none),
    (:reopening, ended, none), (:reply, ended + 1, none), (:reply, 0, 3),
  ]
  for number, (kind, minute, revision) in saved {
    time = Moment.epoch() + 1m * minute
    save_message(edit db, "{number}", Message { ..message_by("ann", kind, :asker), time, revision })
  }

  expect posts(db, fake_user("b"), "1", none).map(it => it.id) == readable
  expect posts(db, fake_user(each("a", "ann")), "1", none).size == saved.size
}

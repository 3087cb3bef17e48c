import test_tabs { css }
import server/backend { fake_user }
import server/scenarios { TestClient, becomes_true, wait }
import ./bare_state { message_by, request_with, save_message, state_with }
import ./custody { played }
import ./lists { Listed }
import ./office { Office, in_office }
import ./requests
import ./shelves { Shelf }
import ./state { Message, Request }
import ./teams

with scenarios

// One person's view of one list.
data Searcher { person: TestClient, shelf: Shelf, team_id: Text = "" }

// Each row's title, and then any excerpt.
fn Searcher.search(self, search: Str) -> List<Text> {
  found = @person.send(Server.lists.page(@shelf, @team_id, Query { search }))
  expect found.total == found.rows.size
  found.rows.map(row => match row.excerpt {
    some(cut) => "{row.summary.title} | {cut.author}: {cut.text}"
    none => copy row.summary.title
  })
}

const vpn = "Can't work from home"

fn resolved_vpn_request(here: Office) -> Text {
  cal = here.computing.agent
  id = here.ann.send(
    Server.requests.send(here.computing.id, vpn, "The VPN shows Error 809.", false)
  )
  here.reply(id, cal, "Try the café's network.")
  here.resolve(id, here.computing, "Opened port 4500 on the router.")
  id
}

test "a search looks in the question, the replies, the resolution and a reopening" {
  in_office(here => {
    (id, cal) = (resolved_vpn_request(here), here.computing.agent)
    for list in [
      Searcher { person: cal, shelf: :handled, team_id: here.computing.id },
      Searcher { person: here.ann, shelf: :closed },
    ] {
      for search in ["error 809", "home 809", "computing vpn"] {
        expect list.search(search) == ["{vpn} | ann: The VPN shows Error 809."]
      }

      expect list.search("CAFE") == ["{vpn} | cal: Try the café's network."]
      for search in ["rout", "809 4500"] {
        expect list.search(search) == ["{vpn} | cal: Opened port 4500 on the router."]
      }

      // The reply has "work" too, but the title doesn't lack that.
      expect list.search("work 809") == ["{vpn} | ann: The VPN shows Error 809."]
      for search in ["", "home", "computing home"] { expect list.search(search) == [vpn] }
      for search in ["809 printer", "809.try", "network.the", "cal"] {
        expect list.search(search).is_empty()
      }
    }

    here.reopen(id, "Now it says 809 again.")
    held = Searcher { person: cal, shelf: :held, team_id: here.computing.id }
    expect held.search("809") == ["{vpn} | ann: Now it says 809 again."]
  })
}

test "a search goes back further than a page of the conversation" {
  in_office(here => {
    (id, fay) = (here.ask("Badge"), here.facilities.agent)
    here.reply(id, fay, "It's a ZX-41.")
    for number in 2..=150 { here.reply(id, fay, "Reply {number}") }
    held = Searcher { person: fay, shelf: :held, team_id: here.facilities.id }
    expect held.search("zx-41") == ["Badge | fay: It's a ZX-41."]
  })
}

test "only a search's first 500 bytes count" {
  in_office(here => {
    _ = here.ask("Badge")
    list = Searcher { person: here.ann, shelf: :asked }
    expect list.search("{" ".repeat(496)}doorbell") == ["Badge | ann: It won't open the door."]
    expect list.search("{" ".repeat(495)}doorbell").is_empty()
  })
}

test "private reasons aren't searched, even for those who may read them" {
  in_office(here => {
    (facilities, payroll) = (here.facilities, here.payroll)
    id = here.ann.send(
      Server.requests.send(facilities.id, "My badge", "The turnstile rejects it.", false)
    )
    here.pass(id, facilities, payroll, "Contract lapsed")
    held = Searcher { person: payroll.agent, shelf: :held, team_id: payroll.id }
    expect held.search("turnstile") == ["My badge | ann: The turnstile rejects it."]
    expect held.search("lapsed").is_empty()

    here.offer(id, payroll, facilities)
    here.assign(id, payroll)
    settled = Searcher { person: here.rita, shelf: :settled }
    expect settled.search("turnstile") == ["My badge | ann: The turnstile rejects it."]
    expect settled.search("lapsed").is_empty()
  })
}

test "a team finds nothing by what was written after its part ended" {
  in_office(here => {
    (id, facilities, payroll) = (here.ask("Badge"), here.facilities, here.payroll)
    here.offer(id, facilities, payroll)
    here.reply(id, here.ann, "My salary is late too.")
    here.accept(id, payroll)
    here.reply(id, payroll.agent, "Your salary is 40,000.")
    earlier = Searcher { person: facilities.agent, shelf: :handled, team_id: facilities.id }
    expect earlier.search("salary") == ["Badge | ann: My salary is late too."]
    for search in ["40,000", "late 40,000", "badge 40,000"] {
      expect earlier.search(search).is_empty()
    }

    // Someone in both teams reads everything, from either desk.
    here.admin.send(Server.teams.add_agent(payroll.id, facilities.agent_id))
    expect earlier.search("40,000") == ["Badge | pat: Your salary is 40,000."]
  })
}

test "a team whose offer has ended searches no further than it reads" {
  in_office(here => {
    (id, payroll) = (here.ask("Badge", is_urgent: true), here.payroll)
    here.offer(id, here.facilities, payroll)
    match each("declined", "withdrawn", "expired", "resolved") {
      "declined" => here.decline(id, payroll)
      "withdrawn" => here.withdraw(id, here.facilities)
      "expired" => wait(5h)
      else => here.resolve(id, here.facilities)
    }

    if here.shown(id).status is not :resolved { here.reply(id, here.facilities.agent, "done") }
    earlier = Searcher { person: payroll.agent, shelf: :handled, team_id: payroll.id }
    expect earlier.search("door") == ["Badge | ann: It won't open the door."]
    expect earlier.search("done").is_empty()
  })
}

// These messages have no `revision`, like those that an older build saved.
test "requests that were already saved are counted, paged and ordered with the rest" {
  var db = state_with(none)
  for number in 1..=30 {
    id: Text = "{number}"
    title: Text = if number == 12 { "Toner" } else { "Help" }
    text: Text = if number is 3 | 12 | 20 { "No paper." } else { "No toner." }
    db.requests.insert(id, Request {
      ..request_with(played([])),
      number,
      title,
      is_urgent: number % 7 == 0,
    })

    save_message(edit db, "1", Message { ..message_by("ann", :question, :asker), text }, id: id)
  }

  sort = each("", "title", "-sent_at")
  pages = [
    Query { sort, page_size: 30 },
    Query { sort, search: "toner" },
    Query { sort, search: "toner", page: 2 },
  ].map(query => lists.page(fake_user("a"), db, Moment.epoch(), :held, "a", query))
  expect pages.map(it => (it.total, it.rows.size)) == [(30, 30), (28, 25), (28, 3)]
  found = pages[1].rows + pages[2].rows
  expect found.map(it => Listed { ..it, excerpt: none })
    == pages[0].rows.filter(it => it.summary.number is not 3 | 20)
  expect found
      .filter(it => it.excerpt?.text != "No toner.")
      .map(it => (it.summary.number, it.excerpt is none))
    == [(12, true)]
}

// ## Against a plain model

type Word = red | green | blue

// These fit in an excerpt, and in a search's 500 bytes.
type Words = List<Word> where it.size <= 3

data Said { by_ann: Bool, words: Words }

// Team "a" hands the request to "b" between its early messages and its late ones.
data Saved { title: Word, early: List<Said>, late: List<Said> }

fn spaced(words: [Word]) -> Text { "({words.map(it => it.name).join(" ")})" }

test "a search agrees with a plain model" (requests: List<Saved>, typed: Words) {
  var db = state_with(none)
  for (id, name) in [("ann", "Ann"), ("bo", "Red")] { db.names.insert(id, name) }
  for number, saved in requests {
    id = number.zero_pad(4)
    request = request_with(played([:offer("b"), :accept]))
    db.requests.insert(id, Request { ..request, number, title: saved.title.name })
    for position, said in saved.early + saved.late {
      message = Message {
        ..message_by(if said.by_ann { "ann" } else { "bo" }, :reply, :asker),
        text: spaced(said.words),
        revision: if position < saved.early.size { 1 } else { 2 },
      }

      save_message(edit db, position.zero_pad(4), message, id: id)
    }
  }

  for (team, shelf) in [("a", Shelf.handled), ("b", Shelf.held)] {
    var wanted = List<(Int, (Text, Text)?)>()
    for number, saved in requests {
      readable = if team == "a" { copy saved.early } else { saved.early + saved.late }
      lacked = typed.filter(word => word != saved.title)
      if not lacked.all(word => readable.any(it => it.words.has(word))) { continue }
      latest = readable.last_where(it => lacked.any(word => it.words.has(word)))
      wanted.push(
        (number, latest.map(it => (Text(if it.by_ann { "Ann" } else { "Red" }), spaced(it.words))))
      )
    }

    query = Query { search: typed.map(it => it.name).join(" "), sort: "sent_at", page_size: 1_000 }
    found = lists.page(fake_user(team), db, Moment.epoch(), shelf, team, query)
    expect found.total == wanted.size
    expect found.rows.map(
      it => (it.summary.number, it.excerpt.map(cut => (copy cut.author, copy cut.text)))
    ) == wanted
  }
}

// ## On the page

const box = "Search requests and messages"

test "each list with a search box shows why a request was found" with test_tabs {
  in_office(here => {
    (id, fay, desk) = (here.ask("Badge"), here.facilities.agent, "/desks/{here.facilities.id}")
    here.dispute(id)
    here.assign(id, here.facilities)
    (person, address, is_resolved) = each(
      (copy fay, copy desk, false),
      (copy fay, "{desk}?show=handled", true),
      (here.ann, "/", true),
      (here.rita, "/referee", false),
    )
    if is_resolved { here.resolve(id, here.facilities) }
    tab = person.open_tab(address)
    plain = tab.texts(css("tbody tr"))
    expect tab.attribute(box, "placeholder") == box
    tab.type(box, "door")
    expect becomes_true(2s, () => tab.texts(css(".excerpt")) == ["ann: It won't open the door."])
    expect tab.texts(css(".row-link")) == ["Badge"] and tab.count(css(".start-cut, .end-cut")) == 0
    tab.type(box, "badge")
    expect becomes_true(2s, () => tab.texts(css("tbody tr")) == plain)
  })
}

test "an excerpt is a short piece of the message, shown as it was typed" with test_tabs {
  in_office(here => {
    (id, fay) = (here.ask(), here.facilities.agent)
    here.reply(id, fay, "{"a".repeat(1_997)}Zürich{"b".repeat(1_997)}")
    here.reply(id, fay, "<b>toner</b>")
    tab = fay.open_tab("/desks/{here.facilities.id}")
    tab.type(box, "zurich")
    middle = "{"a".repeat(57)}Zürich{"b".repeat(57)}"
    expect becomes_true(2s, () => tab.texts(css(".excerpt .start-cut.end-cut")) == [copy middle])
    tab.type(box, "toner")
    expect becomes_true(2s, () => tab.texts(css(".excerpt")) == ["fay: <b>toner</b>"])
    expect tab.count(css("tbody b")) == 0
  })
}

test "an excerpt of a letter takes one line, and the conversation keeps its blank lines"
    with test_tabs {
  in_office(here => {
    letter = "Hello,\n\nThe VPN shows Error 809.\n\nThanks"
    id = here.ann.send(Server.requests.send(here.facilities.id, vpn, letter, false))
    here.reply(id, here.ann, "{"\n".repeat(100)}lonely{"\n".repeat(100)}")
    tab = here.facilities.agent.open_tab("/desks/{here.facilities.id}")
    tab.resize(1_280, 800)
    for (search, shown) in [
      ("809", "Hello, The VPN shows Error 809. Thanks"),
      ("lonely", "lonely"),
    ] {
      tab.type(box, search)
      expect becomes_true(5s, () => tab.texts(css(".excerpt q")) == [shown])
      expect tab.bounding_box(css(".excerpt")).height < 30.0
    }

    tab.visit("/requests/{id}")
    expect tab.bounding_boxes(css(".post p"))[0].height > 5.0 * 20.0
  })
}

// A tab's `texts` would hide a run of spaces, so this measures it.
test "in an excerpt, any run of line breaks and spaces takes the room of one space" with test_tabs {
  in_office(here => {
    blanks = [
      "\n",
      "\r",
      "\r\n",
      " ",
      "\t",
      " \n\t",
      "\u{b}",
      "\u{c}",
      "\u{85}",
      "\u{a0}",
      "\u{2028}",
      "\u{2029}",
      "\u{3000}",
    ]
    for run in [Text(" ")] + blanks.map(it => it.repeat(8)) {
      here.reply(here.ask(), here.ann, "{run}Out of{run}toner{run}")
    }

    tab = here.facilities.agent.open_tab("/desks/{here.facilities.id}")
    tab.type(box, "toner")
    expect becomes_true(5s, () => tab.count(css(".excerpt")) == 1 + blanks.size)
    sizes = tab.bounding_boxes(css(".excerpt q")).map(it => (it.width, it.height))
    expect sizes == List.filled(sizes.size, sizes[0])
  })
}

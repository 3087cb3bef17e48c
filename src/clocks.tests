import calls { Seen }
import tasks
import test_tabs { css }
import extra/data_table { Query }
import server/backend { fake_user }
import server/saved_state
import server/scenarios { TestClient, checkpoint, kill, move_clock, set_disk_fault, start, wait }
import ./bare_state { request_with, state_with }
import ./conversation
import ./custody { played }
import ./directory
import ./lists
import ./menu
import ./moves
import ./notices { mail_after, mail_since }
import ./office { Office, in_office, wait_until }
import ./office_hours { march }
import ./requests
import ./tally

with scenarios

// ## Offers expire

const expiry = "the offer expired, as Payroll didn't answer in time"

// Ann sends an urgent request, and Facilities replies and offers it to Payroll.
fn urgent_offer(here: Office) -> Text {
  id = here.ask(is_urgent: true)
  here.reply(id, here.facilities.agent)
  here.offer(id, here.facilities, here.payroll)
  id
}

test "an offer that isn't answered in time expires, and counts as declined" with test_tabs {
  in_office(here => {
    wait_until(1, "10:00")
    (first, second, pat) = (urgent_offer(here), urgent_offer(here), here.payroll.agent)
    wait_until(1, "13:00")
    for id in [copy first, copy second] { here.reply(id, pat) }
    wait_until(1, "13:59:59")
    pat.send(Server.moves.accept(first, Seen.of(1)))
    since = checkpoint()
    wait_until(1, "14:00:01")
    expect pat.send(Server.moves.accept(second, Seen.of(1))) fails e
      and e.message == "Nothing was changed, because the offer expired first."
    expect here.shown(first).holder == "Payroll" and here.shown(second).holder == "Facilities"
    expect mail_since(since).filter(it => it.contains("#2"))
      == ["fay", "pat"].map(it => "{it}: Urgent request #2: {expiry}")
    totals = here.totals(here.payroll)
    expect totals.let_expire == 1 and totals.declined == 0

    wait(10m)
    tab = here.facilities.agent.open_tab("/requests/{second}")
    expect tab.texts(css(".referral strong"))
      == ["Facilities offered it to Payroll", "Payroll didn't answer in time"]
    expect tab.texts(css(".referral p small")) == ["fay, 4 hours ago", "10 minutes ago"]
    expect tab.count(css(".reason")) == 1

    tab.click("Offer to another team")
    expect tab.texts(css(".team-picker .badge")) == ["Already let it expire"]
    tab.click("Payroll")
    tab.type("Private reason", "It's still yours.")
    tab.click("Send to the referee")
    expect here.shown(second).status is :with_referee
    expect tab.texts(css(".arrow.in-circle")) == ["1", "2"]
  })
}

test "an offer expires at its deadline, and once, even if the server was down" {
  in_office(here => {
    wait_until(1, "10:00")
    (fay, pat) = (here.facilities.agent, here.payroll.agent)
    id = here.ann.send(Server.requests.send(here.facilities.id, "My pay", "one", true))
    here.offer(id, here.facilities, here.payroll)
    due = here.shown(id).offer_due?.at
    expect due is some(at) and march(1, "14:00") <= at < march(1, "14:00:01")
    wait_until(1, "13:00")
    since = checkpoint()
    kill()
    wait(2h)
    start([])
    here.reply(id, here.ann, "two")

    for _ in 0..2 {
      shown = pat.send(Server.requests.one(id))
      expect shown.posts.map(it => it.text) == ["one"] and shown.hides_later_posts
      expect here.reply(id, pat) fails e and e.kind is :forbidden
      for seen in [Seen.of(1), Seen.of(2)] {
        expect pat.send(Server.moves.accept(id, seen)) fails _
        expect pat.send(Server.moves.decline(id, seen, "No")) fails _
        expect fay.send(Server.moves.withdraw(id, seen)) fails _
      }

      expect shown.referrals.map(it => it.answered?.time) == [due] and shown.summary.revision == 2
      expect mail_since(since).filter(it => it.contains(expiry))
        == ["fay", "pat"].map(it => "{it}: Urgent request #1: {expiry}")
      kill()
      start([])
    }
  })
}

// The job takes up to two seconds to notice that the clock has jumped.
test "a change that comes before the job saves the expiry itself, and both teams are mailed" {
  in_office(here => {
    (id, fay) = (urgent_offer(here), here.facilities.agent)
    act = each("reply", "offer", "resolve")
    mailed = mail_after(() => {
      move_clock(5h)
      match act {
        "reply" => here.reply(id, fay)
        "offer" => fay.send(Server.moves.offer(id, Seen.of(2), here.computing.id, "Yours"))
        else => fay.send(Server.moves.resolve(id, Seen.of(2), "Done"))
      }
    })

    expect mailed.filter(it => it.contains(expiry))
      == ["fay", "pat"].map(it => "{it}: Urgent request #1: {expiry}")
    shown = here.payroll.agent.send(Server.requests.one(id))
    expect shown.referrals[0].outcome is :expired and shown.posts.size == 2
  })
}

test "an offer is shown as expired even while that can't be saved" {
  in_office(here => {
    (id, pat, payroll) = (urgent_offer(here), here.payroll.agent, here.payroll.id)
    wait(1m)
    set_disk_fault(:full)
    wait(5h)
    shown = pat.send(Server.requests.one(id))
    expect shown.summary.status is :working and shown.referrals[0].outcome is :expired
    expect shown.hides_later_posts and not shown.may_reply and shown.actions.is_empty()
    expect pat.send(Server.lists.all(:offered, payroll)).is_empty()
    earlier = pat.send(Server.lists.all(:handled, payroll))
    expect earlier.map(it => it.summary) == [shown.summary] and earlier[0].reason is none
    expect pat.send(Server.menu.desk(payroll)).waiting == 0
    expect pat.send(Server.directory.teams_for(id)).any(it => it.turn is :let_expire)
    expect here.totals(here.payroll).let_expire == 1

    // Saving it then makes no difference, apart from the mail.
    since = checkpoint()
    set_disk_fault(:ok)
    wait(2m)
    expect mail_since(since) == ["fay", "pat"].map(it => "{it}: Urgent request #1: {expiry}")
    expect pat.send(Server.requests.one(id)) == shown
    expect pat.send(Server.lists.all(:handled, payroll)) == earlier
  })
}

test "when an offer is accepted just as it expires, it's one or the other" {
  in_office(here => {
    id = urgent_offer(here)
    due = here.shown(id).offer_due?.at else panic("an offer has a deadline")
    wait(Duration.from_ms(due.ms() - checkpoint().at) - each(0ms, 1ms, 2ms, 5ms, 20ms))
    simulate(only: [], () => {
      people = [here.payroll.agent, here.ann]
      attempts = [Server.moves.accept(id, Seen.of(1)), Server.conversation.reply(id, "Hello")]
      won = tasks.map_index(2, i => people[i].post_call(attempts[i]).status() == 200)
      wait(5s)
      shown = here.ann.send(Server.requests.one(id))
      expect won[1] and shown.summary.revision == 2
      expect shown.summary.holder == if won[0] { "Payroll" } else { "Facilities" }
      expect shown.referrals[0].outcome == if won[0] { :accepted } else { :expired }
      expect (shown.summary.moved_at < due) == won[0]
    })
  })
}

// ## The holder owes the asker an answer

const silence = "an answer from Facilities is overdue"

test "a deadline counts office hours, and stays put when the zone is changed" {
  in_office(here => {
    // A scene starts just after nine, when a day's hours would no longer run out at five.
    move_clock(0s - 10m)
    var ids: List<Text> = [here.ask()]
    for (day, clock, is_urgent) in [(1, "10:00", false), (5, "15:00", true), (6, "12:00", true)] {
      wait_until(day, clock)
      ids.push(here.ask(is_urgent: is_urgent))
    }

    expect ids.filter_map(id => here.due(id)) == [
      "Tue 2 Mar 2027, 17:00 UTC",
      "Wed 3 Mar 2027, 10:00 UTC",
      "Mon 8 Mar 2027, 11:00 UTC",
      "Mon 8 Mar 2027, 13:00 UTC",
    ]

    moments = ids.map(id => here.shown(id).answer_due?.at)
    here.set_zone("America/New_York")
    expect ids.map(id => here.shown(id).answer_due?.at) == moments
    expect here.due(ids[0]) == "Tue 2 Mar 2027, 12:00 America/New_York"

    wait_until(12, "20:00")
    due = here.shown(here.ask()).answer_due else panic("a new request has a deadline")
    expect due.words == "Tue 16 Mar 2027, 15:00 America/New_York"
    expect march(16, "19:00") <= due.at < march(16, "19:00:01")
  })
}

test "a request is overdue from its deadline until its team replies" with test_tabs {
  in_office(here => {
    (fay, _, id) = (here.facilities.agent, here.ask("Other"), here.ask(is_urgent: true))
    wait_until(1, "11:00")
    here.reply(id, here.ann)
    here.offer(id, here.facilities, here.payroll)
    here.reply(id, here.payroll.agent)
    wait_until(1, "12:00")
    here.withdraw(id, here.facilities)
    wait_until(1, "12:59:50")
    tabs = [
      here.ann.open_tab("/"),
      here.ann.open_tab("/requests/{id}"),
      fay.open_tab("/desks/{here.facilities.id}"),
    ]
    wait_until(1, "12:59:59")
    expect not here.shown(id).is_overdue
    expect tabs.all(
      tab => tab.is_visible("Answer due Mon 1 Mar 2027, 13:00 UTC")
        and not tab.is_visible("Overdue")
    )

    wait_until(1, "13:00:05")
    for tab in tabs {
      expect tab.count(css(".badge", text: "Overdue")) == 1
      expect tab.is_visible("Answer was due Mon 1 Mar 2027, 13:00 UTC")
      tab.close()
    }

    expect here.rita.send(Server.requests.one(id)) fails e and e.kind is :not_found
    expect here.totals(here.facilities).overdue == 1 and here.totals(here.payroll).overdue == 0
    wait_until(1, "14:00")
    here.reply(id, fay)
    expect not here.shown(id).is_overdue and here.due(id) is none
    expect here.totals(here.facilities).overdue == 0
    wait_until(1, "15:00")
    here.reply(id, here.ann)
    expect here.due(id) == "Tue 2 Mar 2027, 11:00 UTC"
  })
}

test "being overdue doesn't move a request up a list" {
  in_office(here => {
    (first, second) = (here.ask(), here.ask())
    here.reply(first, here.facilities.agent)
    wait_until(4, "09:00")
    desk = here.facilities.agent.send(Server.lists.page(:held, here.facilities.id, Query {})).rows
    for rows in [desk, here.ann.send(Server.lists.all(:asked, ""))] {
      expect rows.map(it => (copy it.summary.id, it.summary.is_overdue))
        == [(copy first, false), (copy second, true)]
    }
  })
}

test "a team that accepts gets a fresh clock, which the old team can't see" with test_tabs {
  in_office(here => {
    (id, fay, pat) = (here.ask(is_urgent: true), here.facilities.agent, here.payroll.agent)
    here.offer(id, here.facilities, here.payroll)
    wait_until(1, "12:00")
    here.accept(id, here.payroll)
    wait_until(1, "13:00:05")
    expect here.due(id) == "Mon 1 Mar 2027, 16:00 UTC" and not here.shown(id).is_overdue

    wait_until(1, "16:00:01")
    for person in [here.ann, copy pat] {
      expect person.open_tab("/requests/{id}").is_visible("Overdue")
    }

    for address in ["/requests/{id}", "/desks/{here.facilities.id}?show=handled"] {
      screen = fay.open_tab(address).screen()
      expect screen.contains("Broken badge")
        and not screen.contains("Overdue")
        and not screen.contains("16:00")
    }

    (one, list) = (Server.requests.one(id), Server.lists.all(:handled, here.facilities.id))
    unanswered = (fay.send(one), fay.send(list))
    here.reply(id, pat)
    expect (fay.send(one), fay.send(list)) == unanswered
  })
}

// An older build's rows are read with no `owed` and no `due`.
test "nothing that an older build saved is timed until something starts a clock" {
  var held = played([:offer("b")])
  held.steps[0].due = none
  var db = state_with(Request { ..request_with(held), owed: none })
  ann = fake_user("ann")
  shown = requests.one(ann, db, march(15, "10:00"), "1").summary
  expect shown.status is :offered and shown.offer_due is none and shown.answer_due is none
  expect not shown.is_overdue

  var replying = saved_state.fake_tx("ann", march(15, "10:00"))
  conversation.reply(ann, edit db, edit replying, "1", "Any news?")
  expect not requests.one(ann, db, march(17, "10:00") - 1ms, "1").summary.is_overdue
  expect requests.one(ann, db, march(17, "10:00"), "1").summary.is_overdue

  var accepting = saved_state.fake_tx("b", march(18, "10:00"))
  expect requests.one(ann, db, accepting.now, "1").summary.is_overdue
  moves.accept(fake_user("b"), edit db, edit accepting, "1", Seen.of(1))
  expect requests.one(ann, db, accepting.now, "1").summary.holder == "b"
}

test "the holder and the asker are mailed once for each missed deadline" {
  in_office(here => {
    id = here.ask(is_urgent: true)
    told = ["ann", "fay"].map(it => "{it}: Urgent request #1: {silence}")
    expect mail_after(() => wait_until(1, "12:59")).is_empty()
    expect mail_after(() => wait_until(1, "13:01")) == told

    here.reply(id, here.ann)
    kill()
    start([])
    expect mail_after(() => wait_until(2, "09:00")).is_empty()
    here.reply(id, here.facilities.agent)
    expect mail_after(() => wait_until(3, "09:00")).is_empty()
    here.reply(id, here.ann)
    expect mail_after(() => wait_until(3, "13:01")) == told
  })
}

test "a missed deadline is mailed once, even if a change comes before the job" {
  in_office(here => {
    id = here.ask(is_urgent: true)
    act = each("answer", "nudge", "offer", "resolve")
    mailed = mail_after(() => {
      move_clock(5h)
      match act {
        "answer" => here.reply(id, here.facilities.agent)
        "nudge" => here.reply(id, here.ann)
        "offer" => here.offer(id, here.facilities, here.payroll)
        else => here.resolve(id, here.facilities)
      }
    })

    expect mailed.filter(it => it.contains(silence))
      == ["ann", "fay"].map(it => "{it}: Urgent request #1: {silence}")
  })
}

// ## The asker can call the referee

const too_soon = "This request isn't overdue, so you can't call the referee."

fn may_call(person: TestClient, id: Str) -> Bool {
  person.send(Server.requests.one(id)).actions.has(:call_referee)
}

test "only its asker calls the referee, and only while a request is overdue" {
  in_office(here => {
    (id, fay) = (here.ask(is_urgent: true), here.facilities.agent)
    wait_until(1, "12:59:59")
    expect not may_call(here.ann, id)
    expect here.call_referee(id) fails e and e.message == too_soon

    wait_until(1, "13:30")
    calling = Server.moves.call_referee(id, here.seen(id))
    expect may_call(here.ann, id) and not may_call(fay, id)
    expect fay.send(calling) fails e and e.message == "Only the person who asked can do that."
    expect here.rita.send(calling) fails e and e.kind is :not_found

    wait_until(1, "14:00")
    here.reply(id, fay)
    expect here.ann.send(calling) fails e and e.message == too_soon
  })
}

// Facilities offers an urgent request to Payroll at 12:00, and by 13:00 it's overdue.
fn overdue_offer(here: Office) -> Text {
  id = here.ask(is_urgent: true)
  wait_until(1, "12:00")
  here.offer(id, here.facilities, here.payroll, "A secret")
  here.reply(id, here.payroll.agent)
  wait_until(1, "13:00:01")
  id
}

test "a call ends the offer and puts the request before the referees" {
  in_office(here => {
    (id, pat) = (overdue_offer(here), here.payroll.agent)
    expect mail_after(() => here.call_referee(id))
      == ["admin", "fay", "rita"].map(it => "{it}: Urgent request #1: the asker called the referee")
    shown = here.shown(id)
    expect shown.holder == "Facilities" and shown.status is :with_referee and not shown.is_overdue
    expect here.rita.send(Server.lists.all(:disputed, "")).map(it => it.summary.id) == [id]
    expect pat.send(Server.moves.accept(id, Seen.of(1))) fails e
      and e.message == "Nothing was changed, because the asker called the referee first."
    expect here.accept(id, here.payroll) fails e and e.kind is :forbidden

    for person in [here.ann, here.rita] { here.reply(id, person) }
    (anns, ritas) =
      (here.ann.send(Server.requests.one(id)), here.rita.send(Server.requests.one(id)))
    expect ritas.posts == anns.posts and ritas.posts.size == 4
    expect pat.send(Server.requests.one(id)).posts.size == 2
    expect ritas.referrals[0].made.reason == "A secret" and anns.referrals[0].made.reason is none

    expect mail_after(() => wait_until(4, "09:00")).is_empty()
    expect here.rita.send(Server.tally.by_team())
      .all(it => it.circled + it.declined + it.let_expire == 0)

    here.resolve(id, here.facilities)
    expect here.rita.send(Server.lists.all(:settled, "")).size == 1
    here.reopen(id)
    expect here.shown(id).status is :with_referee and here.due(id) is none
  })
}

test "a call is confirmed first, and no screen takes it for a circle" with test_tabs {
  in_office(here => {
    id = overdue_offer(here)
    tab = here.ann.open_tab("/requests/{id}")
    expect tab.has_text(css(".thread form small"), "or the asker calls one")
    tab.click("Call the referee")
    expect tab.has_text(css("dialog"), "Referees and admins will read the whole conversation.")
    tab.click("Keep waiting")
    expect here.shown(id).status is :offered
    tab.click("Call the referee")
    tab.click("Call them")
    expect tab.texts(css(".referral strong")) == [
      "Facilities offered it to Payroll",
      "The referee was called before they answered",
      "ann called the referee, as Facilities hadn't answered in time",
      "That left it for the referee to assign",
    ]
    expect tab.texts(css(".arrow.called")) == ["2"] and tab.count(css(".in-circle")) == 0
    expect not tab.is_visible("Call the referee") and not tab.is_visible("Overdue")

    for (person, address) in [
      (here.ann, "/"),
      (here.ann, "/requests/{id}"),
      (here.rita, "/referee"),
      (here.rita, "/requests/{id}"),
    ] {
      screen = person.open_tab(address).screen()
      expect screen.contains("Referee deciding") and not screen.lower_ascii().contains("circl")
    }
  })
}

test "when the referee is called just as an offer is accepted, exactly one of the two succeeds" {
  in_office(here => {
    id = overdue_offer(here)
    people = [here.ann, here.payroll.agent]
    attempts = [Server.moves.call_referee(id, Seen.of(1)), Server.moves.accept(id, Seen.of(1))]
    simulate(only: [], () => {
      won = tasks.map_index(2, i => people[i].post_call(attempts[i]).status() == 200)
      expect won[0] != won[1]
      shown = here.shown(id)
      expect shown.holder == if won[0] { "Facilities" } else { "Payroll" }
      expect shown.status == if won[0] { :with_referee } else { :working }
    })
  })
}

// ## Referees see who's silent

test "referees see the assigned requests that are overdue, earliest deadline first" with test_tabs {
  in_office(here => {
    (urgent, ordinary) = (here.ask("Urgent one", is_urgent: true), here.ask("Ordinary one"))
    (_, waiting) =
      (here.ask("Never assigned", is_urgent: true), here.ask("Waiting", is_urgent: true))
    for id in [copy urgent, copy ordinary, waiting] { here.dispute(id) }
    wait_until(1, "09:30")
    here.assign(ordinary, here.payroll)
    wait_until(2, "09:00")
    here.assign(urgent, here.payroll)
    wait_until(2, "12:59:59")
    expect overdue_titles(here).is_empty()
    wait_until(2, "13:00:01")
    expect overdue_titles(here) == ["Urgent one"] and here.shown(urgent).holder == "Payroll"
    expect here.shown(urgent).is_overdue and not may_call(here.ann, urgent)
    expect here.call_referee(urgent) fails e
      and e.message == "A referee has already assigned this request."

    here.reply(urgent, here.payroll.agent)
    expect overdue_titles(here).is_empty()
    wait_until(2, "15:00")
    here.reply(urgent, here.ann)
    wait_until(3, "12:00")
    tab = here.rita.open_tab("/referee")
    expect tab.texts(css("section .request-card h3")) == ["Ordinary one", "Urgent one"]
    expect tab.texts(css("section .deadline"))
      == ["09:30", "11:00"].map(it => "Answer was due Wed 3 Mar 2027, {it} UTC")
    expect tab.texts(css("nav .count")) == ["1"] and tab.count(css(".row-link")) == 2
    expect here.rita.send(Server.tally.by_team()).map(it => it.overdue) == [1, 2, 0]
  })
}

fn overdue_titles(here: Office) -> List<Text> {
  here.rita.send(Server.lists.all(:overdue, "")).map(it => it.summary.title)
}

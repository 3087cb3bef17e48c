import tasks
import test_tabs
import server/scenarios { TestClient, checkpoint, day, kill, move_clock, start, stored_rows, wait }
import ./conversation
import ./office { Office, in_office }
import ./requests

with scenarios

const refusal = "You've reached today's limit of 200 requests and replies."

// Has someone send Facilities a request, and reply until they've used `count`. Returns its id.
fn use_up(here: Office, asker: TestClient, count: Int = 200) -> Text {
  id = asker.send(Server.requests.send(here.facilities.id, "Help", "Help", false))
  for _ in 1..count { asker.send(Server.conversation.reply(id, "Hello")) }
  id
}

fn until_midnight() -> Duration { day - Duration.from_ms(checkpoint().at % day.ms()) }

test "an account sends 200 requests and replies in a day, and no more" {
  set_time_limit(120s)
  in_office(here => {
    ids = List.filled_by(150, _ => here.ask())
    replying = Server.conversation.reply(ids[0], "Hello")
    for _ in 0..49 { here.ann.send(replying) }
    blank = here.ann.post("/_calls/conversation/reply", "\{\"id\":\"{ids[0]}\",\"text\":\" \"\}")
    expect blank.contains("Write something")
    saved = tasks.map_index(2, _ => here.ann.post_call(replying).status() == 200)
    expect saved[0] != saved[1] and here.ann.send(Server.requests.one(ids[0])).posts.size == 51

    expect here.ask() fails e and e.message == refusal
    kill()
    start([])
    expect here.ask() fails e and e.message == refusal

    here.cancel(ids[1])
    here.resolve(ids[2], here.facilities)
    here.reopen(ids[2])
    _ = use_up(here, here.rita, 2)

    wait(until_midnight() - 1s)
    expect here.ann.send(replying) fails e and e.message == refusal
    wait(until_midnight())
    here.ann.send(replying)

    // A clock that's set back finds the first day still used up.
    move_clock(0s - 1h)
    expect here.ann.send(replying) fails e and e.message == refusal
  })
}

test "canceling, reopening and refused attempts use none of the allowance" {
  set_time_limit(120s)
  in_office(here => {
    id = use_up(here, here.ann, 199)
    here.resolve(id, here.facilities)
    here.reopen(id)
    here.cancel(id)
    expect here.ann.send(Server.conversation.reply(id, "Hello")) fails e
      and e.message.contains("has been closed")
    expect here.ann.send(Server.requests.send("nowhere", "Help", "Help", false)) fails e
      and e.kind is :not_found
    _ = here.ask()
    expect here.ask() fails e and e.message == refusal
  })
}

test "calling the referee needs no allowance" {
  set_time_limit(120s)
  in_office(here => {
    id = here.ask(is_urgent: true)
    _ = use_up(here, here.ann, 199)
    wait(5h)
    here.call_referee(id)
    expect here.shown(id).status is :with_referee
  })
}

test "every role has the allowance, but not for work on other people's requests" {
  set_time_limit(120s)
  in_office(here => {
    id = here.ask()
    here.pass(id, here.facilities, here.payroll)
    here.offer(id, here.payroll, here.facilities)
    worker = each(here.payroll.agent, here.admin)
    worker.send(Server.conversation.reply(id, "On it"))
    own = use_up(here, worker)
    expect worker.send(Server.conversation.reply(own, "Hello")) fails e and e.message == refusal
    for _ in 0..300 { worker.send(Server.conversation.reply(id, "On it")) }
    here.resolve(id, here.payroll)
  })
}

test "what's over the limit isn't saved or mailed, and stays in its form" with test_tabs {
  set_time_limit(120s)
  in_office(here => {
    id = use_up(here, here.ann)
    wait(10m)
    since = checkpoint()
    tab = here.ann.open_tab("/requests/{id}")
    tab.type("Reply", "One more")
    tab.click("Send reply")
    expect tab.is_visible(refusal) and tab.value("Reply") == "One more"

    tab.visit("/new")
    tab.click("Payroll")
    tab.type("What do you need?", "My payslip")
    tab.type("Details", "It never came.")
    tab.click("Send request")
    expect tab.is_visible(refusal) and tab.is_checked("Payroll")
    expect tab.value("What do you need?") == "My payslip"
    expect tab.value("Details") == "It never came."

    wait(1m)
    expect since.outgoing_calls("MAIL").is_empty()
    expect stored_rows("requests").size == 1 and stored_rows("messages").size == 200
  })
}

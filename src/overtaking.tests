// What a dialog or a confirmation does when the request has moved on since it opened.
import test_tabs { BrowserTab, css }
import server/scenarios { day, move_clock, wait }
import ./custody { Attempt, Model, Team }
import ./moves { carry_out, desk_of, name_of, possible }
import ./office { Office, in_office }
import ./people { id_of }
import ./requests
import ./teams

with scenarios, test_tabs

const offered_to_payroll =
  "Nothing was changed, because Facilities offered this request to Payroll first."

test "a dialog for declining Payroll's offer never declines Computing's" {
  in_office(here => {
    here.admin.send(Server.teams.add_agent(here.computing.id, here.payroll.agent_id))
    id = here.ask()
    here.offer(id, here.facilities, here.payroll)
    tab = here.payroll.agent.open_tab("/requests/{id}")
    tab.click("Decline")
    tab.type("Private reason", "It isn't about pay.")
    here.withdraw(id, here.facilities)
    here.offer(id, here.facilities, here.computing)
    wait(2s)
    for _ in 0..3 {
      tab.click("Decline it")
      expect here.shown(id).offered_to == "Computing" and here.shown(id).revision == 3
      expect tab.texts(css("dialog .form-error"))
        == ["Nothing was changed, because Facilities offered this request to Computing first."]
      expect tab.value("Private reason") == "It isn't about pay."
      expect tab.texts(css("dialog h2")) == ["Decline for Payroll"]
    }

    tab.click("Cancel")
    tab.click("Decline")
    expect tab.texts(css("dialog h2")) == ["Decline for Computing"]
    expect tab.value("Private reason") == ""
    tab.type("Private reason", "It isn't about computers.")
    tab.click("Decline it")
    expect tab.texts(css(".referral strong")).last() == "Computing declined"
  })
}

test "a dialog that a teammate has overtaken says how, keeps its typing, and then goes through" {
  in_office(here => {
    id = here.ask()
    tab = here.facilities.agent.open_tab("/requests/{id}")
    tab.click("Resolve")
    tab.type("What was done?", "It's fixed.")
    here.offer(id, here.facilities, here.payroll)
    wait(each(0s, 2s))
    tab.click("Mark as resolved")
    expect tab.texts(css("dialog .form-error")) == [offered_to_payroll]
    expect here.shown(id).status is :offered and tab.value("What was done?") == "It's fixed."
    tab.click("Mark as resolved")
    expect here.shown(id).status is :resolved
    expect here.ann.send(Server.requests.one(id)).posts.last()?.text == "It's fixed."
  })
}

test "a press that's overtaken on its way is told so once, unless there's more to tell" {
  in_office(here => {
    id = here.ask()
    tab = here.facilities.agent.open_tab("/requests/{id}")
    tab.click("Resolve")
    tab.type("What was done?", "It's fixed.")
    tab.set_network(:late_request(5s))
    tab.click("Mark as resolved")
    here.offer(id, here.facilities, here.payroll)
    wait(20s)
    tab.set_network(:ok)
    expect tab.texts(css("dialog .form-error")) == [offered_to_payroll]
    if each(false, true) {
      here.decline(id, here.payroll)
      tab.click("Mark as resolved")
      expect tab.texts(css("dialog .form-error"))
        == ["Nothing was changed, because Payroll declined this request first."]
    }

    tab.click("Mark as resolved")
    expect here.shown(id).status is :resolved
  })
}

// This is why a dialog doesn't use `calls.deciding_on`.
test "a step that the page gets along with a dialog's refusal is told of too" {
  in_office(here => {
    id = here.ask()
    tab = here.facilities.agent.open_tab("/requests/{id}")
    tab.click("Resolve")
    tab.type("What was done?", "It's fixed.")
    tab.set_network(:late_reply(5s))
    here.offer(id, here.facilities, here.payroll)
    tab.click("Mark as resolved")
    here.decline(id, here.payroll)
    wait(20s)
    expect tab.texts(css("dialog .form-error")) == [offered_to_payroll]
    tab.click("Mark as resolved")
    expect tab.texts(css("dialog .form-error"))
      == ["Nothing was changed, because Payroll declined this request first."]
    tab.click("Mark as resolved")
    expect here.shown(id).status is :resolved
  })
}

test "a dialog for resolving Facilities' request never resolves it for Payroll" {
  in_office(here => {
    here.admin.send(Server.teams.add_agent(here.payroll.id, here.facilities.agent_id))
    id = here.ask()
    tab = here.facilities.agent.open_tab("/requests/{id}")
    tab.click("Resolve")
    tab.type("What was done?", "It's fixed.")
    here.pass(id, here.facilities, here.payroll)
    wait(2s)
    for _ in 0..3 {
      tab.click("Mark as resolved")
      expect here.shown(id).status is :working
      expect tab.texts(css("dialog .form-error"))
        == ["Nothing was changed, because Payroll accepted this request first."]
      expect tab.texts(css("dialog h2")) == ["Resolve for Facilities"]
    }
  })
}

test "a confirmation that has been overtaken says how, and the next one goes through" {
  in_office(here => {
    id = here.ask(is_urgent: true)
    wait(5h)
    (button, answer) = each(("Cancel request", "Cancel it"), ("Call the referee", "Call them"))
    tab = here.ann.open_tab("/requests/{id}")
    tab.click(button)
    here.offer(id, here.facilities, here.payroll)
    wait(each(0s, 2s))
    tab.click(answer)
    expect tab.has_text(css("[role=alert]"), offered_to_payroll)
    expect here.shown(id).status is :offered
    tab.click(button)
    tab.click(answer)
    expect here.shown(id).status is :canceled | :with_referee
  })
}

test "a button that has been overtaken says how too" {
  in_office(here => {
    id = here.ask()
    here.offer(id, here.facilities, here.computing)
    tab = here.facilities.agent.open_tab("/requests/{id}")
    here.withdraw(id, here.facilities)
    here.offer(id, here.facilities, here.payroll)
    wait(2s)
    tab.click("Withdraw offer")
    expect tab.has_text(css("[role=alert]"), offered_to_payroll)
    expect here.shown(id).status is :offered
  })
}

// This leaves the request as it was, but for two more steps on its trail.
fn offer_again(here: Office, id: Str, after: Duration = 0s) {
  here.withdraw(id, here.facilities)
  wait(after)
  here.offer(id, here.facilities, here.payroll)
}

test "a dialog that's overtaken twice in the same way is refused twice, in the same words" {
  in_office(here => {
    (id, pause) = (here.ask(), each(0s, 3s))
    here.offer(id, here.facilities, here.payroll)
    tab = here.payroll.agent.open_tab("/requests/{id}")
    tab.click("Decline")
    tab.type("Private reason", "It isn't about pay.")
    for _ in 0..2 {
      offer_again(here, id)
      wait(pause)
      tab.click("Decline it")
      expect tab.texts(css("dialog .form-error")) == [offered_to_payroll]
      expect here.shown(id).offered_to == "Payroll"
      expect tab.value("Private reason") == "It isn't about pay."
    }

    tab.click("Decline it")
    expect tab.texts(css(".referral strong")).last() == "Payroll declined"
    expect tab.texts(css(".arrow")) == ["1+", "3"]
  })
}

test "Accept is refused once if its offer has been withdrawn and made again" {
  in_office(here => {
    id = here.ask()
    here.offer(id, here.facilities, here.payroll)
    tab = here.payroll.agent.open_tab("/requests/{id}")
    offer_again(here, id, after: 3s)
    wait(3s)
    tab.click("Accept")
    expect tab.has_text(css("[role=alert]"), offered_to_payroll)
    expect here.shown(id).holder == "Facilities"
    tab.click("Accept")
    expect here.shown(id).holder == "Payroll"
  })
}

test "an agent of both teams isn't overtaken by their own offer" {
  in_office(here => {
    here.admin.send(Server.teams.add_agent(here.payroll.id, here.facilities.agent_id))
    id = here.ask()
    tab = here.facilities.agent.open_tab("/requests/{id}")
    tab.click("Offer to another team")
    tab.click("Payroll")
    tab.type("Private reason", "It's about pay.")
    tab.click("Make the offer")
    wait(each(0s, 3s))
    expect tab.texts(css(".actions button")) == ["Accept", "Decline", "Resolve", "Withdraw offer"]
    tab.click("Accept")
    expect here.shown(id).holder == "Payroll" and not tab.screen().contains("Nothing was changed")
  })
}

// ## Every dialog, overtaken in every way

table Dialog | opener: Str             | field: Str {
  decline    | "Decline"               | "Private reason"
  offer      | "Offer to another team" | "Private reason"
  resolve    | "Resolve"               | "What was done?"
  assign     | "Pick a team"           | "Private reason"
  reopen     | "Reopen"                | "What's still wrong?"
}

// The moves that bring a dialog's button, and then the move that it makes.
fn moves_of(dialog: Dialog) -> (List<Attempt>, Attempt) {
  match dialog {
    :decline => ([:offer(:b)], :decline)
    :offer => ([], :offer(:b))
    :resolve => ([], :resolve)
    :assign => ([:offer(:b), :decline, :offer(:b)], :assign(:b))
    :reopen => ([:resolve], :reopen)
  }
}

fn acting_team(model: Model, dialog: Dialog) -> Team? {
  match dialog {
    :decline => model.offered_to
    :offer | :resolve => model.holder
    :assign | :reopen => none
  }
}

// The offer's button changes its words if that would make a circle.
fn submit(tab: BrowserTab) { tab.click(css("dialog button.primary")) }

// Returns a tab that has the dialog open, with any team chosen, and how the request then stands.
// Rita is in every team, so only the dialog stands between her and another team's move.
fn open_dialog(here: Office, id: Str, dialog: Dialog) -> (BrowserTab, Model) {
  for team in Team.all {
    here.admin.send(Server.teams.add_agent(desk_of(here, team).id, id_of(here.admin, "rita")))
  }

  var model = Model {}
  for attempt in moves_of(dialog).0 {
    carry_out(here, id, model, attempt)
    model.apply(attempt)
  }

  tab = (if dialog is :reopen { here.ann } else { here.rita }).open_tab("/requests/{id}")
  tab.click(dialog.opener)
  if dialog is :offer | :assign { tab.click("Payroll") }
  (tab, model)
}

test "each dialog says what to write in its field if that's left empty" {
  in_office(here => {
    (id, dialog) = (here.ask(), Dialog.all[each(0..Dialog.all.size)])
    tab = open_dialog(here, id, dialog).0
    submit(tab)
    expect tab.texts(css("dialog .field-error"))
      == if dialog is :resolve | :reopen {
        ["Write something, in up to 4,000 characters."]
      } else {
        ["Give a reason, in up to 1,000 characters."]
      }
  })
}

test "after any two moves, a dialog says what happened, and only acts for the team that it names" {
  set_time_limit(5m)
  in_office(here => {
    (id, dialog) = (here.ask(), Dialog.all[each(0..Dialog.all.size)])
    (tab, at_opening) = open_dialog(here, id, dialog)
    (named, wanted, opened_at) =
      (acting_team(at_opening, dialog), moves_of(dialog).1, here.seen(id))
    var model = at_opening
    tab.type(dialog.field, "My words")
    for is_pressed in [each(false, true), true] {
      allowed = possible(model)
      if allowed.is_empty() { return }
      attempt = allowed[each(0..allowed.size)]

      // A wait would have the open tab ask for news every two seconds.
      if attempt is :let_expire { move_clock(day * 4) } else { carry_out(here, id, model, attempt) }
      model.apply(attempt)
      if not is_pressed { continue }

      wait(3s)
      revision = here.shown(id).revision
      submit(tab)
      expect here.shown(id).revision == revision and tab.value(dialog.field) == "My words"

      // Those are the words that the loser of a race gets.
      expect here.ann.send(Server.moves.cancel(id, opened_at)) fails e
        and tab.texts(css("dialog .form-error")) == [copy e.message]
      if named is some(team) { expect tab.has_text(css("dialog h2"), name_of(team)) }
    }

    revision = here.shown(id).revision
    submit(tab)
    goes_through = model.allows(wanted) and acting_team(model, dialog) == named
    expect here.shown(id).revision == revision + if goes_through { 1 } else { 0 }
  })
}

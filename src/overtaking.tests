// What a dialog or a confirmation does when the request has moved on since it opened.
import test_tabs { css }
import server/scenarios { wait }
import ./moves
import ./office { in_office }
import ./requests
import ./teams

with scenarios, test_tabs

const offered_to_payroll =
  "Nothing was changed, because Facilities offered this request to Payroll first."

test "a dialog for declining Payroll's offer never declines Computing's" {
  in_office(here => {
    here.admin.send(Server.teams.add_agent(here.computing.id, here.payroll.agent_id))
    id = here.ask()
    here.offer(id, here.facilities, here.payroll)
    tab = here.payroll.agent.open_tab("/requests/{id}")
    tab.click("Decline")
    tab.type("Private reason", "It isn't about pay.")
    here.facilities.agent.send(Server.moves.withdraw(id, here.seen(id)))
    here.offer(id, here.facilities, here.computing)
    wait(2s)
    for _ in 0..3 {
      tab.click("Decline it")
      expect here.shown(id).offered_to == "Computing" and here.shown(id).revision == 3
      expect tab.texts(css("dialog .form-error"))
        == ["Nothing was changed, because Facilities offered this request to Computing first."]
      expect tab.value("Private reason") == "It isn't about pay."
      expect tab.texts(css("dialog h2")) == ["Decline for Payroll"]
    }

    tab.click("Cancel")
    tab.click("Decline")
    expect tab.texts(css("dialog h2")) == ["Decline for Computing"]
    expect tab.value("Private reason") == ""
    tab.type("Private reason", "It isn't about computers.")
    tab.click("Decline it")
    expect tab.texts(css(".referral strong")).last() == "Computing declined"
  })
}

test "a dialog that a teammate has overtaken says how, keeps its typing, and then goes through" {
  in_office(here => {
    id = here.ask()
    tab = here.facilities.agent.open_tab("/requests/{id}")
    tab.click("Resolve")
    tab.type("What was done?", "It's fixed.")
    here.offer(id, here.facilities, here.payroll)
    wait(2s)
    tab.click("Mark as resolved")
    expect tab.texts(css("dialog .form-error")) == [offered_to_payroll]
    expect here.shown(id).status is :offered and tab.value("What was done?") == "It's fixed."
    tab.click("Mark as resolved")
    expect here.shown(id).status is :resolved
    expect here.ann.send(Server.requests.one(id)).posts.last()?.text == "It's fixed."
  })
}

test "a dialog for resolving Facilities' request never resolves it for Payroll" {
  in_office(here => {
    here.admin.send(Server.teams.add_agent(here.payroll.id, here.facilities.agent_id))
    id = here.ask()
    tab = here.facilities.agent.open_tab("/requests/{id}")
    tab.click("Resolve")
    tab.type("What was done?", "It's fixed.")
    here.pass(id, here.facilities, here.payroll)
    wait(2s)
    for _ in 0..3 {
      tab.click("Mark as resolved")
      expect here.shown(id).status is :working
      expect tab.texts(css("dialog .form-error"))
        == ["Nothing was changed, because Payroll accepted this request first."]
      expect tab.texts(css("dialog h2")) == ["Resolve for Facilities"]
    }
  })
}

test "a confirmation that has been overtaken says how, and the next one goes through" {
  in_office(here => {
    id = here.ask(is_urgent: true)
    wait(5h)
    (button, answer) = each(("Cancel request", "Cancel it"), ("Call the referee", "Call them"))
    tab = here.ann.open_tab("/requests/{id}")
    tab.click(button)
    here.offer(id, here.facilities, here.payroll)
    wait(2s)
    tab.click(answer)
    expect tab.is_visible(offered_to_payroll) and here.shown(id).status is :offered
    tab.click(button)
    tab.click(answer)
    expect here.shown(id).status is :canceled | :with_referee
  })
}

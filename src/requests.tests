import calls { Edit }
import test_tabs { BrowserTab, css }
import server/scenarios { anonymous, becomes_true, kill, start, wait }
import ./account { joined }
import ./office { in_office }

with scenarios

test "a request is seen by its asker and its team, and by nobody else" {
  in_office(here => {
    id = here.ask()
    expect here.shown(id).holder == "Facilities" and here.shown(id).number == 1
    expect here.facilities.agent.send(Server.requests.one(id)).posts[0].text
      == "It won't open the door."
    for outsider in [here.payroll.agent, here.rita, here.admin] {
      expect outsider.send(Server.requests.one(id)) fails e and e.kind is :not_found
    }

    expect anonymous().send(Server.requests.one(id)) fails e and e.kind is :signed_out
  })
}

test "a request can't be sent to a team where nobody else could answer it" {
  in_office(here => {
    to_payroll = Server.requests.send(here.payroll.id, "Payslip", "It's missing.", false)
    expect here.payroll.agent.send(to_payroll) fails e
      and e.message == "Payroll has no agent who could take this request."
    expect here.ann.send(Server.requests.send("nowhere", "Payslip", "It's missing.", false)) fails e
      and e.message == "There's no such team."
  })
}

test "a request is saved once, even if it's sent again after the server is killed" {
  in_office(here => {
    same_call = here.ann.with_header("idempotency-key", "k1")
    sending = Server.requests.send(here.payroll.id, "Payslip", "It's missing.", false)
    id = same_call.send(sending)
    kill()
    start([])
    expect same_call.send(sending) == id
    expect here.shown(here.ask()).number == 2
  })
}

// ## Through the page

fn buttons(tab: BrowserTab) -> List<Text> { tab.texts(css(".actions button")) }

fn give_reason(tab: BrowserTab, button: Str) {
  tab.type("Private reason", "It isn't ours.")
  tab.click(button)
  wait(2s)
}

test "two askers of the same name are told apart by their addresses" with test_tabs {
  in_office(here => {
    for name in ["sam", "sam2"] {
      sam = joined(name)
      _ = sam.send(Server.account.rename(Edit.of(name, "Sam")))
      id = sam.send(Server.requests.send(here.payroll.id, "My bank", "It's changed.", false))
      here.payroll.agent.send(Server.conversation.reply(id, "To which?"))
      (pats_tab, sams_tab) =
        (here.payroll.agent.open_tab("/requests/{id}"), sam.open_tab("/requests/{id}"))

      // Pat's browser has rightly been sent both addresses by the end.
      for (tab, text) in [(pats_tab, pats_tab.screen()), (sams_tab, sams_tab.received_text())] {
        expect tab.has_text(css("hgroup"), "Sent by Sam ({name}@example.com)")
        expect not text.replace("{name}@example.com", "").contains("@example.com")
      }
    }
  })
}

test "the asker's address is shown to everyone who may open the request, and only to them"
    with test_tabs {
  in_office(here => {
    id = here.ask()
    here.dispute(id)
    (person, may_open) = each(
      (here.facilities.agent, true),
      (here.payroll.agent, true),
      (here.rita, true),
      (here.computing.agent, false),
    )
    tab = person.open_tab("/requests/{id}")
    expect tab.is_visible("ann@example.com") == may_open
    expect tab.received_text().contains("ann@example.com") == may_open
  })
}

test "a request is declined, offered again, assigned, resolved and reopened" with test_tabs {
  in_office(here => {
    address: Text = "/requests/{here.ask()}"
    (ann, fay) = (here.ann.open_tab(address), here.facilities.agent.open_tab(address))
    expect buttons(ann) == ["Cancel request"]
    expect buttons(fay) == ["Resolve", "Offer to another team"]
    fay.click("Offer to another team")
    fay.click("Payroll")
    give_reason(fay, "Make the offer")
    expect buttons(fay) == ["Resolve", "Withdraw offer"]
    expect ann.is_visible("Facilities holds this request") and ann.is_visible("Offered to Payroll")

    pat = here.payroll.agent.open_tab(address)
    expect buttons(pat) == ["Accept", "Decline"]
    pat.click("Decline")
    give_reason(pat, "Decline it")
    fay.click("Offer to another team")
    expect fay.texts(css(".team-picker .badge")) == ["Already declined it"]
    fay.click("Payroll")
    give_reason(fay, "Send to the referee")
    expect buttons(pat).is_empty() and ann.is_visible("Facilities holds this request")

    rita = here.rita.open_tab(address)
    rita.click("Pick a team")
    rita.click("Payroll")
    give_reason(rita, "Assign for good")
    expect buttons(pat) == ["Resolve"] and ann.is_visible("Payroll holds this request")

    pat.click("Resolve")
    pat.type("What was done?", "It's fixed.")
    pat.click("Mark as resolved")
    wait(2s)
    expect ann.is_visible("Payroll resolved this request")
    ann.click("Reopen")
    ann.type("What's still wrong?", "It broke again.")
    ann.click("Reopen it")
    expect becomes_true(2s, () => buttons(pat) == ["Resolve"])
    expect not ann.received_text().contains("isn't ours")
  })
}

test "whoever loses the race between Withdraw and Accept is told so" with test_tabs {
  in_office(here => {
    id = here.ask()
    here.offer(id, here.facilities, here.payroll)
    fay = here.facilities.agent.open_tab("/requests/{id}")
    pat = here.payroll.agent.open_tab("/requests/{id}")
    is_pat_slow = each(true, false)
    (if is_pat_slow { pat } else { fay }).set_network(:late_request(2s))
    if is_pat_slow { pat.click("Accept") }
    fay.click("Withdraw offer")
    if not is_pat_slow { pat.click("Accept") }

    wait(5s)
    expect pat.is_visible("Nothing was changed, because Facilities withdrew the offer first.")
      == is_pat_slow
    expect fay.is_visible("Nothing was changed, because Payroll accepted this request first.")
      != is_pat_slow
    holder = if is_pat_slow { "Facilities" } else { "Payroll" }
    expect [fay, pat].all(tab => tab.is_visible("{holder} holds this request"))
  })
}

// A dialog hears a click outside it as the same event.
test "a stray Escape doesn't throw away what's been typed in a dialog" with test_tabs {
  in_office(here => {
    tab = here.facilities.agent.open_tab("/requests/{here.ask()}")
    (button, field) =
      each(("Resolve", "What was done?"), ("Offer to another team", "Private reason"))
    tab.click(button)
    tab.press("escape")
    expect tab.count(css("dialog")) == 0

    tab.click(button)
    tab.type(field, "Ten minutes' work")
    tab.press("escape")
    expect tab.count(css("dialog textarea")) == 1
    tab.click("Keep writing")
    expect tab.value(field) == "Ten minutes' work"
    tab.press("escape")
    tab.click("Discard it")
    expect tab.count(css("dialog")) == 0
  })
}

test "an offer is made once, whatever the network does" with test_tabs {
  in_office(here => {
    id = here.ask()
    tab = here.facilities.agent.open_tab("/requests/{id}")
    tab.click("Offer to another team")
    tab.click("Payroll")
    tab.set_network(each(:lost_request(1), :lost_reply(1), :repeat(5s)))
    give_reason(tab, "Make the offer")
    wait(45s)
    expect here.shown(id).revision == 1 and not tab.is_visible("Make the offer")
  })
}

test "the asker cancels a request, after being asked if they're sure" with test_tabs {
  in_office(here => {
    id = here.ask()
    tab = here.ann.open_tab("/requests/{id}")
    tab.click("Cancel request")
    tab.click("Keep it")
    expect here.shown(id).status is :working
    tab.click("Cancel request")
    tab.click("Cancel it")
    expect tab.is_visible("ann canceled this request") and not tab.is_visible("Send reply")
  })
}

test "the referee is shown what each team has had to do with a request" with test_tabs {
  in_office(here => {
    id = here.ask()
    here.pass(id, here.facilities, here.payroll)
    here.offer(id, here.payroll, here.computing)
    here.decline(id, here.computing)
    here.offer(id, here.payroll, here.facilities)
    tab = here.rita.open_tab("/requests/{id}")
    tab.click("Pick a team")
    expect tab.texts(css(".team-picker strong")) == ["Computing", "Facilities", "Payroll"]
    expect tab.texts(css(".team-picker .badge"))
      == ["Already declined it", "Already held it", "Holds it now"]
  })
}

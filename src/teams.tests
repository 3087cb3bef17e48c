import test_tabs { css, role }
import server/scenarios { becomes_true }
import ./account { signed_in }
import ./main { play }
import ./moves
import ./office { in_office }
import ./people { invited, only_invited }
import ./requests

test "the admin of a new help desk is led to set up its teams" with scenarios, test_tabs {
  play(() => {
    tab = signed_in("admin").open_tab("/")
    tab.click("set up the teams")
    expect tab.address() == "/teams" and tab.has_text(css(".empty"), "Add the teams")
  })
}

test "an admin adds a team and renames it, but no two share a name" with scenarios, test_tabs {
  play(() => {
    admin = signed_in("admin")
    _ = admin.send(Server.teams.add(TeamDetails { name: "Payroll", remit: "" }))
    tab = admin.open_tab("/teams")
    tab.click("New team")
    tab.type("Name", " payroll")
    tab.click("Add team")
    expect tab.is_visible("There's already a team with that name.")
    tab.type("Name", "IT")
    tab.click("Add team")
    tab.click("Edit IT")
    tab.type("Name", "Computing")
    tab.click("Save")
    expect tab.texts(css(".team h2")) == ["Payroll", "Computing"]
  })
}

test "a team that's renamed has its new name on old trails, and in searches"
    with scenarios, test_tabs {
  in_office(here => {
    id = here.ask()
    here.pass(id, here.facilities, here.payroll)
    teams_tab = here.admin.open_tab("/teams")
    teams_tab.click("Edit Payroll")
    teams_tab.type("Name", "Salaries")
    teams_tab.click("Save")

    tab = here.ann.open_tab("/requests/{id}")
    expect tab.is_visible("Salaries holds this request") and not tab.screen().contains("Payroll")
    expect tab.texts(css(".referral strong"))
      == ["Facilities offered it to Salaries", "Salaries accepted"]
    expect tab.texts(css(".node .name")) == ["Facilities", "Salaries"]

    earlier = here.facilities.agent.open_tab("/desks/{here.facilities.id}?show=handled")
    earlier.type("Search requests and messages", "payroll")
    expect becomes_true(2s, () => earlier.count(css(".row-link")) == 0)
    earlier.type("Search requests and messages", "salaries")
    expect becomes_true(2s, () => earlier.texts(css(".row-link")) == ["Broken badge"])
  })
}

test "an admin puts people in a team, and takes one out" with scenarios, test_tabs {
  play(() => {
    (admin, _, _) = (signed_in("admin"), invited("ann"), invited("bo"))
    _ = admin.send(Server.teams.add(TeamDetails { name: "Payroll", remit: "" }))
    tab = admin.open_tab("/teams")
    for name in ["ann", "bo"] {
      tab.type("Agents of Payroll", name)
      tab.click("{name} ({name}@example.com)")
    }

    expect admin.send(Server.teams.list())[0].agents.size == 2
    tab.click(css(".chip-remove[aria-label*=ann]"))
    expect tab.has_text(css("dialog"), "Take ann out of Payroll?")
    tab.click("Keep them")
    expect tab.texts(css(".chip")) == ["ann ×", "bo ×"]
    expect admin.send(Server.teams.list())[0].agents.size == 2
    tab.click(css(".chip-remove[aria-label*=ann]"))
    tab.click("Take them out")
    expect admin.send(Server.teams.list())[0].agents.map(it => it.name) == ["bo"]
  })
}

test "a Backspace too many takes nobody out of a team" with scenarios, test_tabs {
  in_office(here => {
    tab = here.admin.open_tab("/teams")
    tab.type("Agents of Facilities", "abcd")
    for _ in 0..each(5, 8) { tab.press("backspace") }
    expect here.admin.send(Server.teams.list())[0].agents.map(it => it.name) == ["fay"]
    expect tab.has_text(css("dialog"), "Take fay out of Facilities?")

    // Nor does typing on, without having looked up.
    tab.press(each("escape", "enter", "space"))
    expect tab.count(css("dialog")) == 0
    tab.reload()
    expect tab.texts(css(".chip")) == ["fay ×", "pat ×", "cal ×"]
  })
}

test "someone who is disabled leaves their teams, and can't be put in one" with scenarios {
  play(() => {
    (admin, (_, ann_id)) = (signed_in("admin"), invited("ann"))
    payroll = admin.send(Server.teams.add(TeamDetails { name: "Payroll", remit: "" }))
    admin.send(Server.teams.add_agent(payroll, ann_id))
    admin.send(Server.people.set_disabled(ann_id, true))
    expect admin.send(Server.teams.list())[0].agents.is_empty()
    expect admin.send(Server.teams.add_agent(payroll, ann_id)) fails e
      and e.message == "That person's account is disabled."
    expect admin.send(Server.teams.add_agent(payroll, "nobody")) fails e and e.kind is :not_found
  })
}

test "a team that loses its last agent keeps its requests, and the admin is warned"
    with scenarios, test_tabs {
  in_office(here => {
    (kept, passed) = (here.ask(), here.ask())
    here.pass(passed, here.facilities, here.payroll)
    here.admin.send(Server.people.set_disabled(here.facilities.agent_id, true))
    expect here.shown(kept).holder == "Facilities"
    expect here.admin.open_tab("/teams").texts(css(".team .alert"))
      == ["Add an agent. Nobody here can work on 1 open request."]

    // Offering one back still reaches the referee, who can't leave it with the empty team.
    here.offer(passed, here.payroll, here.facilities)
    expect here.shown(passed).status is :with_referee
    expect here.assign(passed, here.facilities) fails e
      and e.message == "Facilities has no agent who could take this request."
  })
}

test "a team whose only agent hasn't accepted their invitation is given no request"
    with scenarios, test_tabs {
  in_office(here => {
    (id, lee) = (here.ask(), only_invited("lee"))
    legal = here.admin.send(Server.teams.add(TeamDetails { name: "Legal", remit: "" }))
    here.admin.send(Server.teams.add_agent(legal, lee.id))
    refusal = "Legal has no agent who could take this request."
    expect here.ann.send(Server.requests.send(legal, "Contract", "Is it valid?", false)) fails e
      and e.message == refusal
    expect here.facilities.agent.send(Server.moves.offer(id, here.seen(id), legal, "Yours")) fails e
      and e.message == refusal
    here.dispute(id)
    assigning = Server.moves.assign(id, here.seen(id), legal, "Yours")
    expect here.rita.send(assigning) fails e and e.message == refusal

    (teams_tab, new_tab) = (here.admin.open_tab("/teams"), here.ann.open_tab("/new"))
    referee_tab = here.rita.open_tab("/requests/{id}")
    referee_tab.click("Pick a team")
    expect teams_tab.texts(css(".team .chip")) == ["fay ×", "pat ×", "cal ×", "lee invited ×"]
    for tab in [new_tab, referee_tab] {
      expect tab.is_disabled(role(:radio, "Legal")) and tab.is_visible("No agent available")
    }

    _ = lee.accept()
    expect becomes_true(3s, () => teams_tab.texts(css(".team .chip")).last() == "lee ×")
    for tab in [new_tab, referee_tab] {
      expect becomes_true(3s, () => tab.is_enabled(role(:radio, "Legal")))
    }

    here.rita.send(assigning)
    expect here.shown(id).holder == "Legal"
  })
}

test "a team that's left with only an invited agent keeps what it has, and the admin is warned"
    with scenarios, test_tabs {
  in_office(here => {
    (kept, passed) = (here.ask(), here.ask())
    offered = here.ann.send(Server.requests.send(here.payroll.id, "Desk", "It wobbles.", false))
    here.pass(passed, here.facilities, here.payroll)
    here.offer(offered, here.payroll, here.facilities)
    lee = only_invited("lee")
    here.admin.send(Server.teams.add_agent(here.facilities.id, lee.id))
    tab = here.admin.open_tab("/teams")
    tab.click(css(".chip-remove[aria-label*=fay]"))
    tab.click("Take them out")
    expect here.shown(kept).holder == "Facilities"
      and here.shown(offered).offered_to == "Facilities"
    expect tab.texts(css(".team .alert"))
      == ["Add an agent. Nobody here can work on 1 open request."]

    here.offer(passed, here.payroll, here.facilities)
    expect here.shown(passed).status is :with_referee
    lee.accept().send(Server.moves.accept(offered, here.seen(offered)))
    expect here.shown(offered).holder == "Facilities"
    expect here.admin.send(Server.teams.list()).all(team => team.stranded == 0)
  })
}

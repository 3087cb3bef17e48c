import test_tabs { css }
import server/scenarios
import ./account { signed_in }
import ./main { play }

test "an admin adds a team and renames it, but no two share a name" with scenarios, test_tabs {
  play(() => {
    admin = signed_in("admin")
    _ = admin.send(Server.teams.add(TeamDetails { name: "Payroll", remit: "" }))
    tab = admin.open_tab("/teams")
    tab.click("New team")
    tab.type("Name", " payroll")
    tab.click("Add team")
    expect tab.is_visible("There's already a team with that name.")
    tab.type("Name", "IT")
    tab.click("Add team")
    tab.click("Edit IT")
    tab.type("Name", "Computing")
    tab.click("Save")
    expect tab.texts(css(".team h2")) == ["Payroll", "Computing"]
  })
}

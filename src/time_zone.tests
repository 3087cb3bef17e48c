import test_tabs
import server/scenarios { kill, start }
import ./office { in_office }

with scenarios

test "only an admin sets the time zone, and only to one that exists" {
  in_office(here => {
    expect here.set_zone(each("Mars/Olympus", "")) fails e
      and e.message == "There's no such time zone."
    to_paris = Server.time_zone.set(Edit<Text?>.of("UTC", "Europe/Paris"))
    expect here.rita.send(to_paris) fails e and e.kind is :forbidden
    expect here.admin.send(Server.time_zone.current()) == "UTC"

    here.set_zone("America/New_York")
    kill()
    start([])
    expect here.admin.send(Server.time_zone.current()) == "America/New_York"
  })
}

test "an admin picks the time zone on the Teams screen" with test_tabs {
  in_office(here => {
    tab = here.admin.open_tab("/teams")
    expect tab.value("Time zone") == "UTC"
    tab.type("Time zone", "Mars/Olympus")
    tab.click("Save time zone")
    expect tab.is_visible("There's no such time zone.")

    (typed, wanted) = each(("new york", "America/New_York"), ("Asia/Tokyo", "Asia/Tokyo"))
    tab.type("Time zone", typed)
    if typed != wanted { tab.click(wanted) }
    tab.click("Save time zone")
    expect tab.is_visible("The time zone was saved.")
    expect here.admin.send(Server.time_zone.current()) == wanted
  })
}

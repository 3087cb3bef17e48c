import test_tabs { css }
import server/scenarios
import ./office { in_office }

test "a referee sees each team's totals, and an agent can't" with scenarios, test_tabs {
  in_office(here => {
    (circle, declined, done, _) = (here.ask(), here.ask(), here.ask(), here.ask())
    here.go_in_circle(circle)
    here.assign(circle, here.payroll)
    here.offer(declined, here.facilities, here.payroll)
    here.decline(declined, here.payroll)
    here.pass(done, here.facilities, here.computing)
    here.resolve(done, here.computing)

    // A request that's been reopened doesn't count as resolved.
    here.resolve(declined, here.facilities)
    here.reopen(declined)

    tab = here.rita.open_tab("/referee")
    tab.click("By team")
    expect tab.texts(css("thead th")) == [
      "Team", "Holding", "Overdue now", "Resolved", "Accepted", "Declined", "Let expire",
      "Passed on", "Sent in a circle", "Told to finish",
    ]
    expect tab.texts(css("tbody tr > *")).chunks(10).map(row => row.join(" ")) == [
      "Computing 0 0 1 2 0 0 0 1 0",
      "Facilities 2 0 0 0 0 0 2 0 0",
      "Payroll 1 0 0 1 1 0 1 0 1",
    ]
    expect here.payroll.agent.send(Server.tally.by_team()) fails e and e.kind is :forbidden
  })
}

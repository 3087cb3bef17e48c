// The requests that have reached the referees.
import extra/data_table
import widgets/tabs
import ../../src/lists
import ../../src/tally
import ./request_cards { RequestCards }
import ./request_table { RequestTable }
import ./shell { Shell }

type History = settled | teams

view RefereeScreen(edit show: History = :settled) at "/referee" in Shell {
  live disputes = await Server.lists.all(:disputed, "")
  live overdue = await Server.lists.all(:overdue, "")

  <title>"Referee"</title>
  <header>
    <hgroup>
      <h1>"Waiting for a referee"</h1>
      <p>
        "Each was offered to a team that had already had its turn, or its asker called you when no answer came in time. Pick who must finish it."
      </p>
    </hgroup>
  </header>
  <RequestCards requests={@disputes} empty="Nothing is waiting for a referee."/>
  if not @overdue.is_empty() {
    <section aria-label="Assigned and overdue">
      <hgroup>
        <h2>"Assigned and overdue"</h2>
        <p>"These stay with their teams, who owe the asker an answer."</p>
      </hgroup>
      <RequestCards requests={@overdue}/>
    </section>
  }
  <div class="stack tabbed">
    <tabs.Tabs
      id="history"
      aria-label="History"
      items={History.all}
      selected={@show}
      on.select={@show = value}
    >
      view label(choice) {
        if choice is :settled { "Settled" } else { "By team" }
      }
    </tabs.Tabs>
    <tabs.Panel id="history">
      match @show {
        :settled => <RequestTable
          shelf={:settled}
          label="Settled requests"
          empty="Nothing has been settled yet."
        />
        :teams => <TallyTable/>
      }
    </tabs.Panel>
  </div>
}

view TallyTable() {
  live tallies = Server.tally.by_team()
  live columns = [
    data_table.column("team", "Team"),
    data_table.column("holding", "Holding"),
    data_table.column("overdue", "Overdue now"),
    data_table.column("resolved", "Resolved"),
    data_table.column("accepted", "Accepted"),
    data_table.column("declined", "Declined"),
    data_table.column("let_expire", "Let expire"),
    data_table.column("passed_on", "Passed on"),
    data_table.column("circled", "Sent in a circle"),
    data_table.column("assigned", "Told to finish"),
  ]
  live table = data_table.table(@tallies, row => row.team, @columns, default_sort: "team")

  <div class="totals"><data_table.Table table={@table} label="Totals by team"/></div>
  if @table.page_count > 1 { <data_table.Footer table={@table}/> }
}

// The requests that this person has sent, and who holds each one.
import icons { Icon }
import ../../src/directory
import ../../src/lists
import ../../src/menu
import ./request_cards { RequestCards }
import ./request_table { RequestTable }
import ./shell { Shell }

view HomeScreen() at "/" in Shell {
  live open = await Server.lists.all(:asked, "")
  live me = await Server.menu.mine()
  live all_teams = await Server.directory.teams()

  <title>"My requests"</title>
  <header>
    <hgroup><h1>"My requests"</h1><p>"One team holds each request until it's done."</p></hgroup>
    <a class="button primary" href="/new"><Icon name={icons.plus}/>"New request"</a>
  </header>
  if @me.is_admin and @all_teams.is_empty() {
    <p class="alert primary">
      <span>
        "Nobody can send a request until you " <a href="/teams">"set up the teams"</a> "."
      </span>
    </p>
  }
  <RequestCards
    requests={@open}
    empty="You aren't waiting for anything. If you need a hand, send a request."
  />
  <section>
    <h2>"Closed"</h2>
    <RequestTable
      shelf={:closed}
      label="Closed requests"
      empty="Resolved and canceled requests will be kept here."
    />
  </section>
}

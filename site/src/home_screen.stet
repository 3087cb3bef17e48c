// The requests that this person has sent, and who holds each one.
import icons { Icon }
import ../../src/lists
import ./request_cards { RequestCards }
import ./request_table { RequestTable }
import ./shell { Shell }

view HomeScreen() at "/" in Shell {
  live open = await Server.lists.all(:asked, "")

  <title>"My requests"</title>
  <header>
    <hgroup><h1>"My requests"</h1><p>"One team holds each request until it's done."</p></hgroup>
    <a class="button primary" href="/new"><Icon name={icons.plus}/>"New request"</a>
  </header>
  <RequestCards
    requests={@open}
    empty="You aren't waiting for anything. If you need a hand, send a request."
  />
  <section>
    <h2>"Closed"</h2>
    <RequestTable
      shelf={:closed}
      label="Closed requests"
      empty="Resolved and canceled requests will be kept here."
    />
  </section>
}

// The requests that have gone in a circle.
import ../../src/lists
import ./request_cards { RequestCards }
import ./request_table { RequestTable }
import ./shell { Shell }

view RefereeScreen() at "/referee" in Shell {
  live disputes = await Server.lists.all(:disputed, "")

  <title>"Referee"</title>
  <header>
    <hgroup>
      <h1>"Going in circles"</h1>
      <p>"Each was offered to a team that had already held or declined it. Pick who must finish it."</p>
    </hgroup>
  </header>
  <RequestCards requests={@disputes} empty="Nothing is waiting for a referee."/>
  <section>
    <h2>"Settled"</h2>
    <RequestTable shelf={:settled} label="Settled requests" empty="No circle has been settled yet."/>
  </section>
}

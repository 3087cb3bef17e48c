// The page. Each screen is a view with an address. To add one, write it in a file of its own and
// import that file here.
import calls { CallError }
import site
import widgets/dialog
import ../../src/moves
import ../../src/teams
import ./layout { Entrance, Lobby }
import ./account_screen
import ./desk_screen
import ./home_screen
import ./new_request_screen
import ./people_screen
import ./referee_screen
import ./request_screen
import ./reset_screens
import ./sign_in { SignInForm }
import ./teams_screen

// These moves are only ever made for a team that's named, which the server then holds them to.
claim before Server.moves.offer(for_team: team) { team is not none }
claim before Server.moves.decline(for_team: team) { team is not none }
claim before Server.moves.resolve(for_team: team) { team is not none }

// Nobody is taken out of a team until the admin has said yes.
claim before Server.teams.remove_agent(_, _) { dialog.confirm returned true }

// The page's settings, which an ordinary app leaves as they are.
const config = site.Config {}

// This takes a screen's place if there's no such address, or if a query that the screen awaits is
// refused.
view ErrorPage(error: CallError) at else in Lobby {
  // If a session has just ended, the layout is already offering a sign-in.
  if error.kind is :signed_out and not Server.session_ended {
    // Here this takes the Shell's place, so there's no Lobby around it.
    <Entrance><SignInForm/></Entrance>
  } else {
    <div class="card stack sign-in">
      <h1>{error.message}</h1>
      <a href="/">"Go to your requests"</a>
    </div>
  }
}

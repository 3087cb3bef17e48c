// The form for sending a request.
import router
import ../../src/directory
import ../../src/requests
import ./layout { Field, LongField }
import ./shell { Shell }
import ./team_picker { TeamPicker }

view NewRequestScreen() at "/new" in Shell {
  live choices = await Server.directory.teams()

  <title>"New request"</title>
  <header>
    <hgroup>
      <h1>"New request"</h1>
      <p>"Your best guess is enough. If it's another team's job, they'll hand it over for you."</p>
    </hgroup>
  </header>
  if @choices.any(choice => choice.is_available) {
    <form
      class="new-request"
      on.submit={
        // allow(unchecked-edit): This only adds a request, and no field starts from a saved value.
        id = await Server.requests.send(form)
        router.push("/requests/{id}")
      }
    >
      <TeamPicker legend="Which team seems right?" choices={@choices}/>
      <Field label="What do you need?" name="title" required autocomplete="off"/>
      <LongField label="Details" name="text" placeholder="What happened, where, and since when?"/>
      <label><input type="checkbox" name="is_urgent"/>"This is stopping me from working"</label>
      <footer><button class="primary">"Send request"</button></footer>
    </form>
  } else {
    <p class="empty">
      "No team can take your request yet. An admin has to set one up, with an agent other than you."
    </p>
  }
}

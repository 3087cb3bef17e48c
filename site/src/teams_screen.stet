// Where an admin sets up the teams. For anyone else the query is refused.
import editing { Draft }
import icons { Icon }
import widgets/dialog { Dialog }
import ../../src/teams { ManagedTeam }
import ./layout { DialogButtons, Field }
import ./shell { Shell }

view TeamsScreen() at "/teams" in Shell {
  live all_teams = await Server.teams.list()
  var is_adding = false

  <title>"Teams"</title>
  <header>
    <hgroup><h1>"Teams"</h1><p>"A team takes requests once it has an agent."</p></hgroup>
    <button class="primary" on.click={@is_adding = true}>
      <Icon name={icons.plus}/>"New team"
    </button>
  </header>
  if @all_teams.is_empty() {
    <p class="empty">
      "Add the teams that people turn to, such as Facilities, Payroll and Computing."
    </p>
  }
  <div class="cards">
    for team in @all_teams { <TeamCard team={team}/> }
  </div>
  if @is_adding { <NewTeamDialog on.close={@is_adding = false}/> }
}

view TeamCard(team: ManagedTeam) {
  var is_editing = false

  <article class="card stack team">
    <div class="row">
      <h2>{team.details.name}</h2>
      <button
        class="ghost small end"
        aria-label="Edit {team.details.name}"
        on.click={@is_editing = true}
      >
        "Edit"
      </button>
    </div>
    <p class="muted">{team.details.remit}</p>
    if @is_editing {
      <TeamEditor team={team} key={team.id} on.close={@is_editing = false}/>
    }
  </article>
}

view NewTeamDialog(on.close) {
  <Dialog aria-label="Add a team" on.close={on.close()}>
    <form
      on.submit={
        _ = await Server.teams.add(form)
        on.close()
      }
    >
      <h2>"Add a team"</h2>
      <Field label="Name" name="name" required autofocus/>
      <Field label="What it handles" name="remit" placeholder="Desks, doors, heating and parking"/>
      <DialogButtons label="Add team" on.cancel={on.close()}/>
    </form>
  </Dialog>
}

view TeamEditor(team: ManagedTeam, on.close) {
  var draft = Draft.of(team.details)

  <Dialog aria-label="Edit the team" on.close={on.close()}>
    <form
      edits={edit @draft}
      key={team.id}
      on.submit={
        await Server.teams.update(team.id, form)
        on.close()
      }
    >
      <h2>"Edit the team"</h2>
      <Field label="Name" value={edit @draft.name} required autofocus/>
      <Field label="What it handles" value={edit @draft.remit}/>
      <DialogButtons label="Save" on.cancel={on.close()}/>
    </form>
  </Dialog>
}

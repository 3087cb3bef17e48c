// Where an admin sets up the teams. For anyone else the query is refused.
import editing { Draft }
import icons { Icon }
import text_search
import widgets/combobox { MultiSelect, Option }
import widgets/dialog
import ../../src/people { Person }
import ../../src/teams { ManagedTeam }
import ../../src/time_zone
import ./layout { DialogButtons, Field, FormDialog }
import ./shell { Shell }
import ./zone_form { ZoneForm }

view TeamsScreen() at "/teams" in Shell {
  live all_teams = await Server.teams.list()
  live everyone = await Server.people.list()
  live zone = await Server.time_zone.current()
  live zones = await Server.time_zone.choices()
  var is_adding = false

  <title>"Teams"</title>
  <header>
    <hgroup>
      <h1>"Teams"</h1><p>"A team takes requests once it has an agent who can sign in."</p>
    </hgroup>
    <button class="primary" on.click={@is_adding = true}>
      <Icon name={icons.plus}/>"New team"
    </button>
  </header>
  if @all_teams.is_empty() {
    <p class="empty">
      "Add the teams that people turn to, such as Facilities, Payroll and Computing."
    </p>
  }
  <div class="cards">
    for team in @all_teams { <TeamCard team={team} everyone={@everyone}/> }
  </div>
  <section>
    <hgroup>
      <h2>"Office hours"</h2>
      <p>
        "Deadlines count 09:00 to 17:00, Monday to Friday, holidays included. Changing the zone moves no deadline that's already set."
      </p>
    </hgroup>
    <ZoneForm zone={@zone} choices={@zones}/>
  </section>
  if @is_adding { <NewTeamDialog on.close={@is_adding = false}/> }
}

view TeamCard(team: ManagedTeam, everyone: [Person]) {
  var is_editing = false

  <article class="card stack team">
    <div class="row">
      <h2>{team.details.name}</h2>
      <button
        class="ghost small end"
        aria-label="Edit {team.details.name}"
        on.click={@is_editing = true}
      >
        "Edit"
      </button>
    </div>
    <p class="muted">{team.details.remit}</p>
    <AgentPicker team={team} everyone={everyone}/>
    if team.stranded > 0 {
      <p class="alert warning">
        "Add an agent. Nobody here can work on {team.stranded.with_noun("open request", "open requests")}."
      </p>
    }
    if @is_editing {
      <TeamEditor team={team} key={team.id} on.close={@is_editing = false}/>
    }
  </article>
}

view AgentPicker(team: ManagedTeam, everyone: [Person]) {
  var search = ""
  live chosen = team.agents.map(agent => Option { value: agent.id, label: agent.name })

  // Anyone can choose any name, so the options show addresses too.
  live options = everyone
    .filter(person => not person.is_disabled)
    .map(person => Option { value: person.id, label: "{person.name} ({person.email})" })
    .filter(option => text_search.contains(option.label, @search))

  // This sends only the difference, so it can't undo what another admin has just done.
  action save(shown: List<Option>, wanted: List<Option>) {
    queue if running

    for added in missing(wanted, shown) { await Server.teams.add_agent(team.id, added.value) }
    for removed in missing(shown, wanted) { await take_out(team, removed) }
  }

  <MultiSelect
    aria-label="Agents of {team.details.name}"
    placeholder="Add an agent"
    chosen={@chosen}
    options={@options[..min(@options.size, 50)]}
    on.search={@search = value}
    on.change={save(@chosen, value)}
  >
    view chip(option) {
      {option.label}
      if team.agents.any(agent => agent.id == option.value and agent.is_invited) {
        " " <span class="badge warning">"invited"</span>
      }
    }
  </MultiSelect>
}

fn missing(options: [Option], others: [Option]) -> List<Option> {
  options.filter(option => not others.any(other => other.value == option.value))
}

fn take_out(team: ManagedTeam, agent: Option) {
  if await dialog.confirm(
    "Take {agent.label} out of {team.details.name}?",
    detail: "They'll no longer be able to work on its requests.",
    accept: "Take them out",
    decline: "Keep them",
    is_destructive: true,
  ) {
    await Server.teams.remove_agent(team.id, agent.value)
  }
}

view NewTeamDialog(on.close) {
  <FormDialog label="Add a team" on.close={on.close()}>
    <form
      on.submit={
        _ = await Server.teams.add(form)
        on.close()
      }
    >
      <h2>"Add a team"</h2>
      <Field label="Name" name="name" required autofocus/>
      <Field label="What it handles" name="remit" placeholder="Desks, doors, heating and parking"/>
      <DialogButtons label="Add team" on.cancel={on.close()}/>
    </form>
  </FormDialog>
}

view TeamEditor(team: ManagedTeam, on.close) {
  var draft = Draft.of(team.details)

  <FormDialog label="Edit the team" on.close={on.close()}>
    <form
      edits={edit @draft}
      key={team.id}
      on.submit={
        await Server.teams.update(team.id, form)
        on.close()
      }
    >
      <h2>"Edit the team"</h2>
      <Field label="Name" value={edit @draft.name} required autofocus/>
      <Field label="What it handles" value={edit @draft.remit}/>
      <DialogButtons label="Save" on.cancel={on.close()}/>
    </form>
  </FormDialog>
}

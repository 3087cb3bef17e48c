// The moves that need a few words, or a choice of team.
import calls { CallError, Seen }
import ../../src/directory { Choice, Turn }
import ../../src/moves
import ../../src/requests { Action, Details }
import ./layout { DialogButtons, FormDialog, LongField }
import ./team_picker { TeamPicker }

// The team that a dialog names and acts for.
data Actor { id: Text, name: Text }

// A dialog goes by the request as it was when it opened, until it has said what happened since. A
// change from before then is often what brought the button, and shouldn't stop anyone.
helper deciding(details: Details) {
  var revision = details.summary.revision
  var last_told = ""

  // allow(unchecked-edit): No refresh changes this until the person has been told what it brought.
  pub live seen = Seen.of(@revision)

  // A refusal can come before the page has the step that it tells of.
  task catch_up {
    run while @last_told == details.too_late

    (@revision, @last_told) = (details.summary.revision, "")
  }

  // Returns the refusal, to be shown.
  pub fn told(refusal: CallError) -> CallError {
    @last_told = refusal.message
    refusal
  }
}

pub view ActionDialog(choice: Action, details: Details, on.close) {
  live id = details.summary.id
  live decision = deciding(details)

  // A var keeps its first value, so these don't follow the request to another team.
  var holder = Actor { id: details.holder_id, name: details.summary.holder }
  var offered_to = offered_team(details)

  match choice {
    :offer => <OfferDialog id={@id} actor={@holder} decision={@decision} on.close={on.close()}/>
    :assign => <AssignDialog id={@id} decision={@decision} on.close={on.close()}/>
    :decline => if @offered_to is some(actor) {
      <DeclineDialog id={@id} actor={actor} decision={@decision} on.close={on.close()}/>
    }
    :resolve => <ResolveDialog id={@id} actor={@holder} decision={@decision} on.close={on.close()}/>
    :reopen => <ReopenDialog id={@id} decision={@decision} on.close={on.close()}/>
    :accept | :withdraw | :call_referee | :cancel => {}
  }
}

fn offered_team(details: Details) -> Actor? {
  Actor { id: try details.offered_to_id, name: try details.summary.offered_to }
}

view OfferDialog(id: Str, actor: Actor, decision: deciding, on.close) {
  var picked_id = ""
  live choices = Server.directory.teams_for(id)
  live others = (@choices else []).filter(team => team.id != actor.id).map(as_offer)
  live repeated =
    @others.first_where(team => team.id == @picked_id and team.turn is not :untried | :holds)

  <FormDialog label="Offer this request" on.close={on.close()}>
    <form
      on.submit={
        await Server.moves.offer(id, decision.seen, form, for_team: actor.id) catch e {
          fail decision.told(e)
        }
        on.close()
      }
    >
      <hgroup>
        <h2>"Offer on behalf of {actor.name}"</h2>
        <p>"It stays with {actor.name} until they accept."</p>
      </hgroup>
      <TeamPicker legend="Whose job is it?" choices={@others} on.pick={@picked_id = value}>
        view note(team) { <TurnBadge turn={team.turn}/> }
      </TeamPicker>
      if @repeated is some(team) {
        <p class="alert warning" role="status">
          "That would be going in a circle. A referee will decide in place of {team.name}, and may pick your team."
        </p>
      }
      <ReasonField/>
      <DialogButtons
        label={if @repeated is none { "Make the offer" } else { "Send to the referee" }}
        on.cancel={on.close()}
      />
    </form>
  </FormDialog>
}

// An offer that would make a circle goes to the referee, so its team needs no agent.
fn as_offer(team: Choice) -> Choice {
  Choice { ..team, is_available: team.is_available or team.turn is not :untried }
}

view AssignDialog(id: Str, decision: deciding, on.close) {
  live choices = Server.directory.teams_for(id)

  <FormDialog label="Settle this request" on.close={on.close()}>
    <form
      on.submit={
        await Server.moves.assign(id, decision.seen, form) catch e { fail decision.told(e) }
        on.close()
      }
    >
      <hgroup>
        <h2>"Settle this request"</h2>
        <p>"This is final. The team can't decline it or pass it on, and you can't change it."</p>
      </hgroup>
      <TeamPicker legend="Who must finish it?" choices={@choices else []}>
        view note(team) { <TurnBadge turn={team.turn}/> }
      </TeamPicker>
      <ReasonField/>
      <DialogButtons label="Assign for good" on.cancel={on.close()}/>
    </form>
  </FormDialog>
}

view DeclineDialog(id: Str, actor: Actor, decision: deciding, on.close) {
  <FormDialog label="Decline this offer" on.close={on.close()}>
    <form
      on.submit={
        await Server.moves.decline(id, decision.seen, form, for_team: actor.id) catch e {
          fail decision.told(e)
        }
        on.close()
      }
    >
      <hgroup>
        <h2>"Decline for {actor.name}"</h2>
        <p>"If it's offered to your team again, it goes to a referee."</p>
      </hgroup>
      <ReasonField/>
      <DialogButtons label="Decline it" on.cancel={on.close()}/>
    </form>
  </FormDialog>
}

view ResolveDialog(id: Str, actor: Actor, decision: deciding, on.close) {
  <FormDialog label="Resolve this request" on.close={on.close()}>
    <form
      on.submit={
        await Server.moves.resolve(id, decision.seen, form, for_team: actor.id) catch e {
          fail decision.told(e)
        }
        on.close()
      }
    >
      <hgroup>
        <h2>"Resolve for {actor.name}"</h2><p>"The asker will read what you write."</p>
      </hgroup>
      <LongField label="What was done?" name="text" autofocus/>
      <DialogButtons label="Mark as resolved" on.cancel={on.close()}/>
    </form>
  </FormDialog>
}

view ReopenDialog(id: Str, decision: deciding, on.close) {
  <FormDialog label="Reopen this request" on.close={on.close()}>
    <form
      on.submit={
        await Server.moves.reopen(id, decision.seen, form) catch e { fail decision.told(e) }
        on.close()
      }
    >
      <hgroup>
        <h2>"Reopen this request"</h2><p>"It goes back to the team that resolved it."</p>
      </hgroup>
      <LongField label="What's still wrong?" name="text" autofocus/>
      <DialogButtons label="Reopen it" on.cancel={on.close()}/>
    </form>
  </FormDialog>
}

view ReasonField() {
  <div>
    <LongField label="Private reason" name="reason"/>
    <small class="muted">
      "Only the two teams can read this, and the referees and admins if it ever reaches a referee. The asker can't."
    </small>
  </div>
}

view TurnBadge(turn: Turn) {
  match turn {
    :holds => <span class="badge primary">"Holds it now"</span>
    :held => <span class="badge warning">"Already held it"</span>
    :declined => <span class="badge warning">"Already declined it"</span>
    :let_expire => <span class="badge warning">"Already let it expire"</span>
    :untried => {}
  }
}

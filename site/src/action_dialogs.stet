// The moves that need a few words, or a choice of team.
import calls { Seen }
import ../../src/directory { Choice, Turn }
import ../../src/moves
import ../../src/requests { Action, Details }
import ./layout { DialogButtons, FormDialog, LongField }
import ./team_picker { TeamPicker }

// The decision starts when a dialog opens. A change from before then is often what brought the
// button, and shouldn't stop someone who has just filled in the form.
pub view ActionDialog(choice: Action, details: Details, on.close) {
  live id = details.summary.id
  live decision = calls.deciding_on(details.summary.revision)

  match choice {
    :offer => <OfferDialog details={details} seen={@decision.seen} on.close={on.close()}/>
    :assign => <AssignDialog details={details} seen={@decision.seen} on.close={on.close()}/>
    :decline => <DeclineDialog id={@id} seen={@decision.seen} on.close={on.close()}/>
    :resolve => <ResolveDialog id={@id} seen={@decision.seen} on.close={on.close()}/>
    :reopen => <ReopenDialog id={@id} seen={@decision.seen} on.close={on.close()}/>
    :accept | :withdraw | :call_referee | :cancel => {}
  }
}

view OfferDialog(details: Details, seen: Seen<Int>, on.close) {
  var picked_id = ""
  live choices = Server.directory.teams_for(details.summary.id)
  live others = (@choices else []).filter(team => team.turn is not :holds).map(as_offer)
  live repeated = @others.first_where(team => team.id == @picked_id and team.turn is not :untried)

  <FormDialog label="Offer this request" on.close={on.close()}>
    <form
      on.submit={
        await Server.moves.offer(details.summary.id, seen, form)
        on.close()
      }
    >
      <hgroup>
        <h2>"Offer this request"</h2>
        <p>"It stays with {details.summary.holder} until they accept."</p>
      </hgroup>
      <TeamPicker legend="Whose job is it?" choices={@others} on.pick={@picked_id = value}>
        view note(team) { <TurnBadge turn={team.turn}/> }
      </TeamPicker>
      if @repeated is some(team) {
        <p class="alert warning" role="status">
          "That would be going in a circle. A referee will decide in place of {team.name}, and may pick your team."
        </p>
      }
      <ReasonField/>
      <DialogButtons
        label={if @repeated is none { "Make the offer" } else { "Send to the referee" }}
        on.cancel={on.close()}
      />
    </form>
  </FormDialog>
}

// An offer that would make a circle goes to the referee, so its team needs no agent.
fn as_offer(team: Choice) -> Choice {
  Choice { ..team, is_available: team.is_available or team.turn is not :untried }
}

view AssignDialog(details: Details, seen: Seen<Int>, on.close) {
  live choices = Server.directory.teams_for(details.summary.id)

  <FormDialog label="Settle this request" on.close={on.close()}>
    <form
      on.submit={
        await Server.moves.assign(details.summary.id, seen, form)
        on.close()
      }
    >
      <hgroup>
        <h2>"Settle this request"</h2>
        <p>"This is final. The team can't decline it or pass it on, and you can't change it."</p>
      </hgroup>
      <TeamPicker legend="Who must finish it?" choices={@choices else []}>
        view note(team) { <TurnBadge turn={team.turn}/> }
      </TeamPicker>
      <ReasonField/>
      <DialogButtons label="Assign for good" on.cancel={on.close()}/>
    </form>
  </FormDialog>
}

view DeclineDialog(id: Str, seen: Seen<Int>, on.close) {
  <FormDialog label="Decline this offer" on.close={on.close()}>
    <form
      on.submit={
        await Server.moves.decline(id, seen, form)
        on.close()
      }
    >
      <hgroup>
        <h2>"Decline this offer"</h2>
        <p>"If it's offered to your team again, it goes to a referee."</p>
      </hgroup>
      <ReasonField/>
      <DialogButtons label="Decline it" on.cancel={on.close()}/>
    </form>
  </FormDialog>
}

view ResolveDialog(id: Str, seen: Seen<Int>, on.close) {
  <FormDialog label="Resolve this request" on.close={on.close()}>
    <form
      on.submit={
        await Server.moves.resolve(id, seen, form)
        on.close()
      }
    >
      <hgroup><h2>"Resolve this request"</h2><p>"The asker will read what you write."</p></hgroup>
      <LongField label="What was done?" name="text" autofocus/>
      <DialogButtons label="Mark as resolved" on.cancel={on.close()}/>
    </form>
  </FormDialog>
}

view ReopenDialog(id: Str, seen: Seen<Int>, on.close) {
  <FormDialog label="Reopen this request" on.close={on.close()}>
    <form
      on.submit={
        await Server.moves.reopen(id, seen, form)
        on.close()
      }
    >
      <hgroup>
        <h2>"Reopen this request"</h2><p>"It goes back to the team that resolved it."</p>
      </hgroup>
      <LongField label="What's still wrong?" name="text" autofocus/>
      <DialogButtons label="Reopen it" on.cancel={on.close()}/>
    </form>
  </FormDialog>
}

view ReasonField() {
  <div>
    <LongField label="Private reason" name="reason"/>
    <small class="muted">
      "Only the two teams can read this, and the referees and admins if it ever reaches a referee. The asker can't."
    </small>
  </div>
}

view TurnBadge(turn: Turn) {
  match turn {
    :holds => <span class="badge primary">"Holds it now"</span>
    :held => <span class="badge warning">"Already held it"</span>
    :declined => <span class="badge warning">"Already declined it"</span>
    :let_expire => <span class="badge warning">"Already let it expire"</span>
    :untried => {}
  }
}

// The moves that need a few words, or a choice of team.
import calls { CallError, Seen }
import ../../src/directory { Choice, Turn }
import ../../src/moves
import ../../src/requests { Details }
import ../../src/state { MessageText, ReasonText }
import ./layout { DialogButtons, FormDialog, LongField }
import ./overtaking { deciding_in_dialog }
import ./team_picker { TeamPicker }

pub table DialogMove | label: Str {
  offer              | "Offer this request"
  assign             | "Settle this request"
  decline            | "Decline this offer"
  resolve            | "Resolve this request"
  reopen             | "Reopen this request"
}

pub view ActionDialog(move: DialogMove, details: Details, on.close) {
  live id = details.summary.id
  live decision = deciding_in_dialog(details)

  // A dialog names and acts for the team whose move it was when it opened. A var keeps its first
  // value, so this doesn't follow the request to another team.
  var at_opening = details

  // If the move is refused, the dialog stays open and its form says why.
  fn submit(send: fn() fails CallError) {
    await send() catch e { fail @decision.told(e) }
    on.close()
  }

  fn offer(seen: Seen<Int>, team_id: Text, reason: ReasonText) {
    holder_id = @at_opening.holder_id
    await submit(() => await Server.moves.offer(@id, seen, team_id, reason, for_team: holder_id))
  }

  fn assign(seen: Seen<Int>, team_id: Text, reason: ReasonText) {
    await submit(() => await Server.moves.assign(@id, seen, team_id, reason))
  }

  fn decline(seen: Seen<Int>, reason: ReasonText) {
    team_id = @at_opening.offered_to_id else panic("only an offer can be declined")
    await submit(() => await Server.moves.decline(@id, seen, reason, for_team: team_id))
  }

  fn resolve(seen: Seen<Int>, text: MessageText) {
    holder_id = @at_opening.holder_id
    await submit(() => await Server.moves.resolve(@id, seen, text, for_team: holder_id))
  }

  fn reopen(seen: Seen<Int>, text: MessageText) {
    await submit(() => await Server.moves.reopen(@id, seen, text))
  }

  // Each move has its own form. One that could make any of several calls would only say "This is
  // required" of an empty field, and not the words that come with its type.
  <FormDialog label={move.label} on.close={on.close()}>
    match move {
      :offer => <form on.submit={await offer(@decision.seen, form)}>
        <OfferFields details={@at_opening} on.cancel={on.close()}/>
      </form>
      :assign => <form on.submit={await assign(@decision.seen, form)}>
        <AssignFields id={@id} on.cancel={on.close()}/>
      </form>
      :decline => if @at_opening.summary.offered_to is some(team) {
        <form on.submit={await decline(@decision.seen, form)}>
          <DeclineFields team={team} on.cancel={on.close()}/>
        </form>
      }
      :resolve => <form on.submit={await resolve(@decision.seen, form)}>
        <ResolveFields team={@at_opening.summary.holder} on.cancel={on.close()}/>
      </form>
      :reopen => <form on.submit={await reopen(@decision.seen, form)}>
        <ReopenFields on.cancel={on.close()}/>
      </form>
    }
  </FormDialog>
}

view OfferFields(details: Details, on.cancel) {
  var picked_id = ""
  live choices = Server.directory.teams_for(details.summary.id)
  live others = (@choices else []).filter(team => team.id != details.holder_id).map(as_offer)
  live repeated =
    @others.first_where(team => team.id == @picked_id and team.turn is not :untried | :holds)

  <hgroup>
    <h2>"Offer on behalf of {details.summary.holder}"</h2>
    <p>"It stays with {details.summary.holder} until they accept."</p>
  </hgroup>
  <TeamPicker legend="Whose job is it?" choices={@others} on.pick={@picked_id = value}>
    view note(team) { <TurnBadge turn={team.turn}/> }
  </TeamPicker>
  if @repeated is some(team) {
    <p class="alert warning" role="status">
      "That would be going in a circle. A referee will decide in place of {team.name}, and may pick your team."
    </p>
  }
  <ReasonField/>
  <DialogButtons
    label={if @repeated is none { "Make the offer" } else { "Send to the referee" }}
    on.cancel={on.cancel()}
  />
}

// An offer that would make a circle goes to the referee, so its team needs no agent.
fn as_offer(team: Choice) -> Choice {
  Choice { ..team, is_available: team.is_available or team.turn is not :untried }
}

view AssignFields(id: Str, on.cancel) {
  live choices = Server.directory.teams_for(id)

  <hgroup>
    <h2>"Settle this request"</h2>
    <p>"This is final. The team can't decline it or pass it on, and you can't change it."</p>
  </hgroup>
  <TeamPicker legend="Who must finish it?" choices={@choices else []}>
    view note(team) { <TurnBadge turn={team.turn}/> }
  </TeamPicker>
  <ReasonField/>
  <DialogButtons label="Assign for good" on.cancel={on.cancel()}/>
}

view DeclineFields(team: Str, on.cancel) {
  <hgroup>
    <h2>"Decline for {team}"</h2>
    <p>"If it's offered to your team again, it goes to a referee."</p>
  </hgroup>
  <ReasonField/>
  <DialogButtons label="Decline it" on.cancel={on.cancel()}/>
}

view ResolveFields(team: Str, on.cancel) {
  <hgroup><h2>"Resolve for {team}"</h2><p>"The asker will read what you write."</p></hgroup>
  <LongField label="What was done?" name="text" autofocus/>
  <DialogButtons label="Mark as resolved" on.cancel={on.cancel()}/>
}

view ReopenFields(on.cancel) {
  <hgroup>
    <h2>"Reopen this request"</h2><p>"It goes back to the team that resolved it."</p>
  </hgroup>
  <LongField label="What's still wrong?" name="text" autofocus/>
  <DialogButtons label="Reopen it" on.cancel={on.cancel()}/>
}

view ReasonField() {
  <div>
    <LongField label="Private reason" name="reason"/>
    <small class="muted">
      "Only the two teams can read this, and the referees and admins if it ever reaches a referee. The asker can't."
    </small>
  </div>
}

view TurnBadge(turn: Turn) {
  match turn {
    :holds => <span class="badge primary">"Holds it now"</span>
    :held => <span class="badge warning">"Already held it"</span>
    :declined => <span class="badge warning">"Already declined it"</span>
    :let_expire => <span class="badge warning">"Already let it expire"</span>
    :untried => {}
  }
}

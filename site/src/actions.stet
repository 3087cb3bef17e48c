// The buttons that move a request. The server says which ones this person gets.
import calls
import icons { Icon }
import widgets/dialog
import ../../src/moves
import ../../src/requests { Action, Details }
import ./action_dialogs { ActionDialog, DialogMove }
import ./overtaking { with_latest_step }

pub view Actions(details: Details) {
  live id = details.summary.id
  live decision = calls.deciding_on(details.summary.revision)
  var opened: DialogMove? = none

  fn begin(wanted: Action) {
    match wanted {
      :accept => await Server.moves.accept(@id, @decision.seen)
      :withdraw => await Server.moves.withdraw(@id, @decision.seen)
      :call_referee => if await confirm_call() {
        await Server.moves.call_referee(@id, @decision.seen)
      }
      :cancel => if await confirm_cancel() { await Server.moves.cancel(@id, @decision.seen) }
      :offer => @opened = :offer
      :decline => @opened = :decline
      :assign => @opened = :assign
      :resolve => @opened = :resolve
      :reopen => @opened = :reopen
    }
  }

  fn press(wanted: Action) {
    await begin(wanted) catch e { fail await with_latest_step(@id, e) }
  }

  <div class="row actions">
    for choice in details.actions key choice {
      <button class.primary={choice is :accept | :assign | :resolve} on.click={await press(choice)}>
        <ActionLabel choice={choice}/>
      </button>
    }
  </div>
  if @opened is some(move) {
    <ActionDialog move={move} details={details} on.close={@opened = none}/>
  }
}

fn confirm_call() -> Bool {
  await dialog.confirm(
    "Call the referee?",
    detail: "Referees and admins will read the whole conversation. Any offer ends, and a referee picks the team that must finish it.",
    accept: "Call them",
    decline: "Keep waiting",
  )
}

fn confirm_cancel() -> Bool {
  await dialog.confirm(
    "Cancel this request?",
    detail: "Nobody will work on it, and it can't be reopened.",
    accept: "Cancel it",
    decline: "Keep it",
    is_destructive: true,
  )
}

view ActionLabel(choice: Action) {
  match choice {
    :accept => { <Icon name={icons.check}/> "Accept" }
    :decline => { <Icon name={icons.x}/> "Decline" }
    :assign => { <Icon name={icons.gavel}/> "Pick a team" }
    :resolve => { <Icon name={icons.check}/> "Resolve" }
    :offer => { <Icon name={icons.forward}/> "Offer to another team" }
    :withdraw => { <Icon name={icons.undo_2}/> "Withdraw offer" }
    :reopen => { <Icon name={icons.rotate_ccw}/> "Reopen" }
    :call_referee => { <Icon name={icons.gavel}/> "Call the referee" }
    :cancel => "Cancel request"
  }
}

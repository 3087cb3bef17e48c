// What the screens share.
import icons { Icon }
import widgets/dialog
import widgets/toasts
import ./sign_in { SignInAgain }

// Goes around every screen.
pub view Layout(children: view()) {
  <title>"Help desk"</title>
  if Server.session_ended { <SignInAgain/> }

  // An invisible screen keeps its typing and its scroll position.
  <div class.signed-out={Server.session_ended}>children()</div>
  <dialog.ConfirmDialog/>
  <toasts.ToastList/>

  // The last title wins, and the screen's may be private.
  if Server.session_ended { <title>"Sign in again"</title> }
}

// Goes around the screens that need no account.
pub view Lobby(children: view()) in Layout { <Entrance>children()</Entrance> }

pub view Entrance(children: view()) {
  <main class="flow narrow lobby">
    <hgroup>
      <Icon name={icons.life_buoy}/>
      <p class="name">"No More Passing It Around"</p>
      <p>"Ask any team. Your request stays with them until another takes it on."</p>
    </hgroup>
    children()
  </main>
}

// An input and its label. If what's typed is refused, Stet puts the reason after the label, inside
// the div.
pub view Field(label: Str, ...input) {<div><label>{label} <input .../></label></div>}

// The same for a longer text that has to be filled in.
pub view LongField(label: Str, ...textarea) {
  <div><label>{label} <textarea required ...></textarea></label></div>
}

// Escape or a click outside may be a slip, so this asks before it throws away any typing.
pub view FormDialog(label: Str, on.close, children: view()) {
  var has_typing = false

  <dialog.Dialog
    aria-label={label}
    on.input={@has_typing = true}
    on.close={if not @has_typing or await confirm_discard() { await on.close() }}
  >
    children()
  </dialog.Dialog>
}

fn confirm_discard() -> Bool {
  await dialog.confirm(
    "Discard what you've entered?",
    accept: "Discard it",
    decline: "Keep writing",
    is_destructive: true,
  )
}

// The end of a form that's in a dialog.
pub view DialogButtons(label: Str, on.cancel) {
  <footer>
    <button type="button" on.click={on.cancel()}>"Cancel"</button>
    <button class="primary">{label}</button>
  </footer>
}

// What the page does when someone else has moved a request first. The press changes nothing, the
// person is told the latest step, and their next press may go through.
//
// A button and a dialog find that out in different ways, and neither way suits the other.
// - A button lasts as long as its screen, so it mustn't be stopped by the person's own step, or by
//   the one that brought it. `calls.deciding_on` knows which those are.
// - A dialog makes one move, so every step since it opened is someone else's. `calls.deciding_on`
//   would miss one that comes with the answer to a refused press, which it takes for the person's
//   own.
import calls { CallError, Seen }
import ../../src/requests { Details }

// ## Buttons and confirmations

// `calls.deciding_on` stops a press without asking the server, and only says that something has
// changed. This puts the latest step in such a refusal, and returns any other as it is.
pub fn with_latest_step(id: Str, refusal: CallError) -> CallError {
  is_from_server = refusal.status is not none
  if is_from_server or refusal.code != "changed_elsewhere" { return refusal }
  latest = await Server.requests.one(id)  // A handler keeps the details that it began with.
  CallError { ..refusal, message: latest.too_late }
}

// ## Dialogs

// A dialog sends the revision that it opened at, so it's the server that refuses it. It only goes
// on to a later revision once it has shown the refusal that tells of that one.
pub helper deciding_in_dialog(details: Details) {
  var revision = details.summary.revision
  var last_told = ""

  // allow(unchecked-edit): No refresh changes this until the person has been told what it brought.
  pub live seen = Seen.of(@revision)

  // A refusal has no revision, and the page may be behind it or ahead of it. So this waits until
  // the page has a step that the server would tell of in just the same words.
  task catch_up {
    run while @last_told == details.too_late

    (@revision, @last_told) = (details.summary.revision, "")
  }

  // Returns the refusal, to be shown.
  pub fn told(refusal: CallError) -> CallError {
    @last_told = refusal.message
    refusal
  }
}

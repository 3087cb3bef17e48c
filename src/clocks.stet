// Saves and mails what comes of a deadline passing. A job does that when the time comes, but it can
// be late, as after a restart. So every change to a request catches up first.
import server/backend { Tx }
import server/jobs
import ./notices
import ./state { database, State }

// This goes on until the server stops.
pub fn watch() {
  jobs.when_due(database, db => db.requests.times(it => it.alarm), catch_up)
}

pub fn catch_up(edit db: State, edit tx: Tx, id: Str) {
  // No clock ever changes who holds a request, or closes it.
  claim every other: Text {
    db.requests.row(other)?.custody.holder == (old db).requests.row(other)?.custody.holder
      and db.requests.row(other)?.custody.is_open()
        == (old db).requests.row(other)?.custody.is_open()
  }

  saved = db.requests.get(id) else panic("requests are never removed")
  if not saved.custody.has_run_out(tx.now) { return }
  current = saved.as_of(tx.now)
  db.requests.put(id, current)
  notices.tell_of_move(db, edit tx, id, current)
}

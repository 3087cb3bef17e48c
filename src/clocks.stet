// Starts and stops the holder's clock, and saves and mails what comes of any deadline. A job does
// that when the time comes, but it can be late, as after a restart. So every change to a request
// catches up first.
import server/backend { Tx }
import server/jobs
import ./custody { Move, Stage }
import ./notices
import ./office_hours
import ./state { database, Owed, Request, State, Voice }

// The holder's clock once `move` has left the request at `stage`. A fresh one would run until
// `due`.
pub fn after_move(owed: Owed?, move: Move, stage: Stage, due: Moment) -> Owed? {
  if stage is :with_referee | :resolved | :canceled { return none }
  if move is :accept | :assign(_) | :reopen { Owed { due } } else { owed }
}

// The holder's clock once someone has replied in this voice.
pub fn after_reply(request: Request, voice: Voice, zone: Str, now: Moment) -> Owed? {
  if voice == :team(request.custody.holder) { return none }
  if voice is :asker and request.owed is none and request.custody.stage is not :with_referee {
    return Owed { due: office_hours.deadline(zone, now, request.is_urgent) }
  }

  request.owed
}

// This goes on until the server stops.
pub fn watch() {
  jobs.when_due(database, db => db.requests.times(it => it.alarm), catch_up)
}

pub fn catch_up(edit db: State, edit tx: Tx, id: Str) {
  // No clock ever changes who holds a request, or closes it.
  claim every other: Text {
    db.requests.row(other)?.custody.holder == (old db).requests.row(other)?.custody.holder
      and db.requests.row(other)?.custody.is_open()
        == (old db).requests.row(other)?.custody.is_open()
  }

  saved = db.requests.get(id) else panic("requests are never removed")
  alarm = saved.alarm() else return
  if tx.now < alarm { return }
  current = saved.as_of(tx.now)
  db.requests.put(id, current)
  if saved.custody.has_run_out(tx.now) { notices.tell_of_step(db, edit tx, id, current) }
  if current.owed != saved.owed { notices.tell_of_silence(db, edit tx, id, current) }
}

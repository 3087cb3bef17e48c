// Limits what one account can send, so that it can't fill the server.
import calls
import time
import server/backend { Tx }
import ./state { State }

const per_day = 200

// Uses one of the caller's allowance. It's saved with the rest of the change, or not at all.
pub fn spend(edit db: State, tx: Tx) {
  claim fails == (((old db).usage.row((tx.user_id, time.date(tx.now))) else 0) >= 200)

  today = (copy tx.user_id, time.date(tx.now))
  used = db.usage.get(today) else 0
  if used >= per_day {
    fail calls.invalid("You've reached today's limit of {per_day} requests and replies.")
  }

  db.usage.put(today, used + 1)
}

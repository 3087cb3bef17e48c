// A State with no server around it, for rows that no mutation would save, or too many to send.
import server/private_rows { Private }
import server/saved_state
import ./custody { Custody, friday_at_five }
import ./roles { Role }
import ./state { Agent, Message, MessageKind, Owed, Reason, Request, State, Team, Voice }

// The teams are "a", "b" and "c", and each has an agent of the same name. The request's id is "1".
pub fn state_with(request: Request?) -> State {
  var db = State {}
  for id in ["a", "b", "c"] {
    db.teams.insert(id, Team { name: id, remit: "" })
    db.agents.insert((id, id), Agent { since: Moment.epoch() })
  }

  if request is some(saved) { db.requests.insert("1", saved) }
  db
}

// Ann asked it, and its holder's clock is running wherever one may.
pub fn request_with(held: Custody) -> Request {
  Request {
    number: 1,
    asker_id: "ann",
    title: "Help",
    is_urgent: false,
    sent_at: Moment.epoch(),
    custody: held,
    owed: if held.stage is :working | :offered(_) { Owed { due: friday_at_five } } else { none },
  }
}

pub fn message_by(author_id: Str, kind: MessageKind, voice: Voice) -> Message {
  Message { kind, author_id, voice, text: "Hello", time: Moment.epoch() }
}

// In these two, `id` is the request's.
pub fn save_message(edit db: State, message_id: Str, message: Message, id: Str = "1") {
  db.messages.insert((id, message_id), Private(id, message))
}

pub fn save_reason(edit db: State, position: Int, id: Str = "1", owner: Str = "1") {
  db.reasons.insert((id, position), Private(owner, Reason { text: "Not ours" }))
}

// Returns the first of the store's rules that's broken if `user_id` makes this edit.
pub fn broken_rule(
  before: State,
  user_id: Str,
  role: Role,
  make_edit: fn(edit State),
  now: Moment = Moment.epoch(),
) -> Text? {
  var after = copy before, tx = saved_state.fake_tx(user_id, now, role.rank())
  make_edit(edit after)
  saved_state.run_rules(before, after, edit tx)
  tx.broken_rule.map(rule => "{rule.text()}")
}

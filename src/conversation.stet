// What the asker and the teams say to each other. The asker reads all of it.
import calls
import server/backend { Tx, User }
import server/private_rows { Private }
import ./access
import ./account
import ./allowance
import ./clocks
import ./notices
import ./state { Message, MessageKind, MessageText, Request, State, Voice }
import ./visibility { sees_message, sees_request }

const messages_per_page = 100

// `on_behalf_of` is a team's name or "Referee", and is none for the asker.
pub data Post {
  key id: Text,
  kind: MessageKind,
  author: Text,
  on_behalf_of: Text?,
  text: Text,
  time: Moment,
}

export mutation reply(user: User, edit db: State, edit tx: Tx, id: Text, text: MessageText) {
  request = access.request(db, user, id).as_of(tx.now)
  if not request.custody.is_open() {
    fail calls.invalid("This request has been closed, so your reply wasn't sent.")
  }

  voice = access.voice(db, user, request)
    else fail calls.forbidden("This request is in another team's hands, so you can only read it.")
  if voice is :asker { allowance.spend(edit db, tx) }
  clocks.catch_up(edit db, edit tx, id)
  owed = clocks.after_reply(request, voice, db.zone, tx.now)
  if owed != request.owed { db.requests.put(id, Request { ..request, owed }) }
  add(edit db, edit tx, id, :reply, voice, text)
  notices.tell_of_reply(db, edit tx, id, request)
}

// One page of the conversation, oldest first. It's the last page, unless `before` is a post's id.
pub fn posts(db: State, user: User, id: Str, before: Text?) -> List<Post> {
  newest_first = messages(db, user, id, messages_per_page, before)
  newest_first.reversed().map(((message_id, message)) => Post {
    id: message_id,
    kind: message.kind,
    author: account.name_of(db, message.author_id),
    on_behalf_of: match message.voice {
      :asker => none
      :team(team_id) => db.team_name(team_id)
      :referee => "Referee"
    },
    text: message.text,
    time: message.time,
  })
}

// Returns the latest `count` messages that the user may read, with their ids, newest first. If
// `before` is a message's id, it starts from the one before that.
pub fn messages(
  db: State,
  user: User,
  id: Str,
  count: Int,
  before: Text? = none,
) -> List<(Text, Message)> {
  proved require count <= messages_per_page
  claim succeeds == (db.requests.row(id) is some(saved) and sees_request(db, user, saved))

  // Nothing limits how long a conversation gets, so no query gets all of one.
  claim if succeeds { result.size <= messages_per_page }

  // Nobody gets what was written after their part in the request last ended.
  claim if succeeds and db.requests.row(id) is some(saved) {
    every found in result { sees_message(db, user, saved, found.1) }
  }

  // None of them is from another request.
  claim if succeeds {
    every found in result {
      db.messages.row((id, found.0)) is some(row) and row.read(private_rows.read_as(id)) == found.1
    }
  }

  reader = private_rows.read_as(id)
  rows = latest_rows(access.message_rows(db, user, id, reader), id, count, before)
  rows.filter_map(((key, stored)) => some((copy key.1, copy (try stored.read(reader)))))
}

// This is a function of its own since the proofs about `messages` need its claims.
fn latest_rows(
  take walk: access.MessageRows,
  id: Str,
  count: Int,
  before: Text?,
) -> List<((Text, Text), Private<Message>)> {
  require not walk.has_started
  proved require walk.plan.is_exact
  claim result.size <= max(count, 0)
  claim every (key, stored) in result {
    identical((old walk).plan.rows.get(key), some(stored))
      and if key.0 == id and before is some(message_id) { key.1 < message_id }
  }

  var earlier = walk
  if before is some(message_id) { earlier = earlier.before((id, message_id)) }
  earlier.reversed().limit(count).to_list()
}

pub fn add(
  edit db: State,
  edit tx: Tx,
  id: Str,
  kind: MessageKind,
  voice: Voice,
  text: MessageText,
) {
  revision = db.requests.read(id, request => request.custody.steps.size)
    else panic("a request is saved before its messages")
  message = Message { kind, author_id: tx.user_id, voice, text, time: tx.now, revision }
  db.messages.insert((id, tx.new_id()), Private(id, message))
}

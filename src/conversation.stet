// What the asker and the teams say to each other. The asker reads all of it.
import calls
import server/backend { Tx, User }
import server/private_rows { Private }
import ./access
import ./account
import ./allowance
import ./clocks
import ./notices
import ./state { Message, MessageKind, MessageText, Request, State, Voice }

// `on_behalf_of` is a team's name or "Referee", and is none for the asker.
pub data Post {
  key id: Text,
  kind: MessageKind,
  author: Text,
  on_behalf_of: Text?,
  text: Text,
  time: Moment,
}

export mutation reply(user: User, edit db: State, edit tx: Tx, id: Text, text: MessageText) {
  request = access.request(db, user, id).as_of(tx.now)
  if not request.custody.is_open() {
    fail calls.invalid("This request has been closed, so your reply wasn't sent.")
  }

  voice = access.voice(db, user, request)
    else fail calls.forbidden("This request is in another team's hands, so you can only read it.")
  if voice is :asker { allowance.spend(edit db, tx) }
  clocks.catch_up(edit db, edit tx, id)
  owed = clocks.after_reply(request, voice, db.zone, tx.now)
  if owed != request.owed { db.requests.put(id, Request { ..request, owed }) }
  add(edit db, edit tx, id, :reply, voice, text)
  notices.tell_of_reply(db, edit tx, id, request)
}

// One page of the conversation, oldest first. It's the last page, unless `before` is a post's id.
pub fn posts(db: State, user: User, id: Str, before: Text?) -> List<Post> {
  newest_first = access.messages(db, user, id, access.messages_per_page, before)
  newest_first.reversed().map(((message_id, message)) => Post {
    id: message_id,
    kind: message.kind,
    author: account.name_of(db, message.author_id),
    on_behalf_of: match message.voice {
      :asker => none
      :team(team_id) => db.team_name(team_id)
      :referee => "Referee"
    },
    text: message.text,
    time: message.time,
  })
}

pub fn add(
  edit db: State,
  edit tx: Tx,
  id: Str,
  kind: MessageKind,
  voice: Voice,
  text: MessageText,
) {
  revision = db.requests.read(id, request => request.custody.steps.size)
    else panic("a request is saved before its messages")
  message = Message { kind, author_id: tx.user_id, voice, text, time: tx.now, revision }
  db.messages.insert((id, tx.new_id()), Private(id, message))
}

// What the asker and the teams say to each other. The asker reads all of it.
import calls
import server/backend { Tx, User }
import server/private_rows { Private }
import ./access
import ./account
import ./notices
import ./state { Message, MessageKind, MessageText, State, Voice }

// `on_behalf_of` is a team's name or "Referee", and is none for the asker.
pub data Post { kind: MessageKind, author: Text, on_behalf_of: Text?, text: Text, time: Moment }

export mutation reply(user: User, edit db: State, edit tx: Tx, id: Text, text: MessageText) {
  request = access.request(db, user, id)
  if not request.custody.is_open() {
    fail calls.invalid("This request has been closed, so your reply wasn't sent.")
  }

  voice = access.voice(db, user, request)
    else fail calls.forbidden("This request is in another team's hands, so you can only read it.")
  add(edit db, edit tx, id, :reply, voice, text)
  notices.tell_of_reply(db, edit tx, id, request)
}

pub fn posts(db: State, user: User, id: Str) -> List<Post> {
  access.messages(db, user, id).map(message => Post {
    kind: message.kind,
    author: account.name_of(db, message.author_id),
    on_behalf_of: match message.voice {
      :asker => none
      :team(team_id) => db.team_name(team_id)
      :referee => "Referee"
    },
    text: message.text,
    time: message.time,
  })
}

pub fn add(
  edit db: State,
  edit tx: Tx,
  id: Str,
  kind: MessageKind,
  voice: Voice,
  text: MessageText,
) {
  message = Message { kind, author_id: tx.user_id, voice, text, time: tx.now }
  db.messages.insert((id, tx.new_id()), Private(id, message))
}

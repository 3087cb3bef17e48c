// What the server saves. Rows are held in memory, and each change is synced to a log on disk before
// the reply is sent. store_rules.stet says how they may change.
part store_rules

import time
import unicode
import server/members
import server/private_rows { Private }
import server/saved_state { Checks, Tx }
import server/store
import ./custody { Custody, Move }
import ./roles { Role }
import ./rules { Author }
import ./shelves { Shelves }

// A form shows the message that follows each `where`.
pub type UserName = Text
  where not it.is_blank() and it.char_count() <= 100, "Enter a name of up to 100 characters."

pub type TeamName = Text
  where not it.is_blank() and it.char_count() <= 30, "Enter a name of up to 30 characters."

// What a team handles, which helps people to choose one.
pub type Remit = Text where it.char_count() <= 120, "Keep this to 120 characters."

pub data Team { name: TeamName, remit: Remit }
pub data TeamIndexes { name: store.Index<Text> }

pub TeamIndexes is store.Indexes<Text, Team> {
  fn add_keys(edit self, _id: Text, team: Team) { @name.add_unique(unicode.name_key(team.name)) }
}

// Someone's place in a team.
pub data Agent { since: Moment }
pub data AgentIndexes { person: store.Index<Text> }

pub AgentIndexes is store.Indexes<(Text, Text), Agent> {
  fn add_keys(edit self, key: (Text, Text), _agent: Agent) { @person.add(key.1) }
}

pub type Title = Text
  where not it.is_blank() and it.char_count() <= 100, "Sum it up in 100 characters or fewer."

// The clock that runs while the holder owes the asker an answer. `is_missed` is set when its
// deadline comes, so that this is only mailed once.
pub data Owed { due: Moment, is_missed: Bool = false }

// `number` is what people call it by.
pub data Request {
  number: Int,
  asker_id: Text,
  title: Title,
  is_urgent: Bool,
  sent_at: Moment,
  custody: Custody,
  owed: Owed? = none,
}

pub fn Request.is_overdue(self, now: Moment) -> Bool { @owed is some(owed) and owed.due <= now }

// Returns why nobody can make this move at `now`, or none if it can be made.
pub fn Request.obstacle(self, move: Move, now: Moment) -> Str? {
  if @custody.obstacle(move) is some(why) { return why }
  if move is :call_referee and not @is_overdue(now) {
    return "This request isn't overdue, so you can't call the referee."
  }

  none
}

// The request as it stands at `now`, whether or not clocks.stet has saved that yet.
pub fn Request.as_of(self, now: Moment) -> Request {
  owed = @owed.map(it => Owed { due: it.due, is_missed: it.is_missed or it.due <= now })
  Request { ..self, custody: @custody.as_of(now), owed }
}

// When `as_of` next makes a difference.
pub fn Request.alarm(self) -> Moment? {
  owed = @owed else return @custody.offer_due()
  if owed.is_missed { return @custody.offer_due() }
  min(owed.due, @custody.offer_due() else owed.due)
}

pub type MessageText = Text
  where not it.is_blank() and it.char_count() <= 4_000,
    "Write something, in up to 4,000 characters."

pub type MessageKind = question | reply | resolution | reopening

// Whom a message's author was speaking for.
pub type Voice = asker | team(Text) | referee

// `revision` is how many steps the trail had once the message was saved, so a resolution comes
// after its own step. Unlike a time, it can't tie or go back. It's none if an older build saved it.
pub data Message {
  kind: MessageKind,
  author_id: Text,
  voice: Voice,
  text: MessageText,
  time: Moment,
  revision: Int? = none,
}

pub type ReasonText = Text
  where not it.is_blank() and it.char_count() <= 1_000, "Give a reason, in up to 1,000 characters."

// Why a request was offered, declined or assigned.
pub data Reason { text: ReasonText }

pub type State {
  // By user id. Show these to others, and not email addresses.
  pub names: store.Table<Text, UserName> = store.Table(),
  pub teams: store.Table<Text, Team, store.InMemory, TeamIndexes> = store.Table(),  // by id

  // By team id and user id.
  pub agents: store.Table<(Text, Text), Agent, store.InMemory, AgentIndexes> = store.Table(),
  pub requests: store.Table<Text, Request, store.InMemory, Shelves> = store.Table(),  // by id

  // By request id and message id. Each row's owner is its request.
  pub messages: store.Table<(Text, Text), Private<Message>> = store.Table(),

  // By request id and the position of the step that it explains. Its owner is its request too.
  pub reasons: store.Table<(Text, Int), Private<Reason>> = store.Table(),

  // How much of an allowance has been used, by user id and day in UTC.
  pub usage: store.Table<(Text, time.Date), Int> = store.Table(),

  // The name of the time zone that office hours are in.
  pub zone: Text = "UTC",
}

pub State is store.Tables

pub fn State.team_name(self, id: Str) -> Text {
  @teams.get(id)?.name else panic("teams are never removed")
}

pub fn State.agents_of(self, team_id: Str) -> List<Text> {
  @agents.all().under(team_id).keys().map(key => key.1)
}

pub fn State.teams_of(self, user_id: Str) -> List<Text> {
  @agents.all_with_key(it => it.person, user_id).keys().map(key => key.0)
}

pub const database = saved_state.Database<State>.new()

// Users sign in with an email address that they've shown is theirs. Their session is in a cookie.
pub const store_options: saved_state.Options = saved_state.Options {
  members: members.Options {
    token_transport: :cookie,
    names: :confirmed_emails,
    // So that an admin who leaves can be removed by another.
    top_role: Role.admin.rank(),
  },
}

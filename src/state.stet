// What the server saves, and the rules that it follows. Rows are held in memory, and each change is
// synced to a log on disk before the reply is sent.
import time
import unicode
import server/members
import server/private_rows { Private }
import server/saved_state
import server/store
import ./custody { Custody, Move }
import ./roles { Role }
import ./rules { Author }
import ./shelves { Shelves }

// A form shows the message that follows each `where`.
pub type UserName = Text
  where not it.is_blank() and it.char_count() <= 100, "Enter a name of up to 100 characters."

pub type TeamName = Text
  where not it.is_blank() and it.char_count() <= 30, "Enter a name of up to 30 characters."

// What a team handles, which helps people to choose one.
pub type Remit = Text where it.char_count() <= 120, "Keep this to 120 characters."

pub data Team { name: TeamName, remit: Remit }
pub data TeamIndexes { name: store.Index<Text> }

pub TeamIndexes is store.Indexes<Text, Team> {
  fn add_keys(edit self, _id: Text, team: Team) { @name.add_unique(unicode.name_key(team.name)) }
}

// Someone's place in a team.
pub data Agent { since: Moment }
pub data AgentIndexes { person: store.Index<Text> }

pub AgentIndexes is store.Indexes<(Text, Text), Agent> {
  fn add_keys(edit self, key: (Text, Text), _agent: Agent) { @person.add(key.1) }
}

pub type Title = Text
  where not it.is_blank() and it.char_count() <= 100, "Sum it up in 100 characters or fewer."

// The clock that runs while the holder owes the asker an answer. `is_missed` is set when its
// deadline comes, so that this is only mailed once.
pub data Owed { due: Moment, is_missed: Bool = false }

// `number` is what people call it by.
pub data Request {
  number: Int,
  asker_id: Text,
  title: Title,
  is_urgent: Bool,
  sent_at: Moment,
  custody: Custody,
  owed: Owed? = none,
}

pub fn Request.is_overdue(self, now: Moment) -> Bool { @owed is some(owed) and owed.due <= now }

// Returns why nobody can make this move at `now`, or none if it can be made.
pub fn Request.obstacle(self, move: Move, now: Moment) -> Str? {
  if @custody.obstacle(move) is some(why) { return why }
  if move is :call_referee and not @is_overdue(now) {
    return "This request isn't overdue, so you can't call the referee."
  }

  none
}

// The request as it stands at `now`, whether or not clocks.stet has saved that yet.
pub fn Request.as_of(self, now: Moment) -> Request {
  owed = @owed.map(it => Owed { due: it.due, is_missed: it.is_missed or it.due <= now })
  Request { ..self, custody: @custody.as_of(now), owed }
}

// When `as_of` next makes a difference.
pub fn Request.alarm(self) -> Moment? {
  owed = @owed else return @custody.offer_due()
  if owed.is_missed { return @custody.offer_due() }
  min(owed.due, @custody.offer_due() else owed.due)
}

pub type MessageText = Text
  where not it.is_blank() and it.char_count() <= 4_000,
    "Write something, in up to 4,000 characters."

pub type MessageKind = question | reply | resolution | reopening

// Whom a message's author was speaking for.
pub type Voice = asker | team(Text) | referee

// `revision` is how many steps the trail had once the message was saved, so a resolution comes
// after its own step. Unlike a time, it can't tie or go back. It's none if an older build saved it.
pub data Message {
  kind: MessageKind,
  author_id: Text,
  voice: Voice,
  text: MessageText,
  time: Moment,
  revision: Int? = none,
}

pub type ReasonText = Text
  where not it.is_blank() and it.char_count() <= 1_000, "Give a reason, in up to 1,000 characters."

// Why a request was offered, declined or assigned.
pub data Reason { text: ReasonText }

pub type State {
  // By user id. Show these to others, and not email addresses.
  pub names: store.Table<Text, UserName> = store.Table(),
  pub teams: store.Table<Text, Team, store.InMemory, TeamIndexes> = store.Table(),  // by id

  // By team id and user id.
  pub agents: store.Table<(Text, Text), Agent, store.InMemory, AgentIndexes> = store.Table(),
  pub requests: store.Table<Text, Request, store.InMemory, Shelves> = store.Table(),  // by id

  // By request id and message id. Each row's owner is its request.
  pub messages: store.Table<(Text, Text), Private<Message>> = store.Table(),

  // By request id and the position of the step that it explains. Its owner is its request too.
  pub reasons: store.Table<(Text, Int), Private<Reason>> = store.Table(),

  // How much of an allowance has been used, by user id and day in UTC.
  pub usage: store.Table<(Text, time.Date), Int> = store.Table(),

  // The name of the time zone that office hours are in.
  pub zone: Text = "UTC",
}

pub State is store.Tables

pub fn State.team_name(self, id: Str) -> Text {
  @teams.get(id)?.name else panic("teams are never removed")
}

pub fn State.agents_of(self, team_id: Str) -> List<Text> {
  @agents.all().under(team_id).keys().map(key => key.1)
}

pub fn State.teams_of(self, user_id: Str) -> List<Text> {
  @agents.all_with_key(it => it.person, user_id).keys().map(key => key.0)
}

pub const database = saved_state.Database<State>.new()

// Users sign in with an email address that they've shown is theirs. Their session is in a cookie.
pub const store_options: saved_state.Options = saved_state.Options {
  members: members.Options {
    token_transport: :cookie,
    names: :confirmed_emails,
    // So that an admin who leaves can be removed by another.
    top_role: Role.admin.rank(),
  },
}

pub State is saved_state.Stored {
  keeps_members = true
  keeps_jobs = true
  staff_role = Role.admin.rank()  // An export that takes `Staff` is only for admins.

  // This runs after every change, whichever mutation, job or sign-up made it. If a rule is broken,
  // nothing is saved.
  fn rules(before: State, after: State, edit tx: saved_state.Tx) {
    // A new table won't compile until it's listed here. Give it a rule, or write `name: _`.
    State { names, teams, agents, requests, messages, reasons, usage, zone } = after
    is_admin = tx.role >= Role.admin.rank()

    only_own_name = names.all_changes(before.names, (member_id, _, _) => member_id == tx.user_id)
    kept_names =
      tx.keeps_rule("only an admin can set someone else's name", only_own_name or is_admin)
    proved require kept_names

    teams_by_admin = teams.all_changes(before.teams, (_, _, _) => is_admin)
      and agents.all_changes(before.agents, (_, _, _) => is_admin)
    kept_teams = tx.keeps_rule("only an admin can change a team or its agents", teams_by_admin)
    proved require kept_teams

    kept_zone =
      tx.keeps_rule("only an admin can set the time zone", zone == before.zone or is_admin)
    proved require kept_zone

    is_kept = messages.all_old_rows(before.messages, _ => false)
      and reasons.all_old_rows(before.reasons, _ => false)
    kept_words = tx.keeps_rule("what has been written is never changed or removed", is_kept)
    proved require kept_words

    author = Author { id: tx.user_id, is_referee: tx.role >= Role.referee.rank(), now: tx.now }
    are_fresh = requests.all_changes(before.requests, (_, earlier, later) => {
      earlier is not none or (later is some(request) and rules.is_fresh(request, author))
    })

    kept_are_fresh = tx.keeps_rule("a request starts afresh, in its sender's own name", are_fresh)
    proved require kept_are_fresh

    on_time = requests.all_changes(before.requests, (_, earlier, later) => {
      (some(from), some(to)) = (earlier, later) else return true
      rules.keeps_deadline(from.custody, to.custody, author.now)
    })

    kept_on_time = tx.keeps_rule(
      "no offer expires before its deadline, or is answered or withdrawn from then on",
      on_time,
    )
    proved require kept_on_time

    are_recorded =
      all_edits(before, after, author, (from, to) => rules.is_recorded(from, to, author))
    kept_are_recorded = tx.keeps_rule(
      "a request is never removed or rewritten, and its trail records each move",
      are_recorded,
    )
    proved require kept_are_recorded

    stay_assigned = all_moves(
      before,
      after,
      author,
      (from, to) => rules.keeps_assignment(from.custody, to.custody),
    )
    kept_stay_assigned = tx.keeps_rule("a referee's assignment can't be passed on", stay_assigned)
    proved require kept_stay_assigned

    by_consent = all_moves(before, after, author, (from, to) => {
      rules.moves_by_consent(before, from.custody, to.custody, author)
    })

    kept_by_consent = tx.keeps_rule(
      "a request only moves when a team accepts it or a referee assigns it",
      by_consent,
    )
    proved require kept_by_consent

    own_moves =
      all_moves(before, after, author, (from, to) => rules.is_their_move(before, from, to, author))
    kept_own_moves = tx.keeps_rule("people only make the moves that are theirs to make", own_moves)
    proved require kept_own_moves

    in_order = all_moves(
      before,
      after,
      author,
      (from, to) => rules.is_at_right_stage(from.custody, to.custody),
    )
    kept_in_order = tx.keeps_rule("a move is only made at a stage that allows it", in_order)
    proved require kept_in_order

    circles = all_moves(
      before,
      after,
      author,
      (from, to) => rules.detects_circles(from.custody, to.custody),
    )
    kept_circles = tx.keeps_rule(
      "an offer goes to the referee exactly when its team has already had its turn",
      circles,
    )
    proved require kept_circles

    stay_refereed =
      all_moves(before, after, author, (from, to) => rules.stays_refereed(from.custody, to.custody))
    kept_stay_refereed = tx.keeps_rule(
      "an open request that has reached the referees is waiting for one or assigned by one",
      stay_refereed,
    )
    proved require kept_stay_refereed

    resumed = all_moves(
      before,
      after,
      author,
      (from, to) => rules.resumes_disputes(from.custody, to.custody),
    )
    kept_resumed = tx.keeps_rule(
      "a reopened request goes to the referee exactly when it was resolved while waiting for one",
      resumed,
    )
    proved require kept_resumed

    are_fair =
      all_moves(before, after, author, (from, to) => rules.reaches_referee_fairly(from, to, author))
    kept_are_fair = tx.keeps_rule(
      "a request only reaches the referees by a circle, or its asker's call while it's overdue",
      are_fair,
    )
    proved require kept_are_fair

    are_true = all_moves(
      before,
      after,
      author,
      (from, to) => rules.is_true_to_trail(from.custody, to.custody),
    )
    kept_are_true = tx.keeps_rule("a request is where its trail says that it went", are_true)
    proved require kept_are_true

    are_timed = all_moves(before, after, author, (_, to) => rules.times_offers(before, to, author))
    kept_are_timed = tx.keeps_rule("an offer is saved with its deadline", are_timed)
    proved require kept_are_timed

    own_words = messages.all_changes(before.messages, (key, _, added) => {
      added is some(stored)
        and stored.read(private_rows.read_as(key.0)) is some(message)
        and rules.may_post(before, after, key.0, message, author)
    })

    kept_own_words =
      tx.keeps_rule("people only write as themselves, where they have a part to play", own_words)
    proved require kept_own_words

    own_reasons = reasons.all_changes(before.reasons, (key, _, added) => {
      added?.owner == key.0 and rules.explains_new_step(before, after, key.0, key.1)
    })

    kept_own_reasons =
      tx.keeps_rule("a reason is only saved with the step that it explains", own_reasons)
    proved require kept_own_reasons

    are_explained = requests.all_changes(before.requests, (id, _, later) => {
      later is some(request) and rules.comes_with_words(before, after, id, request.custody)
    })

    kept_are_explained =
      tx.keeps_rule("whatever needs a reason or a message is saved with one", are_explained)
    proved require kept_are_explained

    is_clocked = requests.all_changes(
      before.requests,
      (id, _, _) => rules.clocks_moves(before, after, id, author),
    )
      and messages.all_changes(before.messages, (key, _, added) => {
        added is some(stored)
          and stored.read(private_rows.read_as(key.0)) is some(message)
          and rules.clocks_replies(before, after, key.0, message, author)
      })

    kept_is_clocked =
      tx.keeps_rule("the holder's clock starts and stops just when it should", is_clocked)
    proved require kept_is_clocked

    today = (copy tx.user_id, time.date(tx.now))
    sent = messages.total_change(before.messages, stored => {
      if stored.read(private_rows.read_as(stored.owner)) is some(message) {
        rules.cost(message)
      } else {
        0
      }
    })

    is_counted = i128(usage.get(today) else 0) - i128(before.usage.get(today) else 0) == sent
      and usage.all_changes(before.usage, (key, _, _) => key == today)
    kept_is_counted = tx.keeps_rule(
      "each request and asker's reply uses one of its sender's allowance, and nothing else changes that",
      is_counted,
    )
    proved require kept_is_counted

    is_within_allowance = usage.all_new_values(before.usage, used => used, used => used <= 200)
    kept_allowance = tx.keeps_rule("nobody uses more than 200 in a day", is_within_allowance)
    proved require kept_allowance
  }

  fn invariants(before: State, after: State, edit checks: saved_state.Checks) {
    State { teams, requests, .. } = after
    are_held = teams.all_changes(before.teams, (_, _, team) => team is not none)
      and requests.all_new_values(
        before.requests,
        request => request.custody.holder,
        id => teams.has(id),
      )
    kept_are_held = checks.keeps_rule("every request is held by a team that exists", are_held)
    proved require kept_are_held

    are_real = requests.all_new_values(
      before.requests,
      request => request.custody.stage,
      stage => if stage is :offered(id) { teams.has(id) } else { true },
    )
    kept_are_real = checks.keeps_rule("every offer is to a team that exists", are_real)
    proved require kept_are_real

    are_answerable = requests.all_new_values(
      before.requests,
      request => request.custody,
      rules.waits_on_latest_step,
    )
    kept_are_answerable = checks.keeps_rule(
      "an offer, a circle or a call that's waiting is its trail's latest step",
      are_answerable,
    )
    proved require kept_are_answerable

    are_owed = requests.all_new_values(before.requests, rules.is_timed_needlessly, it => not it)
    kept_are_owed = checks.keeps_rule(
      "no clock runs on a request that's closed or waiting for a referee",
      are_owed,
    )
    proved require kept_are_owed
  }
}

// Tests each request that a change has edited. One that it has removed never passes. An offer whose
// deadline has come has to expire first, so `rule` starts from there.
fn all_edits(
  before: State,
  after: State,
  author: Author,
  rule: fn(Request, Request) -> Bool,
) -> Bool {
  after.requests.all_changes(before.requests, (_, earlier, later) => {
    from = earlier else return true
    later is some(to) and rule(rules.standing(from, author.now), to)
  })
}

// Like `all_edits`, but only for the requests that someone has moved.
fn all_moves(
  before: State,
  after: State,
  author: Author,
  rule: fn(Request, Request) -> Bool,
) -> Bool {
  all_edits(before, after, author, (from, to) => to.custody == from.custody or rule(from, to))
}

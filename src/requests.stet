// Sending a request, and looking at one.
import server/backend { Now, Tx, User }
import ./access
import ./allowance
import ./conversation { Post }
import ./custody { Custody, Move }
import ./directory
import ./notices
import ./office_hours
import ./state { database, MessageText, Owed, Request, State, Title }
import ./summary { Summary, summarize }
import ./too_late
import ./trail { Referral }
import ./visibility { sees_every_message_at, sees_request }

// A move that the user may make now, in the order of their buttons.
pub type Action =
  | accept
  | decline
  | assign
  | resolve
  | offer
  | withdraw
  | reopen
  | call_referee
  | cancel

// `too_late` is what to tell someone whom the latest step has overtaken.
pub data Details {
  summary: Summary,
  holder_id: Text,
  offered_to_id: Text?,
  too_late: Text,
  posts: List<Post>,
  hides_later_posts: Bool,
  referrals: List<Referral>,
  may_reply: Bool,
  must_stand_aside: Bool,
  actions: List<Action>,
}

// Returns the new request's id.
export mutation send(
  user: User,
  edit db: State,
  edit tx: Tx,
  team_id: Text,
  title: Title,
  text: MessageText,
  is_urgent: Bool,
) -> Text {
  claim if succeeds {
    directory.is_staffed(old db, (old tx).members, team_id, user.id)
  }

  directory.check_available(db, tx.members, team_id, user.id)
  allowance.spend(edit db, tx)
  id = tx.new_id()
  request = Request {
    number: db.requests.size() + 1,  // Requests are never removed, so this is unused.
    asker_id: user.id,
    title,
    is_urgent,
    sent_at: tx.now,
    custody: Custody { holder: team_id },
    owed: Owed { due: office_hours.deadline(db.zone, tx.now, is_urgent) },
  }

  db.requests.insert(id, request)
  conversation.add(edit db, edit tx, id, :question, :asker, text)
  notices.tell_of_request(db, edit tx, id, request)
  id
}

// `before` chooses the page of its conversation, as in `conversation.posts`.
export query one(user: User, db: State, now: Now, id: Text, before: Text? = none) -> Details {
  claim succeeds == (db.requests.row(id) is some(found) and sees_request(db, user, found))
  claim if succeeds {
    result.summary.id == id
      and result.summary.is_current(db, now)
      and result.summary.is_timed_for(db, user, now)
  }

  claim if succeeds and db.requests.row(id) is some(saved) {
    result.hides_later_posts != sees_every_message_at(db, user, saved, now)
  }

  // The asker always sees who holds it.
  claim if db.requests.row(id) is some(own) and own.asker_id == user.id {
    succeeds and db.teams.row(own.custody.holder)?.name == result.summary.holder
  }

  request = access.request(db, user, id).as_of(now)
  Details {
    summary: summarize(db, user, now, id, request, office_hours.zone_named(db.zone)),
    holder_id: request.custody.holder,
    offered_to_id: if request.custody.stage is :offered(team) { team } else { none },
    too_late: too_late.message(db, request.custody),
    posts: conversation.posts(db, user, id, before),
    hides_later_posts: not access.reads_everything(db, user, request),
    referrals: trail.referrals(db, user, id, request.custody),
    may_reply: access.voice(db, user, request) is not none,
    must_stand_aside: access.must_stand_aside(db, user, request),
    actions: actions(db, user, now, request),
  }
}

// Anyone can take any name, but this is an address that they've shown is theirs. It isn't part of
// `one`, since a query that takes `db` can't read the accounts.
export query asker_address(user: User, id: Text) -> Text {
  access.asker_address(database.state(), database.members(), user, id)
}

fn actions(db: State, user: User, now: Moment, request: Request) -> List<Action> {
  Action.all.filter(it => is_open_to(db, user, now, request, it))
}

// Of all the tables, someone's buttons depend only on who is in which team.
pub proof fn same_actions(one: State, other: State, user: User, now: Moment, request: Request) {
  require identical(one.agents, other.agents)

  claim identical(actions(one, user, now, request), actions(other, user, now, request))

  prove every action: Action {
    is_open_to(one, user, now, request, action) == is_open_to(other, user, now, request, action)
  }
}

fn is_open_to(db: State, user: User, now: Moment, request: Request, action: Action) -> Bool {
  move = move_for(action)
  access.refusal(db, user, request, move) is none and request.obstacle(move, now) is none
}

// No team has been chosen yet, so "" stands for any team but the holder.
fn move_for(action: Action) -> Move {
  match action {
    :accept => :accept
    :decline => :decline
    :assign => :assign("")
    :resolve => :resolve
    :offer => :offer("")
    :withdraw => :withdraw
    :reopen => :reopen
    :call_referee => :call_referee
    :cancel => :cancel
  }
}

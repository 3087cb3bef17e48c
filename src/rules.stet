// The rules for a change to one request, which store_rules.stet applies to every mutation. They
// deliberately don't use access.stet or Custody's methods, so that a mistake there is caught here.
import ./custody { Custody, Event, Stage, Step }
import ./office_hours
import ./state { Message, Owed, Request, State, Voice }

// Who is making a change, and when.
pub data Author { id: Text, is_referee: Bool, now: Moment }

pub fn is_fresh(request: Request, author: Author) -> Bool {
  request.asker_id == author.id
    and request.sent_at == author.now
    and request.custody.stage is :working
    and request.custody.steps.is_empty()
}

// Nothing is rewritten, and whatever happens adds one step to the trail, which says who and when.
pub fn is_recorded(before: Request, after: Request, author: Author) -> Bool {
  if after != (Request { ..before, custody: after.custody, owed: after.owed }) { return false }
  if after.custody == before.custody { return true }
  count = before.custody.steps.size
  step = after.custody.steps.get(count) else return false
  after.custody.steps.size == count + 1
    and after.custody.steps[..count] == before.custody.steps
    and step.holder == before.custody.holder
    and step.user_id == author.id
    and step.time == author.now
}

// The request ends up just where its new step says that it went.
pub fn is_true_to_trail(before: Custody, after: Custody) -> Bool {
  step = after.steps.last() else return false
  stays = after.holder == before.holder
  match step.event {
    :accepted(team) | :assigned(team) => after.holder == team and after.stage is :working
    :offered(team) => stays and after.stage == :offered(team)
    :circled(_) | :called_referee | :reopened_for_referee => stays and after.stage is :with_referee
    :withdrawn | :declined(_) | :expired(_) | :reopened => stays and after.stage is :working
    :resolved => stays and after.stage is :resolved
    :canceled => stays and after.stage is :canceled
  }
}

// The claims that an offer or a dispute is listed, and can be answered, assume this.
pub fn waits_on_latest_step(held: Custody) -> Bool {
  latest = held.steps.last()?.event
  match held.stage {
    :offered(team) => latest == :offered(team)
    :with_referee => reached_referee(held)
      and latest is some(:circled(_) | :called_referee | :reopened_for_referee)
    :working | :resolved | :canceled => true
  }
}

pub fn moves_by_consent(db: State, before: Custody, after: Custody, author: Author) -> Bool {
  if after.holder == before.holder { return true }
  match before.stage {
    :offered(team) => after.holder == team and db.agents.has((team, author.id))
    :with_referee => author.is_referee and was_assigned(after)
    :working | :resolved | :canceled => false
  }
}

pub fn keeps_assignment(before: Custody, after: Custody) -> Bool {
  if not was_assigned(before) { return true }
  was_assigned(after)
    and after.holder == before.holder
    and after.stage is :working | :resolved | :canceled
}

fn was_assigned(held: Custody) -> Bool { held.steps.any(step => step.event is :assigned(_)) }

pub fn is_their_move(db: State, before: Request, after: Request, author: Author) -> Bool {
  step = after.custody.steps.last() else return false
  if author.id == before.asker_id {
    return step.event is :called_referee | :canceled | :reopened | :reopened_for_referee
  }

  match step.event {
    :offered(_) | :circled(_) | :withdrawn | :resolved =>
      db.agents.has((before.custody.holder, author.id))
    :accepted(team) | :declined(team) =>
      before.custody.stage == :offered(team) and db.agents.has((team, author.id))
    :assigned(_) => before.custody.stage is :with_referee and author.is_referee
    :expired(_) | :called_referee | :canceled | :reopened | :reopened_for_referee => false
  }
}

pub fn is_at_right_stage(before: Custody, after: Custody) -> Bool {
  after.steps.last() is some(step) and may_follow(before.stage, step.event)
}

table may_follow(stage: Stage, event: Event) -> Bool {
  :working                | :offered(_) or :circled(_)         => true
  :offered(_)             | :withdrawn or :accepted(_) or :declined(_) => true
  :working or :offered(_) | :called_referee                    => true
  :with_referee           | :assigned(_)                       => true
  :resolved               | :reopened or :reopened_for_referee => true
  :resolved or :canceled  | _                                  => false
  _                       | :resolved or :canceled             => true
  _                       | _                                  => false
}

pub fn detects_circles(before: Custody, after: Custody) -> Bool {
  step = after.steps.last() else return false
  :offered(team) | :circled(team) = step.event else return true
  has_had_it = before.steps.any(
    it => it.holder == team or it.event == :declined(team) or it.event == :expired(team)
  )
  team != before.holder and (after.stage is :with_referee) == has_had_it
}

pub fn reaches_referee_fairly(before: Request, after: Request, author: Author) -> Bool {
  match after.custody.steps.last()?.event {
    some(:circled(_)) => true
    some(:called_referee) =>
      author.id == before.asker_id and before.owed?.due is some(due) and due <= author.now
    else => reached_referee(before.custody)
      or (not reached_referee(after.custody) and after.custody.stage is not :with_referee)
  }
}

pub fn resumes_disputes(before: Custody, after: Custody) -> Bool {
  before.stage is not :resolved
    or (after.stage is :with_referee)
      == (was_resolved_while_waiting(before) and not was_assigned(before))
}

// Once a request has reached the referees, only a referee lets a team get on with it. One that an
// older build reopened may have escaped already, and is left as it is.
pub fn stays_refereed(before: Custody, after: Custody) -> Bool {
  has_escaped(before) or not has_escaped(after)
}

fn has_escaped(held: Custody) -> Bool {
  if not reached_referee(held) or was_assigned(held) { return false }
  match held.stage {
    :working | :offered(_) => true
    :with_referee => not waits_on_latest_step(held)
    :resolved => not was_resolved_while_waiting(held)
    :canceled => false
  }
}

fn reached_referee(held: Custody) -> Bool {
  held.steps.any(step => step.event is :circled(_) | :called_referee)
}

// `held` has been resolved, so its last step is the resolution.
fn was_resolved_while_waiting(held: Custody) -> Bool {
  reached_referee(held)
    and held.steps.get(held.steps.size - 2)?.event
      is some(:circled(_) | :called_referee | :reopened_for_referee)
}

// ## Clocks

fn has_run_out(held: Custody, now: Moment) -> Bool {
  held.stage is :offered(_) and held.steps.last()?.due is some(due) and due <= now
}

// What a saved request has become by `now`, if nobody has touched it.
pub fn standing(saved: Request, now: Moment) -> Request {
  held = saved.custody
  owed = if saved.owed?.due is some(due) and due <= now {
    some(Owed { due, is_missed: true })
  } else {
    saved.owed
  }

  if held.stage is :offered(team) and held.steps.last()?.due is some(due) and due <= now {
    var steps = copy held.steps
    steps.push(Step { event: :expired(team), holder: held.holder, user_id: "", time: due })
    return Request {
      ..saved,
      custody: Custody { holder: held.holder, stage: :working, steps },
      owed,
    }
  }

  Request { ..saved, owed }
}

// The other rules start from `standing`. This one doesn't, so that it would catch a mistake there.
pub fn keeps_deadline(before: Custody, after: Custody, now: Moment) -> Bool {
  added = after.steps[min(before.steps.size, after.steps.size)..]
  if not has_run_out(before, now) { return added.all(step => step.event is not :expired(_)) }
  after.holder == before.holder
    and added.all(step => step.event is not :accepted(_) | :declined(_) | :withdrawn)
}

// The deadline of a clock that this change starts.
fn fresh_due(db: State, request: Request, author: Author) -> Moment {
  office_hours.deadline(db.zone, author.now, request.is_urgent)
}

pub fn times_offers(db: State, after: Request, author: Author) -> Bool {
  step = after.custody.steps.last() else return false
  if step.event is :offered(_) {
    step.due == fresh_due(db, after, author)
  } else {
    step.due is none
  }
}

// With no move, only a reply changes the holder's clock, and `clocks_replies` says how.
pub fn clocks_moves(before: State, after: State, id: Str, author: Author) -> Bool {
  request = after.requests.get(id) else return false
  fresh = Owed { due: fresh_due(before, request, author) }
  earlier = before.requests.get(id) else return request.owed == fresh
  was = standing(earlier, author.now)
  if request.custody == was.custody {
    return request.owed == was.owed
      or after.messages.count_under(id) > before.messages.count_under(id)
  }

  step = request.custody.steps.last() else return false
  match step.event {
    :accepted(_) | :assigned(_) | :reopened => request.owed == fresh
    :circled(_) | :called_referee | :reopened_for_referee | :resolved | :canceled =>
      request.owed is none
    :offered(_) | :withdrawn | :declined(_) | :expired(_) => request.owed == was.owed
  }
}

pub fn clocks_replies(
  before: State,
  after: State,
  id: Str,
  message: Message,
  author: Author,
) -> Bool {
  if message.kind is not :reply { return true }
  (some(earlier), some(request)) =
    (before.requests.get(id), after.requests.get(id)) else return false
  was = standing(earlier, author.now)
  if message.voice == :team(was.custody.holder) { return request.owed is none }
  if message.voice is :asker and was.owed is none and was.custody.stage is not :with_referee {
    return request.owed == (Owed { due: fresh_due(before, request, author) })
  }

  request.owed == was.owed
}

pub fn is_timed_needlessly(request: Request) -> Bool {
  request.owed is not none and request.custody.stage is :with_referee | :resolved | :canceled
}

// ## Messages and reasons
// `id` is the request that they're filed under.

pub fn may_post(before: State, after: State, id: Str, message: Message, author: Author) -> Bool {
  request = after.requests.get(id) else return false
  earlier = before.requests.get(id)
  was_resolved = earlier?.custody.stage == :resolved
  is_right_kind = match message.kind {
    :question => earlier is none
    :reply => earlier?.custody.stage is some(:working | :offered(_) | :with_referee)
    :resolution => not was_resolved and request.custody.stage is :resolved
    :reopening => was_resolved and request.custody.stage is :working | :with_referee
  }

  is_right_kind
    and not has_run_out(request.custody, author.now)
    and message.author_id == author.id
    and message.time == author.now
    and message.revision == request.custody.steps.size
    and speaks_for(before, request, message.voice, author)
}

fn speaks_for(db: State, request: Request, voice: Voice, author: Author) -> Bool {
  if author.id == request.asker_id { return voice is :asker }
  held = request.custody
  match voice {
    :asker => false
    :team(team) =>
      (team == held.holder or held.stage == :offered(team)) and db.agents.has((team, author.id))
    :referee => held.stage is :with_referee and author.is_referee
  }
}

// How much of its author's allowance a message uses. A request is counted by its question.
pub fn cost(message: Message) -> Int {
  if message.voice is :asker and message.kind is :question | :reply { 1 } else { 0 }
}

// A reason is shown as the words of whoever made its step, so it can't be added afterward.
pub fn explains_new_step(before: State, after: State, id: Str, position: Int) -> Bool {
  before.requests.get(id)?.custody.steps.size is some(count)
    and count <= position
    and after.requests.get(id) is some(request)
    and request.custody.steps.get(position) is some(step)
    and step.event is :offered(_) | :circled(_) | :declined(_) | :assigned(_)
}

// `held` is the custody that the change has left the request in.
pub fn comes_with_words(before: State, after: State, id: Str, held: Custody) -> Bool {
  if before.requests.get(id)?.custody.steps.size == held.steps.size { return true }
  has_message = after.messages.count_under(id) > before.messages.count_under(id)
  step = held.steps.last() else return has_message
  match step.event {
    :offered(_) | :circled(_) | :declined(_) | :assigned(_) =>
      after.reasons.has((id, held.steps.size - 1))
    :resolved | :reopened | :reopened_for_referee => has_message
    :withdrawn | :accepted(_) | :expired(_) | :called_referee | :canceled => true
  }
}

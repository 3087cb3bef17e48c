// The rules for a change to one request, which `State.rules` applies to every mutation. They
// deliberately don't use access.stet, so that a mistake there is caught here.
import ./custody { Custody, stage_after }
import ./state { Request, State }

// Who is making a change.
pub data Author { id: Text, is_referee: Bool }

pub fn is_fresh(request: Request, author: Author) -> Bool {
  request.asker_id == author.id
    and request.custody.stage is :working
    and request.custody.steps.is_empty()
}

// Nothing is rewritten, and whatever happens adds one true step to the trail.
pub fn is_recorded(before: Request, after: Request, author: Author) -> Bool {
  count = before.custody.steps.size
  step = after.custody.steps.get(count) else return false
  after == Request { ..before, custody: after.custody }
    and after.custody.steps.size == count + 1
    and after.custody.steps[..count] == before.custody.steps
    and step.holder == before.custody.holder
    and step.user_id == author.id
    and after.custody.stage == stage_after(step.event)
}

pub fn moves_by_consent(db: State, before: Custody, after: Custody, author: Author) -> Bool {
  if after.holder == before.holder { return true }
  match before.stage {
    :offered(team) => after.holder == team and db.agents.has((team, author.id))
    :with_referee => author.is_referee and after.is_final()
    :working | :resolved | :canceled => false
  }
}

pub fn keeps_assignment(before: Custody, after: Custody) -> Bool {
  not before.is_final() or (after.is_final() and after.holder == before.holder)
}

pub fn is_their_move(db: State, before: Request, after: Request, author: Author) -> Bool {
  step = after.custody.steps.last() else return false
  if author.id == before.asker_id { return step.event is :canceled | :reopened }
  match step.event {
    :offered(_) | :circled(_) | :withdrawn | :resolved =>
      db.agents.has((before.custody.holder, author.id))
    :accepted(team) | :declined(team) =>
      before.custody.stage == :offered(team) and db.agents.has((team, author.id))
    :assigned(_) => before.custody.stage is :with_referee and author.is_referee
    :canceled | :reopened => false
  }
}

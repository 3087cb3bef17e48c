// The rules that the store checks before it saves a change, whichever mutation, job or sign-up made
// it. If one is broken, nothing is saved. rules.stet has the longer conditions.
//
// Each `keeps_rule` guards its rule as the server runs, and the `proved require` after it has
// `stet prove` show that no change can break it. Each rule has its own pair, so that a failed proof
// and `stet review` can say which one they mean.
part of state

data Change { before: read State, after: read State, author: Author }

pub State is saved_state.Stored {
  keeps_members = true
  keeps_jobs = true
  staff_role = Role.admin.rank()  // An export that takes `Staff` is only for admins.

  fn rules(before: State, after: State, edit tx: Tx) {
    // A new table won't compile until it's listed here. Give it a rule too.
    State { names, teams, agents, zone, requests: _, messages: _, reasons: _, usage: _ } = after

    // The rules for setting up the office stay here. Unless this function has a `proved require` of
    // its own, the prover tries its helpers' on any two States, and not on the program's changes.
    is_admin = tx.role >= Role.admin.rank()
    only_own_name = names.all_changes(before.names, (id, _, _) => id == tx.user_id)
    admin_sets_names =
      tx.keeps_rule("only an admin can set someone else's name", only_own_name or is_admin)
    proved require admin_sets_names

    admin_sets_teams = tx.keeps_rule(
      "only an admin can change a team or its agents",
      teams.all_changes(before.teams, (_, _, _) => is_admin)
        and agents.all_changes(before.agents, (_, _, _) => is_admin),
    )
    proved require admin_sets_teams

    admin_sets_zone =
      tx.keeps_rule("only an admin can set the time zone", zone == before.zone or is_admin)
    proved require admin_sets_zone

    author = Author { id: tx.user_id, is_referee: tx.role >= Role.referee.rank(), now: tx.now }
    change = Change { before, after, author }

    // Only the first rule that's broken is reported. Later rules also refuse a late answer or a
    // second assignment, so those two have to come early for a test to see them broken.
    keep_offer_deadlines(change, edit tx)
    keep_record(change, edit tx)
    keep_assignments(change, edit tx)
    keep_moves(change, edit tx)
    keep_disputes(change, edit tx)
    keep_words(change, edit tx)
    keep_clocks(change, edit tx)
    keep_allowance(change, edit tx)
  }

  // These are true of the rows themselves, so a start also checks what an older build saved.
  fn invariants(before: State, after: State, edit checks: Checks) {
    State { teams, requests, .. } = after
    holders_exist = checks.keeps_rule(
      "every request is held by a team that exists",
      teams.all_changes(before.teams, (_, _, team) => team is not none)
        and requests.all_new_values(before.requests, it => it.custody.holder, id => teams.has(id)),
    )
    proved require holders_exist

    offered_teams_exist = checks.keeps_rule(
      "every offer is to a team that exists",
      requests.all_new_values(
        before.requests,
        it => it.custody.stage,
        stage => if stage is :offered(id) { teams.has(id) } else { true },
      ),
    )
    proved require offered_teams_exist

    waits_are_on_latest_steps = checks.keeps_rule(
      "an offer, a circle or a call that's waiting is its trail's latest step",
      requests.all_new_values(before.requests, it => it.custody, rules.waits_on_latest_step),
    )
    proved require waits_are_on_latest_steps

    no_needless_clocks = checks.keeps_rule(
      "no clock runs on a request that's closed or waiting for a referee",
      requests.all_new_values(before.requests, rules.is_timed_needlessly, it => not it),
    )
    proved require no_needless_clocks
  }
}

// Tests each request that was edited. One that was removed never passes. An offer whose deadline
// has come has to expire first, so `rule` starts from there.
fn Change.all_edits(self, rule: fn(Request, Request) -> Bool) -> Bool {
  @after.requests.all_changes(@before.requests, (_, earlier, later) => {
    from = earlier else return true
    later is some(to) and rule(rules.standing(from, @author.now), to)
  })
}

// Like `all_edits`, but only for the requests that someone has moved.
fn Change.all_moves(self, rule: fn(Request, Request) -> Bool) -> Bool {
  @all_edits((from, to) => to.custody == from.custody or rule(from, to))
}

// ## Requests and their moves

fn keep_record(change: Change, edit tx: Tx) {
  Change { before, after, author } = change
  requests_start_afresh = tx.keeps_rule(
    "a request starts afresh, in its sender's own name",
    after.requests.all_changes(before.requests, (_, earlier, later) => {
      earlier is not none or (later is some(request) and rules.is_fresh(request, author))
    }),
  )
  proved require requests_start_afresh

  trails_record_moves = tx.keeps_rule(
    "a request is never removed or rewritten, and its trail records each move",
    change.all_edits((from, to) => rules.is_recorded(from, to, author)),
  )
  proved require trails_record_moves
}

fn keep_moves(change: Change, edit tx: Tx) {
  Change { before, author, .. } = change
  handovers_have_consent = tx.keeps_rule(
    "a request only moves when a team accepts it or a referee assigns it",
    change.all_moves(
      (from, to) => rules.moves_by_consent(before, from.custody, to.custody, author)
    ),
  )
  proved require handovers_have_consent

  people_make_own_moves = tx.keeps_rule(
    "people only make the moves that are theirs to make",
    change.all_moves((from, to) => rules.is_their_move(before, from, to, author)),
  )
  proved require people_make_own_moves

  moves_suit_stages = tx.keeps_rule(
    "a move is only made at a stage that allows it",
    change.all_moves((from, to) => rules.is_at_right_stage(from.custody, to.custody)),
  )
  proved require moves_suit_stages

  requests_follow_trails = tx.keeps_rule(
    "a request is where its trail says that it went",
    change.all_moves((from, to) => rules.is_true_to_trail(from.custody, to.custody)),
  )
  proved require requests_follow_trails
}

// ## Referees

fn keep_assignments(change: Change, edit tx: Tx) {
  assignments_are_final = tx.keeps_rule(
    "a referee's assignment can't be passed on",
    change.all_moves((from, to) => rules.keeps_assignment(from.custody, to.custody)),
  )
  proved require assignments_are_final
}

fn keep_disputes(change: Change, edit tx: Tx) {
  circles_go_to_referee = tx.keeps_rule(
    "an offer goes to the referee exactly when its team has already had its turn",
    change.all_moves((from, to) => rules.detects_circles(from.custody, to.custody)),
  )
  proved require circles_go_to_referee

  disputes_stay_refereed = tx.keeps_rule(
    "an open request that has reached the referees is waiting for one or assigned by one",
    change.all_moves((from, to) => rules.stays_refereed(from.custody, to.custody)),
  )
  proved require disputes_stay_refereed

  reopening_resumes_disputes = tx.keeps_rule(
    "a reopened request goes to the referee exactly when it was resolved while waiting for one",
    change.all_moves((from, to) => rules.resumes_disputes(from.custody, to.custody)),
  )
  proved require reopening_resumes_disputes

  disputes_have_cause = tx.keeps_rule(
    "a request only reaches the referees by a circle, or its asker's call while it's overdue",
    change.all_moves((from, to) => rules.reaches_referee_fairly(from, to, change.author)),
  )
  proved require disputes_have_cause
}

// ## Messages and reasons

fn keep_words(change: Change, edit tx: Tx) {
  Change { before, after, author } = change
  words_are_kept = tx.keeps_rule(
    "what has been written is never changed or removed",
    after.messages.all_old_rows(before.messages, _ => false)
      and after.reasons.all_old_rows(before.reasons, _ => false),
  )
  proved require words_are_kept

  people_write_as_themselves = tx.keeps_rule(
    "people only write as themselves, where they have a part to play",
    change.all_messages((id, message) => rules.may_post(before, after, id, message, author)),
  )
  proved require people_write_as_themselves

  reasons_explain_new_steps = tx.keeps_rule(
    "a reason is only saved with the step that it explains",
    after.reasons.all_changes(before.reasons, (key, _, added) => {
      added?.owner == key.0 and rules.explains_new_step(before, after, key.0, key.1)
    }),
  )
  proved require reasons_explain_new_steps

  steps_come_with_words = tx.keeps_rule(
    "whatever needs a reason or a message is saved with one",
    after.requests.all_changes(before.requests, (id, _, later) => {
      later is some(request) and rules.comes_with_words(before, after, id, request.custody)
    }),
  )
  proved require steps_come_with_words
}

// Tests each message that was saved, with its request's id. One that was removed, or is filed under
// another request than its owner, never passes.
fn Change.all_messages(self, rule: fn(Str, Message) -> Bool) -> Bool {
  @after.messages.all_changes(@before.messages, (key, _, added) => {
    added is some(stored)
      and stored.read(private_rows.read_as(key.0)) is some(message)
      and rule(key.0, message)
  })
}

// ## Clocks

fn keep_offer_deadlines(change: Change, edit tx: Tx) {
  Change { before, after, author } = change
  offers_end_on_time = tx.keeps_rule(
    "no offer expires before its deadline, or is answered or withdrawn from then on",
    after.requests.all_changes(before.requests, (_, earlier, later) => {
      (some(from), some(to)) = (earlier, later) else return true
      rules.keeps_deadline(from.custody, to.custody, author.now)
    }),
  )
  proved require offers_end_on_time
}

fn keep_clocks(change: Change, edit tx: Tx) {
  Change { before, after, author } = change
  offers_have_deadlines = tx.keeps_rule(
    "an offer is saved with its deadline",
    change.all_moves((_, to) => rules.times_offers(before, to, author)),
  )
  proved require offers_have_deadlines

  holders_are_timed = tx.keeps_rule(
    "the holder's clock starts and stops just when it should",
    after.requests.all_changes(
      before.requests,
      (id, _, _) => rules.clocks_moves(before, after, id, author),
    )
      and change.all_messages(
        (id, message) => rules.clocks_replies(before, after, id, message, author)
      ),
  )
  proved require holders_are_timed
}

// ## The allowance

fn keep_allowance(change: Change, edit tx: Tx) {
  Change { before, after, .. } = change
  today = (copy tx.user_id, time.date(tx.now))
  sent = after.messages.total_change(before.messages, stored => {
    if stored.read(private_rows.read_as(stored.owner)) is some(message) {
      rules.cost(message)
    } else {
      0
    }
  })

  sending_is_counted = tx.keeps_rule(
    "each request and asker's reply uses one of its sender's allowance, and nothing else changes that",
    i128(after.usage.get(today) else 0) - i128(before.usage.get(today) else 0) == sent
      and after.usage.all_changes(before.usage, (key, _, _) => key == today),
  )
  proved require sending_is_counted

  nobody_exceeds_allowance = tx.keeps_rule(
    "nobody uses more than 200 in a day",
    after.usage.all_new_values(before.usage, used => used, used => used <= 200),
  )
  proved require nobody_exceeds_allowance
}

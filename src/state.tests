// These tests break each rule in `State.rules` on purpose. The mutations never do, so nothing else
// would notice if a rule were weakened or removed.

fn is_allowed(user_id: Str, role: Int = 0, make_edit: fn(edit State)) -> Bool {
  broken_rule(user_id, role, make_edit) is none
}

// Returns the first rule that's broken if `user_id` makes this edit, starting from a State with a
// team, a reason and a message.
fn broken_rule(user_id: Str, role: Int, make_edit: fn(edit State)) -> Text? {
  var before = State {}
  before.teams.insert("payroll", Team { name: "Payroll", remit: "" })
  before.reasons.insert(("1", 0), Private("1", Reason { text: "Not ours" }))
  message = Message {
    kind: :question,
    author_id: "ann",
    voice: :asker,
    text: "Help",
    time: Moment.epoch(),
  }

  before.messages.insert(("1", "a"), Private("1", message))
  var after = copy before, tx = saved_state.fake_tx(user_id, Moment.epoch(), role)
  make_edit(edit after)
  saved_state.run_rules(before, after, edit tx)
  tx.broken_rule.map(rule => "{rule.text()}")
}

test "only an admin can set someone else's name" {
  expect is_allowed("ann", current => current.names.put("ann", "Ann"))
  expect not is_allowed("bo", current => current.names.put("ann", "Ann"))
  expect is_allowed("bo", Role.admin.rank(), current => current.names.put("ann", "Ann"))
}

test "only an admin can change a team" {
  team = Team { name: "Legal", remit: "" }
  id = each("payroll", "legal")
  expect is_allowed("ann", Role.admin.rank(), current => current.teams.put(id, team))
  expect not is_allowed("ann", Role.referee.rank(), current => current.teams.put(id, team))
}

test "only an admin can change a team's agents" {
  key = ("payroll", "ann")
  agent = Agent { since: Moment.epoch() }
  expect is_allowed("ann", Role.admin.rank(), current => current.agents.put(key, agent))
  expect not is_allowed("ann", Role.referee.rank(), current => current.agents.put(key, agent))
}

test "only an admin can set the time zone" {
  expect is_allowed("ann", Role.admin.rank(), current => { current.zone = "Asia/Tokyo" })
  expect not is_allowed("ann", Role.referee.rank(), current => { current.zone = "Asia/Tokyo" })
}

test "what has been written is never changed or removed" {
  other = Private("1", Reason { text: "Something else" })
  (rule, role) =
    ("what has been written is never changed or removed", each(Role.member, Role.admin).rank())
  expect broken_rule("ann", role, current => current.reasons.put(("1", 0), other)) == rule
  expect broken_rule("ann", role, current => current.reasons.remove(("1", 0))) == rule
  expect broken_rule("ann", role, current => current.messages.remove(("1", "a"))) == rule
}

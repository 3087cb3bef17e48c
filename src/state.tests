// These break the store's rules about who sets up the office, and the one against rewriting. The
// mutations never do, so nothing else would notice if one were weakened. rules.tests has the rest.
import ./bare_state { broken_rule, message_by, save_message, save_reason, state_with }

fn is_allowed(user_id: Str, role: Role, make_edit: fn(edit State)) -> Bool {
  broken_rule(state_with(none), user_id, role, make_edit) is none
}

test "only an admin can set someone else's name" {
  expect is_allowed("ann", :member, db => db.names.put("ann", "Ann"))
  expect not is_allowed("bo", :member, db => db.names.put("ann", "Ann"))
  expect is_allowed("bo", :admin, db => db.names.put("ann", "Ann"))
}

test "only an admin can change a team" {
  team = Team { name: "Legal", remit: "" }
  id = each("a", "legal")
  expect is_allowed("ann", :admin, db => db.teams.put(id, team))
  expect not is_allowed("ann", :referee, db => db.teams.put(id, team))
}

test "only an admin can change a team's agents" {
  key = ("a", "ann")
  agent = Agent { since: Moment.epoch() }
  expect is_allowed("ann", :admin, db => db.agents.put(key, agent))
  expect not is_allowed("ann", :referee, db => db.agents.put(key, agent))
}

test "only an admin can set the time zone" {
  expect is_allowed("ann", :admin, db => { db.zone = "Asia/Tokyo" })
  expect not is_allowed("ann", :referee, db => { db.zone = "Asia/Tokyo" })
}

test "what has been written is never changed or removed" {
  var before = state_with(none)
  save_reason(edit before, 0)
  save_message(edit before, "a", message_by("ann", :question, :asker))
  other = Private("1", Reason { text: "Something else" })
  (rule, role) =
    ("what has been written is never changed or removed", each(Role.member, Role.admin))
  expect broken_rule(before, "ann", role, db => db.reasons.put(("1", 0), other)) == rule
  expect broken_rule(before, "ann", role, db => db.reasons.remove(("1", 0))) == rule
  expect broken_rule(before, "ann", role, db => db.messages.remove(("1", "a"))) == rule
}

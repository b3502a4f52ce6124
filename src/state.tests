// These tests break each rule in `State.rules` on purpose. The mutations never do, so nothing else
// would notice if a rule were weakened or removed.
import ./school { Profile }

// Pat is a planner, and everyone else is a principal.
fn is_allowed(user_id: Str, before: State, make_edit: fn(edit State)) -> Bool {
  role = if user_id == "pat" { Role.planner } else { Role.principal }
  var after = copy before, tx = saved_state.fake_tx(user_id, Moment.epoch(), role.rank())
  make_edit(edit after)
  saved_state.run_rules(before, after, edit tx)
  tx.broken_rule is none
}

fn oak() -> School {
  School { profile: Profile { name: "Oak", neighborhood: "", lowest: :grade_1, highest: :grade_2 } }
}

test "only a planner can set someone else's name" {
  expect is_allowed(each("ann", "pat"), State {}, db => db.names.put("ann", "Ann"))
  expect not is_allowed("bo", State {}, db => db.names.put("ann", "Ann"))
}

test "only a planner changes a school" {
  expect is_allowed("pat", State {}, db => db.schools.put("oak", oak()))
  expect not is_allowed("ann", State {}, db => db.schools.put("oak", oak()))
}

test "only a planner changes the district's settings" {
  expect is_allowed("pat", State {}, db => { db.district.departures.by_grade[0] = 5 })
  expect not is_allowed("ann", State {}, db => { db.district.departures.by_grade[0] = 5 })
}

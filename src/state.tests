// These tests break each rule on purpose. The mutations never do, so nothing else would notice if
// one were weakened or removed.
import ../share/plan { mill_lane }

fn sample_state() -> State {
  var sample = State {}
  sample.streets.insert("mill", Street { plan: mill_lane() })
  sample
}

// Returns whether the rules let `user_id` make this edit to the sample.
fn is_allowed(user_id: Str, role: Role, make_edit: fn(edit State)) -> Bool {
  before = sample_state()
  var after = copy before, tx = saved_state.fake_tx(user_id, Moment.epoch(), role.rank())
  make_edit(edit after)
  saved_state.run_rules(before, after, edit tx)
  tx.broken_rule is none
}

test "only a supervisor can set someone else's name" {
  expect is_allowed("ann", :crew, current => current.names.put("ann", "Ann"))
  expect not is_allowed("bo", :crew, current => current.names.put("ann", "Ann"))
  expect is_allowed("bo", :supervisor, current => current.names.put("ann", "Ann"))
}

test "only a supervisor can change the streets" {
  role: Role = each(:crew, :supervisor, :admin)
  renamed = Street { plan: Plan { ..mill_lane(), name: "Mill Road" } }
  may = role != :crew
  expect is_allowed("bo", role, current => current.streets.put(each("mill", "new"), renamed)) == may
  expect is_allowed("bo", role, current => current.streets.remove("mill")) == may
}

test "no two manholes of a street share a name" {
  looped = Plan { ..mill_lane(), top_manhole: each("B", "d") }
  expect not is_allowed("bo", :admin, current => current.streets.put("mill", Street {
    plan: looped,
  }))
}

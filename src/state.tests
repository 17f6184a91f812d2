// These tests break each rule on purpose. The mutations never do, so nothing else would notice if
// one were weakened or removed.
import ../share/plan { Leg, Meters, mill_lane }
import ../share/run { report }

fn run_by(crew_id: Str) -> Run {
  Run { report: report("A>B", 30), crew_id, logged_at: Moment.epoch() }
}

fn withdrawn(saved: Run) -> Run { Run { ..saved, withdrawn_at: Moment.epoch() + 1h } }

fn struck(saved: Run, supervisor_id: Str, struck_at: Moment = Moment.epoch()) -> Run {
  Run { ..saved, strike: Strike { supervisor_id, struck_at, reason: "Wrong street" } }
}

fn mill_road() -> Plan { Plan { ..mill_lane(), name: "Mill Road" } }

fn entry(supervisor_id: Str, before: Plan, after: Plan) -> Correction {
  Correction { supervisor_id, corrected_at: Moment.epoch(), before, after }
}

// Gives a street a new plan, with the entry that Bo would have to make for it.
fn correct(edit current: State, id: Str, plan: Plan) {
  before = current.streets.get(id) else panic("it's in the sample")
  revise(edit current, id, :edited, before.edited(plan))
}

fn revise(edit current: State, id: Str, action: Action, street: Street) {
  before = current.streets.get(id)?.plan else panic("it's in the sample")
  made = Correction { ..entry("bo", before, street.plan), action }
  current.corrections.put((id, current.corrections.count_under(id)), made)
  current.streets.put(id, street)
}

fn remove_mill_road(edit current: State) {
  current.streets.remove("road")
  current.corrections.remove(("road", 0))
}

// Ann has logged three runs in Mill Lane. She withdrew the second, and Sue struck out the one
// after. Mill Road has none, and got its name by a correction.
fn sample_state() -> State {
  var sample = State {}
  sample.names.insert("cy", "Cy Day")
  sample.streets.insert("mill", Street { plan: mill_lane() })
  sample.streets.insert("road", Street { plan: mill_road() })
  sample.corrections.insert(("road", 0), entry("sue", mill_lane(), mill_road()))
  sample.runs.insert(("mill", "1"), run_by("ann"))
  sample.runs.insert(("mill", "2"), withdrawn(run_by("ann")))
  sample.runs.insert(("mill", "struck"), struck(run_by("ann"), "sue"))
  sample
}

// Returns whether the rules let `user_id` make this edit to the sample.
fn is_allowed(user_id: Str, role: Role, make_edit: fn(edit State)) -> Bool {
  before = sample_state()
  var after = copy before, tx = saved_state.fake_tx(user_id, Moment.epoch(), role.rank())
  make_edit(edit after)
  saved_state.run_rules(before, after, edit tx)
  tx.broken_rule is none
}

test "only a supervisor can set someone else's name" {
  expect is_allowed("ann", :crew, current => current.names.put("ann", "Ann"))
  expect not is_allowed("bo", :crew, current => current.names.put("ann", "Ann"))
  expect is_allowed("bo", :supervisor, current => current.names.put("ann", "Ann"))
}

test "nobody is given a name that looks like another's" {
  (name, is_fine) = each(("Cy Day", false), ("cy  day", false), ("Cy Days", true))
  expect is_allowed("bo", :admin, current => current.names.put("bo", name)) == is_fine
  expect is_allowed("cy", :crew, current => current.names.put("cy", name))
}

test "no new name has an invisible character" {
  (name, is_fine) = each(("Q", true), ("Q\u{200e}", false))
  expect is_allowed("bo", :crew, current => current.names.put("bo", name)) == is_fine
  for plan in [
    Plan { ..mill_road(), name },
    Plan { ..mill_lane(), name: "New", top_manhole: name },
  ] {
    expect is_allowed("bo", :admin, current => current.streets.put("new", Street { plan }))
      == is_fine
    expect is_allowed("bo", :admin, current => correct(edit current, "road", plan)) == is_fine
  }
}

test "only a supervisor can change the streets" {
  role: Role = each(:crew, :supervisor, :admin)
  renamed = Plan { ..mill_lane(), name: "Mill Way" }
  may = role != :crew
  expect is_allowed("bo", role, current => current.streets.put("new", Street { plan: renamed }))
    == may
  expect is_allowed("bo", role, current => correct(edit current, "mill", renamed)) == may
  expect is_allowed("bo", role, remove_mill_road) == may
}

test "a street's plan never changes without an entry that says who changed it, and how" {
  renamed = Plan { ..mill_lane(), name: "Mill Way" }
  truth = entry("bo", mill_road(), renamed)
  entries: List<Correction?> = [
    truth,
    none,
    Correction { ..truth, supervisor_id: "sue" },
    Correction { ..truth, corrected_at: Moment.epoch() + 1h },
    Correction { ..truth, before: mill_lane() },
    Correction { ..truth, after: mill_lane() },
  ]

  for made in entries {
    expect (made == truth) == is_allowed("bo", :admin, current => {
      current.streets.put("road", Street { plan: renamed })
      if made is some(it) { current.corrections.put(("road", 1), it) }
    })
  }
}

test "an entry is never changed or made up, and goes just when its street does" {
  (key, made_up) =
    each((0, entry("bo", mill_lane(), mill_road())), (1, entry("bo", mill_road(), mill_road())))
  expect not is_allowed("bo", :admin, current => current.corrections.put(("road", key), made_up))
  expect not is_allowed("sue", :admin, current => current.corrections.remove(("road", 0)))
  expect not is_allowed("bo", :admin, current => current.streets.remove("road"))
}

test "no two manholes of a street share a name" {
  looped = Plan { ..mill_lane(), name: "Loop", top_manhole: each("B", "d") }
  expect not is_allowed("bo", :admin, current => correct(edit current, "road", looped))
}

test "nobody logs a run in another crew's name" {
  expect is_allowed("bo", :crew, current => current.runs.put(("mill", "3"), run_by("bo")))
  expect not is_allowed("bo", :admin, current => current.runs.put(("mill", "3"), run_by("ann")))
}

test "nobody alters or removes what another crew entered" {
  taken_back = withdrawn(run_by("ann"))
  expect is_allowed("ann", :crew, current => current.runs.put(("mill", "1"), taken_back))
  expect not is_allowed("bo", :admin, current => current.runs.put(("mill", "1"), taken_back))
  shortened = struck(Run { ..run_by("ann"), report: report("A>B", 29) }, "bo")
  expect not is_allowed("bo", :admin, current => current.runs.put(("mill", "1"), shortened))
  expect is_allowed("ann", :admin, remove_mill_lane)
  expect not is_allowed("bo", :admin, remove_mill_lane)
}

fn remove_mill_lane(edit current: State) {
  current.streets.remove("mill")
  for id in ["1", "2", "struck"] { current.runs.remove(("mill", id)) }
}

fn may_put(user_id: Str, role: Role, id: Str, saved: Run) -> Bool {
  is_allowed(user_id, role, current => current.runs.put(("mill", id), saved))
}

test "only a supervisor strikes out a run, in their own name" {
  (user_id, role) = (each("ann", "bo"), each(Role.crew, :supervisor, :admin))
  expect may_put(user_id, role, "1", struck(run_by("ann"), user_id)) == (role != :crew)
  expect may_put(user_id, role, "3", struck(run_by(user_id), user_id)) == (role != :crew)
  expect not may_put(user_id, role, "1", struck(run_by("ann"), "sue"))
  expect not may_put(user_id, role, "1", struck(run_by("ann"), user_id, Moment.epoch() + 1h))
}

test "the first withdrawal or strike of a run stands" {
  saved = run_by("ann")
  expect not may_put("sue", :admin, "struck", saved)
  expect not may_put("bo", :admin, "struck", struck(saved, "bo"))
  expect not may_put("ann", :crew, "struck", withdrawn(struck(saved, "sue")))
  expect not may_put("sue", :admin, "2", struck(withdrawn(saved), "sue"))
  expect not may_put("ann", :admin, "1", struck(withdrawn(saved), "ann"))
}

test "a run is never rewritten, and is only removed with its street" {
  shortened = Run { ..run_by("ann"), report: report("A>B", 29) }
  expect not is_allowed("ann", :crew, current => current.runs.put(("mill", "1"), shortened))
  expect not is_allowed("ann", :crew, current => current.runs.put(("mill", "2"), run_by("ann")))
  expect not is_allowed("ann", :crew, current => current.runs.remove(("mill", "1")))
}

test "a new run fits a pipe of its street" {
  misfit = Run { ..run_by("bo"), report: each(report("B>A", 40.1), report("A>C", 1)) }
  expect not is_allowed("bo", :crew, current => current.runs.put(("mill", "3"), misfit))
  expect not is_allowed("bo", :crew, current => current.runs.put(("nowhere", "3"), run_by("bo")))
}

test "no change to a street leaves a run without its pipe" {
  (tenths, top_manhole, is_fine) = each((300, "A", true), (299, "A", false), (400, "Z", false))
  changed = Plan {
    name: "Mill Lane",
    top_manhole,
    legs: [Leg { id: 1, length: Meters.units(tenths), manhole: "B" }],
  }

  expect is_allowed("bo", :admin, current => correct(edit current, "mill", changed)) == is_fine
  expect not is_allowed("bo", :admin, current => current.streets.remove("mill"))
}

test "only an edit moves a manhole, and an edit goes by names" {
  renamed = Street { plan: mill_road() }.renamed(1, "X")
  var moved = copy renamed, swapped = copy renamed
  moved.plan.legs[2].length = 61
  swapped.tags.swap(0, 1)
  attempts: List<(Action, Street, Bool)> = [
    (:renamed(1), renamed, true),
    (:renamed(1), moved, false),
    (:renamed(1), swapped, false),
    (:renamed(1), Street { plan: renamed.plan }, false),
    (:edited, Street { plan: mill_road() }.edited(renamed.plan), true),
    (:edited, renamed, false),
    (:edited, Street { ..swapped, plan: Plan { ..mill_road(), name: "Mill Way" } }, false),
  ]

  for (action, street, is_fine) in attempts {
    expect is_allowed("bo", :admin, current => revise(edit current, "road", action, street))
      == is_fine
  }

  unlisted = Street { ..swapped, plan: mill_road() }
  expect not is_allowed("bo", :admin, current => current.streets.put("road", unlisted))
}

test "a new manhole or name is never taken for an earlier one" {
  road = Street { plan: mill_road() }
  renamed = road.renamed(1, "X")
  var unmarked = copy renamed
  unmarked.tags[1].name_version = each(0, 2)
  attempts: List<(Action, Street, Bool)> = [
    (:edited, road.edited(renamed.plan), true),
    (:edited, Street { plan: renamed.plan }, false),
    (:edited, Street { plan: renamed.plan, era: 1 }, false),
    (:renamed(1), renamed, true),
    (:renamed(1), unmarked, false),
  ]

  for (action, street, is_fine) in attempts {
    expect is_allowed("bo", :admin, current => revise(edit current, "road", action, street))
      == is_fine
  }
}

fn ends(from: Str, toward: Str) -> Ends {
  Ends { from: ManholeId { first_name: from }, toward: ManholeId { first_name: toward } }
}

test "a run is tied to the manholes that it names, for good" {
  (meant, is_fine) = each((ends("A", "B"), true), (ends("B", "A"), false), (ends("A", "C"), false))
  expect may_put("bo", :crew, "3", Run { ..run_by("bo"), meant }) == is_fine
  expect not may_put("ann", :admin, "1", Run { ..run_by("ann"), meant })
}

test "a manhole comes between those of a run that counts only by being put in, and moves no other" {
  split = Street { plan: mill_lane() }.split(0, 10, "X")
  var moved = copy split
  moved.plan.legs[0].length = 11
  expect is_allowed("bo", :admin, current => revise(edit current, "mill", :put_in(1), split))
  expect not is_allowed("bo", :admin, current => revise(edit current, "mill", :put_in(1), moved))
  expect not is_allowed("bo", :admin, current => correct(edit current, "mill", split.plan))
}

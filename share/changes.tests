import ./plan { Leg, Meters, mill_lane }

fn pipe(upper: Str, lower: Str, length: Length) -> Pipe { Pipe { upper, lower, length } }

test "a new name, a new length and a new pipe are all listed" {
  var after = Plan { ..mill_lane(), name: "mill lane" }
  after.legs[1].length = 26
  after.legs.push(Leg { id: 4, length: 9, manhole: "E" })
  expect between(mill_lane(), after) == [
    :renamed("Mill Lane", "mill lane"), :resized(pipe("B", "C", 25.5), 26),
    :added(pipe("D", "E", 9)),
  ]
}

test "taking out a row in the middle replaces two pipes by one" {
  var after = mill_lane()
  _ = after.legs.remove(1)
  expect between(mill_lane(), after)
    == [:removed(pipe("B", "C", 25.5)), :removed(pipe("C", "D", 60)), :added(pipe("B", "D", 60))]
}

test "a manhole's new name makes its pipe a new one" {
  expect between(mill_lane(), Plan { ..mill_lane(), top_manhole: "Z" })
    == [:removed(pipe("A", "B", 40)), :added(pipe("Z", "B", 40))]
}

// Every street of one or two pipes, of 1 m or 2 m, among three manholes.
fn small_streets() -> List<Plan> {
  var streets = List<Plan>()
  for [top, middle, bottom] in [
    ["A", "B", "C"],
    ["A", "C", "B"],
    ["B", "A", "C"],
    ["B", "C", "A"],
    ["C", "A", "B"],
    ["C", "B", "A"],
  ] {
    for first in [Length(1), 2] {
      leg = Leg { id: streets.size, length: first, manhole: middle }
      streets.push(Plan { name: "Mill Lane", top_manhole: top, legs: [leg] })
      for second in [Length(1), 2] {
        legs: List<Leg> = [leg, Leg { id: -1, length: second, manhole: bottom }]
        streets.push(Plan { name: "Mill Lane", top_manhole: top, legs })
      }
    }
  }

  streets
}

fn gain(change: Change) -> Meters {
  match change {
    :renamed(_, _) | :put_in(_, _) | :manhole_renamed(_, _) => 0
    :added(it) => it.length
    :removed(it) => -it.length
    :resized(it, to) => to - it.length
  }
}

test "the changes account for the street's length, and there are none only if its pipes are the same" {
  for before in small_streets() {
    for after in small_streets() {
      found = between(before, after)
      expect before.length() + found.sum(gain) == after.length()
      expect found.is_empty() == (before.pipes() == after.pipes())
    }
  }
}

// Its pipes are A to B, 40 m; B to C, 25.5 m; and C to D, 60 m.
pub fn mill_lane() -> Plan {
  Plan {
    name: "Mill Lane",
    top_manhole: "A",
    legs: [
      Leg { id: 1, length: 40, manhole: "B" },
      Leg { id: 2, length: 25.5, manhole: "C" },
      Leg { id: 3, length: 60, manhole: "D" },
    ],
  }
}

test "each pipe starts at the manhole where the one above it ends" {
  pipes = mill_lane().pipes().map(pipe => "{pipe.name()}, {meters(pipe.length)}")
  expect pipes == ["A to B, 40.0 m", "B to C, 25.5 m", "C to D, 60.0 m"]
  expect mill_lane().manholes() == ["A", "B", "C", "D"]
}

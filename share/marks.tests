import ./run { report }

fn marks_for(reports: [Report]) -> List<Mark> {
  of_pipe(Pipe { upper: "A", lower: "B", length: 40 }, reports)
}

test "a blockage that's hit from both ends has one mark, with the latest note" {
  first = Report { ..report("A>B", 12.5), note: "Fine roots" }
  second = Report { ..report("B>A", 27.5), note: "Tap root" }
  expect marks_for([first, second, report("A>B", 12.5)]) == [
    Mark {
      at: 12.5,
      stop: :roots,
      is_hit_from_upper: true,
      is_hit_from_lower: true,
      note: "Tap root",
    },
  ]
}

test "marks go from left to right, and different blockages keep their own" {
  found =
    marks_for([report("B>A", 10), report("A>B", 30, :grease), report("A>B", 2), report("B>C", 1)])
  expect found.map(it => "{it.at} {it.stop.name}") == ["2.0 roots", "30.0 roots", "30.0 grease"]
  expect found.all(it => not it.is_passed)
}

test "a blockage is passed only by a run that came later and went beyond it" {
  (blocked, through) = (report("A>B", 12.5), report("B>A", 40, :far_manhole))
  expect marks_for([blocked, through]).map(it => it.is_passed) == [true]
  expect marks_for([through, blocked]).map(it => it.is_passed) == [false]
  expect marks_for([blocked, through, blocked]).map(it => it.is_passed) == [false]
  expect marks_for([report("A>B", 0), through]).map(it => it.is_passed) == [true]
  expect marks_for([blocked, report("A>B", 12.6)]).map(it => it.is_passed) == [true, false]
  expect marks_for([blocked, report("B>A", 27.6)]).map(it => it.is_passed) == [false, true]
  expect marks_for([blocked, report("B>A", 27.4)]).map(it => it.is_passed) == [false, false]
}

test "running out of cable is marked only until a run goes further" {
  short_cable = report("A>B", 20, :equipment)
  expect marks_for([short_cable]).size == 1
  expect marks_for([short_cable, report("A>B", 40, :far_manhole)]).is_empty()
}

import ./course { placed }
import ./plan { mill_lane }
import ./run { report }

// Mill Lane's first pipe is 40 m long.
fn covered_by(reports: [Report]) -> Coverage {
  Coverage.of(mill_lane().sections()[0], placed(mill_lane(), reports))
}

test "a pipe with no runs of its own is one gap" {
  coverage = covered_by([report("B>C", 10), report("C>B", 10)])
  expect coverage.gap() == Stretch { start: 0, end: 40 } and coverage.seen_stretches().is_empty()
  expect coverage.upper_reach is none and coverage.lower_reach is none
}

test "runs that fall short leave a gap between the furthest from each end" {
  coverage = covered_by([report("A>B", 12.5), report("B>A", 8), report("A>B", 3), report("B>A", 9)])
  expect coverage.gap() == Stretch { start: 12.5, end: 31 } and coverage.unseen() == 18.5
  expect coverage.seen_stretches()
    == [Stretch { start: 0, end: 12.5 }, Stretch { start: 31, end: 40 }]
}

test "runs meet when their distances add up to the pipe, and not a tenth sooner" {
  expect covered_by([report("A>B", 12.5), report("B>A", 27.4)]).unseen() == 0.1
  touching = covered_by([report("A>B", 12.5), report("B>A", 27.5)])
  expect touching.gap() is none and touching.overlap() is none
  crossing = covered_by([report("A>B", 12.5), report("B>A", 30)])
  expect crossing.unseen() == 0 and crossing.overlap() == Stretch { start: 10, end: 12.5 }
}

test "a run of 0 m sees nothing, but shows that its end was tried" {
  coverage = covered_by([report("B>A", 0)])
  expect coverage.unseen() == 40 and coverage.lower_reach == 0 and coverage.upper_reach is none
}

test "a run from further along the street reads as one from the manhole where it came in" {
  expect covered_by([report("D>A", 85.5)]).lower_reach is none
  expect covered_by([report("D>A", 90)]).lower_reach == 4.5
  expect covered_by([report("A>C", 50)]).upper_reach == 40
}

type Tenths = Int where 0 <= it <= 400

test "the unseen length matches painting each run onto the pipe" (runs: List<(Bool, Tenths)>) {
  var is_painted = List.filled(400, false), reports = List<Report>()
  for (is_down, tenths) in runs {
    reports.push(report(if is_down { "A>B" } else { "B>A" }, Meters.units(tenths)))
    for step in 0..tenths {
      is_painted[if is_down { step } else { 399 - step }] = true
    }
  }

  expect covered_by(reports).unseen().units == is_painted.count(it => not it)
}

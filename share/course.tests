import ./plan { Leg, Plan, mill_lane }
import ./run { report }

// Finds each run's manholes by their names, which needn't be neighbors.
pub fn placed(street: Plan, reports: [Report]) -> List<Course> {
  positions = Map.of(street.sections(), it => (copy it.pipe.lower, it.bottom()))
  reports.map(it => {
    Course(Span { start: positions.get(it.from) else 0, goal: positions.get(it.toward) else 0 }, it)
  })
}

// Mill Lane's pipes are 40 m, 25.5 m and 60 m long.
fn pieces(reported: Report, street: Plan = mill_lane()) -> List<Text> {
  course = copy placed(street, [reported])[0]
  entered = street.sections().filter(it => course.lies_in(it))
  entered.map(it => "{it.pipe.name()} {course.reach(it)}")
}

test "a run lies in each pipe that it got into" {
  expect pieces(report("A>D", 70)) == ["A to B 40.0", "B to C 25.5", "C to D 4.5"]
  expect pieces(report("D>A", 60.1)) == ["B to C 0.1", "C to D 60.0"]
  expect pieces(report("B>D", 3)) == ["B to C 3.0"]
}

test "a run that stopped at a manhole lies only in the pipe that it came along" {
  expect pieces(report("A>C", 40)) == ["A to B 40.0"]
  expect pieces(report("C>A", 25.5)) == ["B to C 25.5"]
  expect pieces(report("B>D", 0)) == ["B to C 0.0"] and pieces(report("C>A", 0)) == ["B to C 0.0"]
}

test "a run that reached the far manhole lies in every pipe up to there, whatever it reads" {
  legs: List<Leg> = [
    Leg { id: 1, length: 0.3, manhole: "B" },
    Leg { id: 2, length: 27, manhole: "C" },
    Leg { id: 3, length: 0.2, manhole: "D" },
  ]
  (street, route) = (Plan { ..mill_lane(), legs }, each("A>D", "D>A"))
  expect pieces(report(route, 26.5, :far_manhole), street)
    == ["A to B 0.3", "B to C 27.0", "C to D 0.2"]
  expect pieces(report("A>D", 26.5), street) == ["A to B 0.3", "B to C 26.2"]
}

test "a through run that no longer fits its manholes lies only as far as it reads" {
  expect pieces(report("A>D", 50, :far_manhole)) == ["A to B 40.0", "B to C 10.0"]
}

test "a run has to fit between its manholes, and within 1.0 m in all if it reached the far one" {
  route = each("A>C", "C>A")
  tried = [
    (Distance(65.4), Stop.roots),
    (65.5, :roots),
    (65.6, :roots),
    (64.4, :far_manhole),
    (64.5, :far_manhole),
    (65.4, :far_manhole),
    (65.5, :far_manhole),
    (65.6, :far_manhole),
  ]
  expect placed(mill_lane(), tried.map(it => report(route, it.0, it.1))).map(it => it.fits())
    == [true, true, false, false, true, true, true, false]
}

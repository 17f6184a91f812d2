import ./course { placed }
import ./plan { Leg, Plan, mill_lane }
import ./run { Report, Stop, report }

pub fn surveyed(reports: [Report]) -> Survey {
  Survey.of(Street { plan: mill_lane() }, placed(mill_lane(), reports))
}

test "the longest gap is the longest that's left, and not the longest pipe" {
  found = surveyed([report("A>B", 5), report("C>D", 30), report("D>C", 20), report("C>D", 25)])
  expect found.length() == 125.5 and found.unseen() == 70.5 and found.run_count == 4
  expect found.unfinished().map(it => "{it.pipe.name()} {it.unseen()}")
    == ["A to B 35.0", "B to C 25.5", "C to D 10.0"]
}

test "a run counts in each pipe that it lies in, and once in the street" {
  found = surveyed([report("A>D", 41), report("C>B", 1)])
  expect found.pipes.map(it => it.run_count) == [1, 2, 0] and found.run_count == 2
}

test "of two equal gaps, the one nearer the top of the street is named" {
  expect surveyed([report("D>C", 20)]).longest_gap()?.pipe.name() == "A to B"
}

test "a percentage is rounded, but never to all or nothing" {
  expect percent(1, 3) == 33 and percent(2, 3) == 67
  expect percent(0.1, 1_000) == 1 and percent(999.9, 1_000) == 99
}

type Flood =
  | further_each_time
  | shorter_each_time
  | from_both_ends
  | at_one_spot
  | in_every_pipe
  | through_every_pipe

fn Flood.run(self, number: Int) -> Report {
  (tenths, stop) = (number % 10_000, Stop.all.filter(it => it.is_blockage)[number / 10_000])
  (route, distance) = match self {
    :further_each_time => ("0>1", tenths)
    :shorter_each_time => ("0>1", 10_000 - tenths)
    :from_both_ends => (if number % 2 == 0 { "0>1" } else { "1>0" }, tenths)
    :at_one_spot => ("0>1", 5)
    :in_every_pipe => ("{number % 50}>{number % 50 + 1}", tenths)
    :through_every_pipe => ("0>50", 500_000 - tenths)
  }

  report(route, Meters.units(distance), stop)
}

// Work that grew with the square of the runs would take far longer than a test is allowed.
test "no pattern of runs makes the largest street slow to work out" {
  flood = Flood.all[each(0..Flood.all.size)]
  legs = List.filled_by(50, id => Leg { id, length: 1_000, manhole: "{id + 1}" })
  reports = List.filled_by(70_000, number => flood.run(number))
  street = Plan { name: "Long Road", top_manhole: "0", legs }
  found = Survey.of(Street { plan: street }, placed(street, reports))
  expect found.run_count == 70_000
  expect found.pipes.sum(it => it.marks.size) == if flood is :at_one_spot { 7 } else { 70_000 }
}

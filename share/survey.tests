import ./plan { mill_lane }
import ./run { report }

pub fn surveyed(reports: [Report]) -> Survey { Survey.of(mill_lane(), reports) }

test "the longest gap is the longest that's left, and not the longest pipe" {
  found = surveyed([report("A>B", 5), report("C>D", 30), report("D>C", 20), report("C>D", 25)])
  expect found.length() == 125.5 and found.unseen() == 70.5 and found.run_count() == 4
  expect found.unfinished().map(it => "{it.pipe.name()} {it.unseen()}")
    == ["A to B 35.0", "B to C 25.5", "C to D 10.0"]
}

test "of two equal gaps, the one nearer the top of the street is named" {
  expect surveyed([report("D>C", 20)]).longest_gap()?.pipe.name() == "A to B"
}

test "a percentage is rounded, but never to all or nothing" {
  expect percent(1, 3) == 33 and percent(2, 3) == 67
  expect percent(0.1, 1_000) == 1 and percent(999.9, 1_000) == 99
}

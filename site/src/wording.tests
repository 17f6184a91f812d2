import ../../share/plan { Leg, Length, Plan }
import ../../share/run { Report, report }
import ../../share/survey { surveyed }

fn with_first_two_pipes_seen(more: [Report]) -> Survey {
  surveyed([report("A>B", 40, :far_manhole), report("C>B", 25.5, :far_manhole)] + more)
}

test "the headline for a street that nobody has started" {
  found = surveyed([])
  expect headline(found)
    == "All 125.5 m of Mill Lane remains unseen, with the longest gap between C and D"
  expect standfirst(found)
    == "That is 100% of its 125.5 m of pipe. The longest gap is 60.0 m long, and takes in the whole pipe."
}

test "the headline for several gaps, of which two tie" {
  found = surveyed([report("A>B", 10), report("D>C", 30)])
  expect headline(found)
    == "85.5 m of Mill Lane remains unseen, with the longest gap between A and B"
  expect standfirst(found)
    == "That is 68% of its 125.5 m of pipe. The longest gap is 30.0 m long, and ends at B. One other is just as long."
}

// A street with no runs, whose manholes are 0, 1, 2 and so on.
fn unseen_street(lengths: [Length]) -> Survey {
  legs = List.filled_by(lengths.size, id => Leg { id, length: lengths[id], manhole: "{id + 1}" })
  Survey.of(Street { plan: Plan { name: "Mill Lane", top_manhole: "0", legs } }, [])
}

test "gaps as long as the longest are counted, and the one furthest upstream is named" {
  found = unseen_street([5, 30, 29.9, 30, 5, 30])
  expect headline(found).ends_with("with the longest gap between 1 and 2")
  expect standfirst(found).ends_with("takes in the whole pipe. 2 others are just as long.")
  expect standfirst(unseen_street([30, 30, 30, 30])).ends_with("pipe. 3 others are just as long.")
  expect standfirst(unseen_street([5, 30, 5])).ends_with("takes in the whole pipe.")
}

test "the headline for a street of one pipe" {
  expect headline(unseen_street([8]))
    == "8.0 m of Mill Lane remains unseen, all of it between 0 and 1"
}

test "the headline for one last gap, however small" {
  found = with_first_two_pipes_seen([report("C>D", 20), report("D>C", 39.9)])
  expect headline(found) == "0.1 m of Mill Lane remains unseen, all of it between C and D"
  expect standfirst(found)
    == "That is 1% of its 125.5 m of pipe. The gap is 0.1 m long, and starts 20.0 m from C."
  expect standfirst(with_first_two_pipes_seen([report("D>C", 9)])).ends_with("starts at C.")
}

test "the headline for a finished street" {
  found = with_first_two_pipes_seen([report("C>D", 20), report("D>C", 40)])
  expect headline(found) == "All 125.5 m of Mill Lane has been seen"
  expect standfirst(found) == "Every pipe is inked from manhole to manhole, after 4 runs."
}

fn verdict_on(reports: [Report]) -> Text { verdict(surveyed(reports).pipes[0].coverage) }

test "a pipe's verdict says whether its runs met" {
  expect verdict_on([]) == "40.0 m unseen. No camera has been in yet."
  expect verdict_on([report("A>B", 15)]) == "25.0 m unseen. Not yet tried from B."
  expect verdict_on([report("B>A", 0)]) == "40.0 m unseen. Not yet tried from A."
  expect verdict_on([report("A>B", 15), report("B>A", 24.9)])
    == "0.1 m unseen. The runs didn't meet."
  expect verdict_on([report("A>B", 15), report("B>A", 25)])
    == "The runs met exactly, 15.0 m from A."
  expect verdict_on([report("A>B", 15), report("B>A", 27)]) == "The runs met, and overlap by 2.0 m."
  expect verdict_on([report("A>B", 40, :far_manhole)]) == "Seen right through from A."
  expect verdict_on([report("A>B", 15), report("B>A", 40)]) == "Seen right through from B."
}

test "a run's effect counts only what nobody has seen" {
  covered = copy surveyed([report("A>B", 15)]).pipes[0].coverage
  expect effect(covered, report("A>B", 15))
    == "This run adds nothing that hasn't been seen already."
  expect effect(covered, report("A>B", 16))
    == "This run adds 1.0 m that nobody has seen, and leaves 24.0 m."
  expect effect(covered, report("B>A", 24.9)).ends_with("and leaves 0.1 m.")
  expect effect(covered, report("B>A", 25)).ends_with("and finishes the pipe.")
}

test "a through run's effect is the rest of the pipe, if its reading is near enough" {
  covered = copy surveyed([report("A>B", 15)]).pipes[0].coverage
  expect effect(covered, report("A>B", 39, :far_manhole))
    == "This run adds 25.0 m that nobody has seen, and finishes the pipe."
  expect effect(covered, report("A>B", 38.9, :far_manhole))
    == "38.9 m is too short to reach B, which is 40.0 m away."
  expect effect(covered, report("A>B", 40.1, :far_manhole))
    == "40.1 m won't fit in a pipe of 40.0 m."
}

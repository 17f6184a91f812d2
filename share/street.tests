// These compare a street's summary before and after, without asking what either should be.
import ./course { Course }
import ./plan { Meters, mill_lane }
import ./survey { Survey }

// There are few spots and few kinds of stop, so that runs and new manholes often share a spot.
type Tens = Int where 0 <= it <= 4
type Kind = roots | gas_main | brick | cable | through

data Trip { is_lower_pipe: Bool, is_down: Bool, tens: Tens, kind: Kind }

fn two_pipes() -> Street {
  legs: List<Leg> = [
    Leg { id: 1, length: 40, manhole: "B" },
    Leg { id: 2, length: 40, manhole: "C" },
  ]
  Street { plan: Plan { ..mill_lane(), legs } }
}

fn Trip.course(self, street: Street) -> Course {
  names = if @is_lower_pipe { ["B", "C"] } else { ["A", "B"] }
  ids = names.map(first_name => ManholeId { first_name })
  ends = if @is_down {
    Ends { from: ids[0], toward: ids[1] }
  } else {
    Ends { from: ids[1], toward: ids[0] }
  }

  Course {
    span: ends.span(street.stations()) else panic("no manhole was taken out"),
    distance: if @kind is :through {
      Meters.units([390, 391, 395, 399, 400][@tens])
    } else {
      Meters.units(@tens * 100)
    },
    stop: match @kind {
      :roots => :roots
      :gas_main | :brick => :other
      :cable => :equipment
      :through => :far_manhole
    },
    note: @kind.name,
  }
}

// What's inked in the middle of each 10 m of the street, and each pin's spot, words and color.
fn what_was_seen(street: Street, trips: [Trip]) -> (List<Bool>, List<Text>) {
  found = Survey.of(street, trips.map(it => it.course(street)))
  var inked = List<Bool>(), pins = Set<Text>(), top: Meters = 0
  for pipe in found.pipes {
    for at in 50..pipe.coverage.pipe.length.units by 100 {
      inked.push(pipe.coverage.seen_stretches().any(it => it.start.units < at < it.end.units))
    }

    for mark in pipe.marks { pins.add("{top + mark.at} {mark.note} {mark.is_passed}") }
    top += pipe.coverage.pipe.length
  }

  (inked, pins.into_list().sorted())
}

fn expect_no_change(trips: [Trip], first: Int) {
  var street = two_pipes()
  expected = what_was_seen(street, trips)

  // This goes on until there's a manhole every 10 m.
  for step in 0..6 {
    at = Meters.units([100, 200, 300, 500, 600, 700][(first + step) % 6])
    sections = street.plan.sections()
    pipe = sections.find_where(it => at < it.bottom()) else panic("that's inside the street")
    street = street.split(pipe, at - sections[pipe].top, "N{step}")
    expect what_was_seen(street, trips) == expected
    street = street.renamed(pipe, "R{step}")
    expect what_was_seen(street, trips) == expected
  }
}

test "putting in and renaming manholes changes no ink, and no pin's spot or color" (
  trips: List<Trip>,
  first: u8,
) {
  expect_no_change(trips, Int(first))
}

test "a new or renamed manhole changes no ink or pin of any three runs to roots or right through" {
  var trips = List<Trip>()
  for is_down in [true, false] {
    trips.push(Trip { is_lower_pipe: false, is_down, tens: 4, kind: :through })
    for tens in 0..=4 {
      trips.push(Trip { is_lower_pipe: false, is_down, tens, kind: :roots })
    }
  }

  for first in trips {
    for second in trips {
      for third in trips { expect_no_change([first, second, third], 1) }
    }
  }
}

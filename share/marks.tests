import ./course { placed }
import ./plan { Leg, Plan, mill_lane }
import ./run { Report, report }

// Mill Lane's first pipe is 40 m long, and its second is 25.5 m.
fn marks_for(reports: [Report], pipe: Int = 0) -> List<Mark> {
  of_pipe(mill_lane().sections()[pipe], placed(mill_lane(), reports))
}

test "a blockage that's hit from both ends has one mark, with the latest note" {
  first = Report { ..report("A>B", 12.5), note: "Fine roots" }
  second = Report { ..report("B>A", 27.5), note: "Tap root" }
  expect marks_for([first, second, report("A>B", 12.5)]) == [
    Mark {
      at: 12.5,
      stop: :roots,
      is_hit_from_upper: true,
      is_hit_from_lower: true,
      note: "Tap root",
    },
  ]
}

test "marks go from left to right, and different blockages keep their own" {
  found =
    marks_for([report("B>A", 10), report("A>B", 30, :grease), report("A>B", 2), report("B>C", 1)])
  expect found.map(it => "{it.at} {it.stop.name}") == ["2.0 roots", "30.0 roots", "30.0 grease"]
  expect found.all(it => not it.is_passed)
}

test "a blockage is passed only by a run that came later and went beyond it" {
  (blocked, through) = (report("A>B", 12.5), report("B>A", 40, :far_manhole))
  expect marks_for([blocked, through]).map(it => it.is_passed) == [true]
  expect marks_for([through, blocked]).map(it => it.is_passed) == [false]
  expect marks_for([blocked, through, blocked]).map(it => it.is_passed) == [false]
  expect marks_for([report("A>B", 0), through]).map(it => it.is_passed) == [true]
  expect marks_for([blocked, report("A>B", 12.6)]).map(it => it.is_passed) == [true, false]
  expect marks_for([blocked, report("B>A", 27.6)]).map(it => it.is_passed) == [false, true]
  expect marks_for([blocked, report("B>A", 27.4)]).map(it => it.is_passed) == [false, false]
}

test "a through run passes a blockage that's beyond its reading, and has no mark of its own" {
  found = marks_for([report("B>A", each(0, 0.5)), report("A>B", 39, :far_manhole)])
  expect found.map(it => (it.stop, it.is_passed)) == [(:roots, true)]
}

test "running out of cable is marked only until a run goes further" {
  short_cable = report("A>B", 20, :equipment)
  expect marks_for([short_cable]).size == 1
  expect marks_for([short_cable, report("A>B", 40, :far_manhole)]).is_empty()
}

test "a run of 0 m marks the manhole where it went in" {
  stop: Stop = each(:roots, :equipment)
  expect marks_for([report("A>B", 0, stop)]) == [Mark { at: 0, stop, is_hit_from_upper: true }]
  expect marks_for([report("B>A", 0, stop)]) == [Mark { at: 40, stop, is_hit_from_lower: true }]
}

test "a run that went beyond a manhole passes all before it, and is marked from there" {
  reports = [report("A>C", 40), report("A>C", 50, :grease)]
  expect marks_for(reports).map(it => (it.at, it.is_passed)) == [(40, true)]
  expect marks_for(reports, pipe: 1) == [Mark { at: 10, stop: :grease, is_hit_from_upper: true }]
}

test "a blockage at a manhole stays red on both sides if a run from either found it still there" {
  down = Report { ..report("A>C", 40), note: "From above" }
  (up, through) = (report("C>A", 25.5), report("A>C", 65.5, :far_manhole))
  expect marks_for([down, through, up])
    == [Mark { at: 40, stop: :roots, is_hit_from_upper: true, note: "From above" }]
  expect marks_for([up, through, down], pipe: 1)
    == [Mark { at: 0, stop: :roots, is_hit_from_lower: true }]
  expect marks_for([down, through, up, report("A>B", 40, :far_manhole)])[0].is_passed
}

// Anyone with an account can log these, and every open summary is worked out again at each save.
test "a pipe with a stop of every kind at every tenth of a meter doesn't hold up the server" {
  var reports = List<Report>()
  for stop in Stop.all.filter(it => it.is_blockage) {
    for tenths in 0..10_000 { reports.push(report("A>B", Meters.units(tenths), stop)) }
  }

  street = Plan { ..mill_lane(), legs: [Leg { id: 1, length: 1_000, manhole: "B" }] }
  expect of_pipe(street.sections()[0], placed(street, reports)).size == 70_000
}

// There are only five distances and a few notes, so that runs often stop at the same spot.
type Tens = Int where 0 <= it <= 4

// These are in the order of their notes.
table Remark | note: Str {
  nothing    | ""
  capital    | "Gas main"
  brick      | "brick"
  gas_main   | "gas main"
}

data Trip { is_down: Bool, tens: Tens, stop: Stop, remark: Remark }

fn Trip.meters(self) -> Int {
  if @stop is :far_manhole { 40 } else { @tens * 10 }
}

// At the far manhole, the counter is up to 1.0 m short.
fn Trip.reading(self) -> Meters {
  Meters.units(@meters() * 10 - if @stop is :far_manhole { [0, 1, 5, 9, 10][@tens] } else { 0 })
}

fn Trip.end(self) -> Int {
  if @is_down { @meters() } else { 40 - @meters() }
}

fn Trip.goes_past(self, at: Int) -> Bool {
  @stop is :far_manhole or @meters() > if @is_down { at } else { 40 - at }
}

// The mark that NOTES.md asks for at one spot, for the trips that were stopped by one thing.
fn expected_mark(trips: [Trip], at: Int, is_the_thing: fn(Trip) -> Bool) -> Mark? {
  latest = try trips.find_last_where(it => it.end() == at and is_the_thing(it))
  stopped = trips.filter(it => it.end() == at and is_the_thing(it))
  stop = trips[latest].stop
  is_passed = trips[latest + 1..].any(it => it.goes_past(at))
  if stop is :far_manhole or (stop is :equipment and is_passed) { return none }

  Mark {
    at: Meters.units(at * 10),
    stop,
    is_hit_from_upper: stopped.any(it => it.is_down),
    is_hit_from_lower: stopped.any(it => not it.is_down),
    is_passed,
    note: stopped.last_where(it => it.remark is not :nothing)?.remark.note else "",
  }
}

fn expect_marks_to_match(trips: [Trip]) {
  found = marks_for(trips.map(trip => Report {
    ..report(if trip.is_down { "A>B" } else { "B>A" }, trip.reading(), trip.stop),
    note: trip.remark.note,
  }))

  var expected = List<Mark>()
  for at in 0..=40 by 10 {
    for stop in Stop.all {
      if stop is :other {
        expected.append(Remark.all.filter_map(remark => {
          expected_mark(trips, at, it => it.stop is :other and it.remark == remark)
        }))
      } else if expected_mark(trips, at, it => it.stop == stop) is some(mark) {
        expected.push(mark)
      }
    }
  }

  expect found == expected
}

test "the marks match working out each spot by itself" (trips: List<Trip>) {
  expect_marks_to_match(trips)
}

test "the marks match working out each spot by itself, if something else stopped every run" (
  trips: List<Trip>,
) {
  expect_marks_to_match(trips.map(trip => Trip { ..trip, stop: :other }))
}

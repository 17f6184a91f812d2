// Joins the runs from a pipe's two ends. Every position here is measured from the upper manhole.
import ./course { Course }
import ./plan { Meters, Pipe, Section }
import ./run { Report }

pub data Stretch { start: Meters, end: Meters } where 0 <= start < end

pub fn Stretch.length(self) -> Meters { @end - @start }

// Where a run ended, which is outside this pipe if it ended in another.
pub fn spot(section: Section, course: Course) -> Meters {
  require course.is_along(section)
  claim course.span.top() <= section.top + result <= course.span.bottom()

  // The run saw all that's between its own manhole and the spot, and nothing beyond.
  claim every tenth in 0..section.pipe.length.units {
    saw(course, section, tenth) == ((tenth < result.units) == course.span.is_down())
  }

  course.end() - section.top
}

// Every run comes in at a manhole, so only the furthest from each end matters, and a pipe has at
// most one gap. A reach is none until someone has tried from that end.
pub data Coverage { pipe: Pipe, upper_reach: Meters? = none, lower_reach: Meters? = none }
  where 0 <= (upper_reach else 0) <= pipe.length and 0 <= (lower_reach else 0) <= pipe.length

// `courses` may have other pipes' runs too.
pub fn Coverage.of(section: Section, courses: [Course]) -> Coverage {
  claim result.pipe == section.pipe
  claim every tenth in 0..section.pipe.length.units {
    result.has_seen(tenth) == courses.any(course => saw(course, section, tenth))
  }

  claim is_furthest(result.upper_reach, section, courses, true)
  claim is_furthest(result.lower_reach, section, courses, false)

  var coverage = Coverage { pipe: section.pipe }
  for course in courses {
    if course.counts_in(section) {
      coverage = coverage.reaching(course.span.is_down(), course.reach(section))
    }
  }

  coverage
}

// With a run that's about to be logged in this pipe.
pub fn Coverage.including(self, report: Report) -> Coverage {
  claim result.pipe == @pipe
  claim every tenth in 0..@pipe.length.units {
    spec far_side = if report.from == @pipe.upper { tenth + 1 } else { @pipe.length.units - tenth }
    spec is_reached = report.stop is :far_manhole or far_side <= report.distance.units
    result.has_seen(tenth) == (@has_seen(tenth) or (report.fits(@pipe) and is_reached))
  }

  if not report.fits(@pipe) { return self }
  reach = if report.stop is :far_manhole { @pipe.length } else { report.distance }
  @reaching(report.from == @pipe.upper, reach)
}

fn Coverage.reaching(self, is_from_upper: Bool, reach: Meters) -> Coverage {
  if is_from_upper {
    Coverage { ..self, upper_reach: max(@from_upper(), reach) }
  } else {
    Coverage { ..self, lower_reach: max(@from_lower(), reach) }
  }
}

fn Coverage.from_upper(self) -> Meters { @upper_reach else 0 }
fn Coverage.from_lower(self) -> Meters { @lower_reach else 0 }

// What nobody has seen.
pub fn Coverage.gap(self) -> Stretch? {
  claim every tenth in 0..@pipe.length.units {
    (result is some(gap) and gap.has(tenth)) == not @has_seen(tenth)
  }

  (start, end) = (@from_upper(), @pipe.length - @from_lower())
  if start < end { Stretch { start, end } } else { none }
}

// What's drawn in ink.
pub fn Coverage.seen_stretches(self) -> List<Stretch> {
  claim every tenth in 0..@pipe.length.units {
    result.count(stretch => stretch.has(tenth)) == if @has_seen(tenth) { 1 } else { 0 }
  }

  gap = @gap() else return [Stretch { start: 0, end: @pipe.length }]
  var stretches = List<Stretch>()
  if gap.start > 0 { stretches.push(Stretch { start: 0, end: gap.start }) }
  if gap.end < @pipe.length {
    stretches.push(Stretch { start: gap.end, end: @pipe.length })
  }

  stretches
}

// What has been seen from both ends.
pub fn Coverage.overlap(self) -> Stretch? {
  claim if result is some(twice) { twice.end <= @pipe.length and @gap() is none }

  (start, end) = (@pipe.length - @from_lower(), @from_upper())
  if start < end { Stretch { start, end } } else { none }
}

pub fn Coverage.unseen(self) -> Meters { @gap()?.length() else 0 }

// ## What's proved
// The claims cut a pipe into tenths of a meter, numbered from 0 at the upper manhole.

// A camera sees each tenth whose far side is within its distance of the manhole where it went in.
// If it reached the far manhole, it saw them all.
pub spec fn saw(course: Course, section: Section, tenth: Int) -> Bool {
  (start, at) = (course.span.start.units, section.top.units + tenth)
  far_side = if course.span.is_down() { at + 1 - start } else { start - at }
  course.is_along(section) and (course.stop is :far_manhole or far_side <= course.distance.units)
}

// Whether `reach` is the longest run from that end, or none if there's been no run from there.
spec fn is_furthest(reach: Meters?, section: Section, courses: [Course], is_upper: Bool) -> Bool {
  every course in courses {
    if enters(course, section, is_upper) {
      reach is some(furthest) and course.reach(section) <= furthest
    }
  }
    and (reach is none
      or courses.any(it => enters(it, section, is_upper) and it.reach(section) == reach))
}

spec fn enters(course: Course, section: Section, is_upper: Bool) -> Bool {
  course.counts_in(section) and course.span.is_down() == is_upper
}

pub spec fn Coverage.has_seen(self, tenth: Int) -> Bool {
  tenth < @from_upper().units or tenth >= @pipe.length.units - @from_lower().units
}

spec fn Stretch.has(self, tenth: Int) -> Bool { @start.units <= tenth < @end.units }

// Two runs from opposite manholes stop at the same spot just when their distances add up to the
// length between those. One that reached its far manhole counts as all of that length.
pub proof fn either_end_gives_the_same_spot(section: Section, down: Course, up: Course) {
  require down.is_along(section) and up.is_along(section)
  require down.span.start == up.span.goal and up.span.start == down.span.goal

  spec apart = (up.span.start.units - down.span.start.units).abs()
  spec way_down = if down.stop is :far_manhole { apart } else { down.distance.units }
  spec way_up = if up.stop is :far_manhole { apart } else { up.distance.units }
  claim (spot(section, down) == spot(section, up)) == (way_down + way_up == apart)
}

// A run's pin is where its ink ends, and the ink's other end is at the manhole where it came in.
pub proof fn ink_ends_at_the_spot(section: Section, course: Course) {
  require course.counts_in(section) and course.distance > 0
  require 0 <= spot(section, course) <= section.pipe.length

  spec ink = Coverage.of(section, [course]).seen_stretches()
  claim ink.size == 1 and ink[0].length() == course.reach(section)
  claim if course.span.is_down() {
    ink[0].start == 0 and ink[0].end == spot(section, course)
  } else {
    ink[0].start == spot(section, course) and ink[0].end == section.pipe.length
  }
}

// The allowance for a counter mustn't hide pipe that's beyond a blockage. All that such a run inks
// is on one side of its manhole, and within its distance.
pub proof fn stopped_run_inks_only_its_distance(section: Section, course: Course) {
  require course.stop is not :far_manhole

  spec (start, distance) = (course.span.start.units, course.distance.units)
  spec first = if start < course.span.goal.units { start } else { start - distance }
  claim every ink in Coverage.of(section, [course]).seen_stretches() {
    first <= section.top.units + ink.start.units
      and section.top.units + ink.end.units <= first + distance
  }
}

// A tenth is hatched just when one run saw it from the upper manhole, and another from the lower.
pub proof fn overlap_was_seen_from_both_ends(section: Section, courses: [Course], tenth: Int) {
  require 0 <= tenth < section.pipe.length.units

  spec from_upper = courses.any(it => it.span.is_down() and saw(it, section, tenth))
  spec from_lower = courses.any(it => not it.span.is_down() and saw(it, section, tenth))
  claim (Coverage.of(section, courses).overlap() is some(twice) and twice.has(tenth))
    == (from_upper and from_lower)
}

// The unseen length is the number of tenths that no run saw, however many runs saw the others.
pub proof fn overlaps_count_once(section: Section, courses: [Course]) {
  claim Coverage.of(section, courses).unseen().units
    == unseen_tenths(section, courses, section.pipe.length.units)

  count_the_gap(section, courses, section.pipe.length.units)
}

// How many of the first `count` tenths no run saw.
pub spec fn unseen_tenths(section: Section, courses: [Course], count: Int) -> Int {
  if count <= 0 { return 0 }
  is_seen = courses.any(course => saw(course, section, count - 1))
  unseen_tenths(section, courses, count - 1) + if is_seen { 0 } else { 1 }
}

proof fn count_the_gap(section: Section, courses: [Course], count: Int) {
  require 0 <= count <= section.pipe.length.units

  spec coverage = Coverage.of(section, courses)
  spec gap_end = section.pipe.length.units - coverage.from_lower().units
  claim unseen_tenths(section, courses, count)
    == max(0, min(count, gap_end) - coverage.from_upper().units)

  if count > 0 { count_the_gap(section, courses, count - 1) }
}

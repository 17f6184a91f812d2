// Joins the runs from a pipe's two ends. Every position here is measured from the upper manhole.
import ./plan { Meters, Pipe }
import ./run { Report }

pub data Stretch { start: Meters, end: Meters } where 0 <= start < end

pub fn Stretch.length(self) -> Meters { @end - @start }

// Where a run ended.
pub fn spot(pipe: Pipe, report: Report) -> Meters {
  require report.fits(pipe)
  claim 0 <= result <= pipe.length

  // The run saw all that's between its own manhole and the spot, and nothing beyond.
  claim every tenth in 0..pipe.length.units {
    saw(report, pipe, tenth) == ((tenth < result.units) == (report.from == pipe.upper))
  }

  if report.from == pipe.upper { report.distance } else { pipe.length - report.distance }
}

// Every run starts at a manhole, so only the furthest from each end matters, and a pipe has at most
// one gap. A reach is none until someone has tried from that end.
pub data Coverage { pipe: Pipe, upper_reach: Meters? = none, lower_reach: Meters? = none }
  where 0 <= (upper_reach else 0) <= pipe.length and 0 <= (lower_reach else 0) <= pipe.length

// `reports` may have other pipes' runs too.
pub fn Coverage.of(pipe: Pipe, reports: [Report]) -> Coverage {
  claim result.pipe == pipe
  claim every tenth in 0..pipe.length.units {
    result.has_seen(tenth) == reports.any(report => saw(report, pipe, tenth))
  }

  claim is_furthest(result.upper_reach, pipe, reports, true)
  claim is_furthest(result.lower_reach, pipe, reports, false)

  var coverage = Coverage { pipe }
  for report in reports { coverage = coverage.including(report) }

  coverage
}

pub fn Coverage.including(self, report: Report) -> Coverage {
  claim result.pipe == @pipe
  claim every tenth in 0..@pipe.length.units {
    result.has_seen(tenth) == (@has_seen(tenth) or saw(report, @pipe, tenth))
  }

  if not report.fits(@pipe) { return self }
  if report.from == @pipe.upper {
    Coverage { ..self, upper_reach: max(@from_upper(), report.distance) }
  } else {
    Coverage { ..self, lower_reach: max(@from_lower(), report.distance) }
  }
}

fn Coverage.from_upper(self) -> Meters { @upper_reach else 0 }
fn Coverage.from_lower(self) -> Meters { @lower_reach else 0 }

// What nobody has seen.
pub fn Coverage.gap(self) -> Stretch? {
  claim every tenth in 0..@pipe.length.units {
    (result is some(gap) and gap.has(tenth)) == not @has_seen(tenth)
  }

  (start, end) = (@from_upper(), @pipe.length - @from_lower())
  if start < end { Stretch { start, end } } else { none }
}

// What's drawn in ink.
pub fn Coverage.seen_stretches(self) -> List<Stretch> {
  claim every tenth in 0..@pipe.length.units {
    result.count(stretch => stretch.has(tenth)) == if @has_seen(tenth) { 1 } else { 0 }
  }

  gap = @gap() else return [Stretch { start: 0, end: @pipe.length }]
  var stretches = List<Stretch>()
  if gap.start > 0 { stretches.push(Stretch { start: 0, end: gap.start }) }
  if gap.end < @pipe.length {
    stretches.push(Stretch { start: gap.end, end: @pipe.length })
  }

  stretches
}

// What has been seen from both ends.
pub fn Coverage.overlap(self) -> Stretch? {
  claim if result is some(twice) { twice.end <= @pipe.length and @gap() is none }

  (start, end) = (@pipe.length - @from_lower(), @from_upper())
  if start < end { Stretch { start, end } } else { none }
}

pub fn Coverage.unseen(self) -> Meters { @gap()?.length() else 0 }

// ## What's proved
// The claims cut a pipe into tenths of a meter, numbered from 0 at the upper manhole.

// A camera sees each tenth whose far side is within its distance of the manhole where it went in.
pub spec fn saw(report: Report, pipe: Pipe, tenth: Int) -> Bool {
  far_side = if report.from == pipe.upper { tenth + 1 } else { pipe.length.units - tenth }
  report.fits(pipe) and far_side <= report.distance.units
}

// Whether `reach` is the longest run from that end, or none if there's been no run from there.
spec fn is_furthest(reach: Meters?, pipe: Pipe, reports: [Report], is_upper: Bool) -> Bool {
  every report in reports {
    if enters(report, pipe, is_upper) { reach is some(furthest) and report.distance <= furthest }
  } and (reach is none or reports.any(it => enters(it, pipe, is_upper) and it.distance == reach))
}

spec fn enters(report: Report, pipe: Pipe, is_upper: Bool) -> Bool {
  report.fits(pipe) and (report.from == pipe.upper) == is_upper
}

spec fn Coverage.has_seen(self, tenth: Int) -> Bool {
  tenth < @from_upper().units or tenth >= @pipe.length.units - @from_lower().units
}

spec fn Stretch.has(self, tenth: Int) -> Bool { @start.units <= tenth < @end.units }

// Two runs from opposite ends stop at the same spot just when their distances add up to the pipe.
pub proof fn either_end_gives_the_same_spot(pipe: Pipe, down: Report, up: Report) {
  require down.fits(pipe) and up.fits(pipe) and down.from != up.from
  claim (spot(pipe, down) == spot(pipe, up)) == (down.distance + up.distance == pipe.length)
}

// A run's pin is where its ink ends, and the ink's other end is at the manhole where it went in.
pub proof fn ink_ends_at_the_spot(pipe: Pipe, report: Report) {
  require report.fits(pipe) and report.distance > 0

  spec ink = Coverage.of(pipe, [report]).seen_stretches()
  claim ink.size == 1 and ink[0].length() == report.distance
  claim if report.from == pipe.upper {
    ink[0].start == 0 and ink[0].end == spot(pipe, report)
  } else {
    ink[0].start == spot(pipe, report) and ink[0].end == pipe.length
  }
}

// A tenth is hatched just when one run saw it from the upper manhole, and another from the lower.
pub proof fn overlap_was_seen_from_both_ends(pipe: Pipe, reports: [Report], tenth: Int) {
  require 0 <= tenth < pipe.length.units

  spec from_upper = reports.any(it => it.from == pipe.upper and saw(it, pipe, tenth))
  spec from_lower = reports.any(it => it.from != pipe.upper and saw(it, pipe, tenth))
  claim (Coverage.of(pipe, reports).overlap() is some(twice) and twice.has(tenth))
    == (from_upper and from_lower)
}

// The unseen length is the number of tenths that no run saw, however many runs saw the others.
pub proof fn overlaps_count_once(pipe: Pipe, reports: [Report]) {
  claim Coverage.of(pipe, reports).unseen().units == unseen_tenths(pipe, reports, pipe.length.units)

  count_the_gap(pipe, reports, pipe.length.units)
}

// How many of the first `count` tenths no run saw.
pub spec fn unseen_tenths(pipe: Pipe, reports: [Report], count: Int) -> Int {
  if count <= 0 { return 0 }
  is_seen = reports.any(report => saw(report, pipe, count - 1))
  unseen_tenths(pipe, reports, count - 1) + if is_seen { 0 } else { 1 }
}

proof fn count_the_gap(pipe: Pipe, reports: [Report], count: Int) {
  require 0 <= count <= pipe.length.units

  spec coverage = Coverage.of(pipe, reports)
  spec gap_end = pipe.length.units - coverage.from_lower().units
  claim unseen_tenths(pipe, reports, count)
    == max(0, min(count, gap_end) - coverage.from_upper().units)

  if count > 0 { count_the_gap(pipe, reports, count - 1) }
}

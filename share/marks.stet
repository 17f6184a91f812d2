// The annotations on a pipe's drawing, which show where cameras were stopped.
import ./coverage { spot }
import ./plan { Meters, Pipe }
import ./run { Report, Stop }

// Runs that were stopped at the same spot by the same thing share a mark, whichever end they came
// from. `at` is measured from the upper manhole, and `note` is the latest that a crew wrote. Two
// stops for "something else" are the same thing only if their notes are exactly the same.
pub data Mark {
  at: Meters,
  stop: Stop,
  is_hit_from_upper: Bool = false,
  is_hit_from_lower: Bool = false,
  is_passed: Bool = false,  // A later run got through this spot, so it may have been cleared.
  note: Text = "",
}

// `reports` are oldest first, and may have other pipes' runs too. The marks go from left to right.
pub fn of_pipe(pipe: Pipe, reports: [Report]) -> List<Mark> {
  // No blockage goes unmarked, and there's no mark where no camera was stopped.
  claim every report in reports {
    if report.fits(pipe) and report.stop is not (:far_manhole | :equipment) {
      result.any(mark => mark.shows(pipe, report))
    }
  }

  claim every mark in result { reports.any(report => mark.shows(pipe, report)) }

  // Only its note says what "something else" was, so a cutting crew has to be shown every one.
  claim every report in reports {
    if report.fits(pipe) and report.stop is :other {
      result.any(mark => mark.at == spot(pipe, report) and mark.note == report.note)
    }
  }

  // A mark is gray just when a later run got past each of the runs that were stopped there.
  claim every mark in result { mark.is_passed == mark.was_passed(pipe, reports, 0) }

  // A stop for the cable is marked just until a later run gets past it.
  claim every mark in result { mark.stop is not :equipment or not mark.is_passed }
  claim every i, report in reports {
    if report.fits(pipe) and report.stop is :equipment {
      is_passed_from(pipe, reports, i + 1, spot(pipe, report))
        or result.any(mark => mark.shows(pipe, report))
    }
  }

  var shown = gather(pipe, reports)

  // Running out of cable explains where a gap begins, and says nothing once a run has gone further.
  shown.retain(mark => mark.stop.is_blockage or not mark.is_passed)
  shown.sort_by(mark => (mark.at.units, Int(mark.stop), mark.note[..]))
  shown
}

// Any crew can log as many runs as it likes, so this takes just one pass. It goes from the newest
// run back, so that `later` sums up all that came after each one.
fn gather(pipe: Pipe, reports: [Report]) -> List<Mark> {
  var found = List<Mark>(), positions = Map<(Meters, Obstacle), Int>()
  var later = Headway { down_to: 0, up_to: pipe.length }
  for done, report in reverse reports {
    invariant every key, index in positions {
      0 <= index < found.size and key == found[index].identity()
    }

    invariant every index, mark in found { positions.get(mark.identity()) == index }
    invariant every mark in found {
      any i in done..reports.size { mark.shows(pipe, reports[i]) }
    }

    invariant every mark in found { mark.is_passed == mark.was_passed(pipe, reports, done) }
    invariant every i in done..reports.size {
      if reports[i].fits(pipe) and reports[i].stop is not :far_manhole {
        positions.has((spot(pipe, reports[i]), Obstacle(reports[i].stop, reports[i].note)))
      }
    }

    invariant every at: Meters {
      if 0 <= at <= pipe.length {
        later.has_passed(at) == is_passed_from(pipe, reports, done, at)
      }
    }

    if not report.fits(pipe) { continue }
    if report.stop is :far_manhole {
      later.is_through = true
      continue
    }

    at = spot(pipe, report)
    index = copy positions.get_or_insert((at, Obstacle(report.stop, report.note)), found.size)
    if index == found.size {
      found.push(Mark { at, stop: report.stop, is_passed: later.has_passed(at) })
    }

    edit mark = found[index]
    if mark.note.is_empty() { mark.note = report.note }
    if report.from == pipe.upper {
      mark.is_hit_from_upper = true
      later.down_to = max(later.down_to, at)
    } else {
      mark.is_hit_from_lower = true
      later.up_to = min(later.up_to, at)
    }
  }

  found
}

// What tells apart the things that can stop a camera at one spot.
data Obstacle { stop: Stop, name: Text }

fn Obstacle.new(stop: Stop, note: Str) -> Obstacle {
  Obstacle { stop, name: if stop is :other { note } else { "" } }
}

// The furthest spots that some runs got to, going each way.
data Headway { down_to: Meters, up_to: Meters, is_through: Bool = false }

fn Headway.has_passed(self, at: Meters) -> Bool { @is_through or at < @down_to or at > @up_to }

// ## What's proved

spec fn Mark.identity(self) -> (Meters, Obstacle) { (@at, Obstacle(@stop, @note)) }

spec fn Mark.shows(self, pipe: Pipe, report: Report) -> Bool {
  report.fits(pipe)
    and @at == spot(pipe, report)
    and @stop == report.stop
    and (@stop is not :other or @note == report.note)
}

// Whether each run that was stopped here, from `first` on, was followed by one that got past.
spec fn Mark.was_passed(self, pipe: Pipe, reports: [Report], first: Int) -> Bool {
  every i in first..reports.size {
    if @shows(pipe, reports[i]) { is_passed_from(pipe, reports, i + 1, @at) }
  }
}

spec fn is_passed_from(pipe: Pipe, reports: [Report], first: Int, at: Meters) -> Bool {
  any i in first..reports.size { gets_past(reports[i], pipe, at) }
}

spec fn gets_past(report: Report, pipe: Pipe, at: Meters) -> Bool {
  way_in = if report.from == pipe.upper { at.units } else { pipe.length.units - at.units }
  report.fits(pipe) and (report.stop is :far_manhole or report.distance.units > way_in)
}

// The annotations on a pipe's drawing, which show where cameras were stopped.
import cost
import ./coverage { spot }
import ./plan { Meters, Pipe }
import ./run { Report, Stop }

// Runs that were stopped at the same spot by the same thing share a mark, whichever end they came
// from. `at` is measured from the upper manhole, and `note` is the latest that a crew wrote.
pub data Mark {
  at: Meters,
  stop: Stop,
  is_hit_from_upper: Bool = false,
  is_hit_from_lower: Bool = false,
  is_passed: Bool = false,  // A later run got through this spot, so it may have been cleared.
  note: Text = "",
}

// `reports` are oldest first, and may have other pipes' runs too. The marks go from left to right.
pub fn of_pipe(pipe: Pipe, reports: [Report]) -> List<Mark> {
  // No blockage goes unmarked, and there's no mark where no camera was stopped.
  claim every report in reports {
    if report.fits(pipe) and report.stop is not (:far_manhole | :equipment) {
      result.any(mark => mark.shows(pipe, report))
    }
  }

  claim every mark in result { reports.any(report => mark.shows(pipe, report)) }

  // Any crew can log as many runs as it likes, so the work can't grow faster than they do.
  claim cost.steps() <= 5_000 * (reports.size + 1)

  var found = List<Mark>()
  for done, report in reports {
    invariant every mark in found { reports.any(it => mark.shows(pipe, it)) }
    invariant every earlier in reports[..done] {
      if earlier.fits(pipe) and earlier.stop is not :far_manhole {
        found.any(mark => mark.shows(pipe, earlier))
      }
    }

    if not report.fits(pipe) { continue }
    for edit mark in found {
      if gets_past(report, pipe, mark.at) { mark.is_passed = true }
    }

    if report.stop is not :far_manhole { record_stop(edit found, pipe, report) }
  }

  // Running out of cable explains where a gap begins, and says nothing once a run has gone further.
  found.retain(mark => mark.stop.is_blockage or not mark.is_passed)
  found.sorted_by(mark => mark.at.units)
}

fn gets_past(report: Report, pipe: Pipe, at: Meters) -> Bool {
  if report.stop is :far_manhole { return true }
  if report.from == pipe.upper { spot(pipe, report) > at } else { spot(pipe, report) < at }
}

fn record_stop(edit found: List<Mark>, pipe: Pipe, report: Report) {
  at = spot(pipe, report)
  position = found.find_where(it => it.at == at and it.stop == report.stop) else found.size
  if position == found.size { found.push(Mark { at, stop: report.stop }) }

  edit mark = found[position]
  mark.is_passed = false
  if report.from == pipe.upper {
    mark.is_hit_from_upper = true
  } else {
    mark.is_hit_from_lower = true
  }

  if not report.note.is_empty() { mark.note = report.note }
}

// ## What's proved

spec fn Mark.shows(self, pipe: Pipe, report: Report) -> Bool {
  report.fits(pipe) and @at == spot(pipe, report) and @stop == report.stop
}

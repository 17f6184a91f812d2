// What the log says about each run, worked out once for the table, the download and the dialogs.
import fields
import ../../share/course { Course }
import ../../share/plan { Meters, Section }
import ../../src/runs { ListedRun, ListedStrike }

pub type Status = counts | withdrawn(at: Moment) | struck_out(ListedStrike)

pub table Status.label(self) -> Str {
  :counts        => "Counts"
  :withdrawn(_)  => "Withdrawn"
  :struck_out(_) => "Struck out"
}

// `lies_in` has the pipes that the run lies in today.
pub data Entry {
  run: ListedRun,
  number: Int,
  status: Status,
  course: Course?,
  lies_in: List<Section>,
}

pub fn Entry.new(run: ListedRun, number: Int, sections: [Section]) -> Entry {
  course = run.span.map(span => Course(span, run.report))
  lies_in = course.map(it => sections.filter(section => it.lies_in(section))) else []
  Entry { run, number, status: status_of(run), course, lies_in }
}

fn status_of(run: ListedRun) -> Status {
  if run.strike is some(strike) { return :struck_out(strike) }
  if run.withdrawn_at is some(moment) { :withdrawn(moment) } else { :counts }
}

// If a run no longer counts, its pipe may have been taken out, and another may have its names.
pub fn Entry.lost_pipe(self) -> Text? {
  if not @lies_in.is_empty() { return none }
  "{@run.report.from} to {@run.report.toward} (taken out)"
}

// An entry as the table sorts, searches and filters it. The log's address has these fields' names.
pub data Row {
  id: Text,
  number: Int,
  pipe: List<Text>,
  from: Text,
  toward: Text,
  distance: Meters,
  stop: Text,
  note: Text,
  crew: Text,
  logged_at: Moment,
  status: Text,
  struck_by: Text,
  struck_at: Moment?,
  reason: Text,
}

pub Row is fields.Fields

pub fn Row.new(entry: Entry) -> Row {
  (run, report) = (entry.run, entry.run.report)
  Row {
    id: run.id,
    number: entry.number,
    pipe: if entry.lost_pipe() is some(name) {
      [name]
    } else {
      entry.lies_in.map(it => it.pipe.name())
    },
    from: report.from,
    toward: report.toward,
    distance: report.distance,
    stop: report.stop.label,
    note: report.note,
    crew: run.crew,
    logged_at: run.logged_at,
    status: entry.status.label(),
    struck_by: run.strike?.supervisor else "",
    struck_at: run.strike?.struck_at,
    reason: run.strike?.reason else "",
  }
}

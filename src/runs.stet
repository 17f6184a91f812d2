// The log of camera runs.
import calls
import unicode
import server/backend { Staff, Tx, User }
import ../share/course { Span }
import ../share/plan { Pipe, Plan, meters }
import ../share/run { Reason, Report }
import ../share/street { Ends, Street, with_name }
import ../share/typing { Typing, implied_distance }
import ./access
import ./account
import ./corrections { pipe_has_changed }
import ./naming
import ./older_data
import ./state { Run, State, Strike }

pub data ListedStrike { supervisor: Text, struck_at: Moment, reason: Text }

pub data ListedRun {
  key id: Text,
  report: Report,
  span: Span?,  // If a run no longer counts, one of its manholes may have been taken out since.
  crew: Text,
  logged_at: Moment,
  withdrawn_at: Moment?,
  strike: ListedStrike?,
  may_withdraw: Bool,
}

// Every run in a street, with those that no longer count. The oldest comes first.
export query list(user: User, db: State, street_id: Text) -> List<ListedRun> {
  // The log has what each crew entered, even where the summary goes by the plan.
  claim if succeeds {
    every listed in result { db.runs.row((street_id, listed.id))?.report == listed.report }
  }

  stations = access.street(db, street_id).stations()
  times_added = older_data.times_added(db, street_id)
  access.runs(db, street_id).map(((id, saved)) => ListedRun {
    id,
    report: saved.report,
    span: older_data.span_of(saved, stations, times_added),
    crew: account.name_of(db, saved.crew_id),
    logged_at: saved.logged_at,
    withdrawn_at: saved.withdrawn_at,
    strike: saved.strike.map(it => ListedStrike {
      supervisor: account.name_of(db, it.supervisor_id),
      struck_at: it.struck_at,
      reason: it.reason,
    }),
    may_withdraw: saved.counts() and access.may_withdraw(user.id, saved),
  })
}

// `version` is the pipe's, from when the crew chose it. Every pipe's is 0 until a correction
// changes its manholes.
export mutation log(
  edit db: State,
  edit tx: Tx,
  street_id: Text,
  report: Report,
  version: Int = 0,
) {
  claim succeeds
    == (old db.streets.row(street_id) is some(street)
      and is_good(report, street.plan)
      and is_as_chosen(report, version, street))
  claim if fails { identical(db, old db) }

  // It adds one run, as it was reported, and touches no other.
  claim if succeeds {
    any id: Text {
      old db.runs.row((street_id, id)) is none
        and db.runs.differs_only_at(old db.runs, (street_id, id))
        and db.runs.row((street_id, id)) is some(added)
        and is_as_reported(added, tx.user_id, report)
    }
  }

  street = access.street(db, street_id)
  for position, pipe in street.plan.pipes() {
    if report.is_in(pipe) and street.pipe_version(position) != version { fail pipe_has_changed() }
  }

  saved = run_to_save(tx, street, report)
  db.runs.insert((street_id, tx.new_id()), saved)
}

// The run form calls this. Stet erases a draft once a mutation that was given it is saved, even if
// the reply is lost and the tab is closed. `pipe` is as the crew saw it.
export mutation log_typed(
  edit db: State,
  edit tx: Tx,
  street_id: Text,
  pipe: Pipe,
  version: Int,
  start: Text,
  typed: Typing,
) {
  claim if fails { identical(db, old db) }
  claim if succeeds {
    (typed.distance is not none or typed.stop is :far_manhole) and any id: Text {
      old db.runs.row((street_id, id)) is none
        and db.runs.differs_only_at(old db.runs, (street_id, id))
        and db.runs.row((street_id, id))?.report is some(saved)
        and saved.is_in(pipe)
        and (saved.from, saved.stop, saved.note) == (start, typed.stop, unicode.trim(typed.note))
        and saved.distance == (typed.distance else pipe.length)
    }
  }

  toward = pipe.opposite(start)
    else fail calls.invalid("Choose the manhole where the camera went in.", field: "from")
  distance = typed.distance
    else implied_distance(pipe, typed.stop)
    else fail calls.invalid("Enter the distance that the camera reached.", field: "distance")
  report = Report { from: start, toward, distance, stop: typed.stop, note: typed.note }
  log(edit db, edit tx, street_id, report, version)
}

// A run is never rewritten, so its id is enough to say what the crew was looking at. If it has been
// withdrawn already, as from another phone, or struck out, this changes nothing and returns false.
export mutation withdraw(edit db: State, edit tx: Tx, street_id: Text, id: Text) -> Bool {
  spec key = (street_id, id)
  claim succeeds == (old db.runs.row(key)?.crew_id == tx.user_id)
  claim if succeeds { result == still_counts(old db.runs.row(key)) }
  claim if succeeds and result {
    db.runs.row(key)?.withdrawn_at is not none
  } else {
    identical(db, old db)
  }

  claim db.runs.differs_only_at(old db.runs, key)

  saved = access.run_to_withdraw(db, tx.user_id, street_id, id)
  if not saved.counts() { return false }
  db.runs.put((street_id, id), Run { ..saved, withdrawn_at: tx.now })
  true
}

// If the run has been withdrawn or struck out already, this changes nothing and returns false.
export mutation strike_out(
  _: Staff,
  edit db: State,
  edit tx: Tx,
  street_id: Text,
  id: Text,
  reason: Reason,
) -> Bool {
  spec key = (street_id, id)
  claim succeeds == (old db.runs.row(key) is not none and has_words(reason))
  claim if succeeds { result == still_counts(old db.runs.row(key)) }
  claim if succeeds and result {
    db.runs.row(key)?.strike is some(strike) and strike.reason == unicode.trim(reason)
  } else {
    identical(db, old db)
  }

  claim db.runs.differs_only_at(old db.runs, key)

  saved = access.run(db, street_id, id)
  if not has_words(reason) {
    fail calls.invalid("Say why it's being struck out.", field: "reason")
  }

  if not saved.counts() { return false }
  strike = Strike { supervisor_id: tx.user_id, struck_at: tx.now, reason: unicode.trim(reason) }
  db.runs.put((street_id, id), Run { ..saved, strike })
  true
}

// A reason or a note that's made of invisible characters would look blank in the log.
fn has_words(text: Str) -> Bool { not naming.key(text).is_empty() }

// Returns the caller's run as it should be saved, or says what's wrong with their report.
pub fn run_to_save(tx: Tx, street: Street, report: Report) -> Run {
  claim succeeds == is_good(report, street.plan)
  claim if succeeds { is_as_reported(result, tx.user_id, report) }
  claim if succeeds {
    state.is_as_meant(result, street) and result.fits(street.stations())
  }

  note = unicode.trim(report.note)
  tidy = Report { ..report, note }
  check_fits(street.plan, tidy)
  if report.stop is :other and not has_words(note) {
    fail calls.invalid("Say what stopped the camera.", field: "note")
  }

  stations = street.stations()
  from = with_name(stations, report.from) else panic("its pipe was just found")
  toward = with_name(stations, report.toward) else panic("its pipe was just found")
  meant = Ends { from: from.tag.id, toward: toward.tag.id }
  saved = Run { report: tidy, crew_id: tx.user_id, logged_at: tx.now, meant }
  if not saved.fits(stations) { panic("no two manholes share a name or an id") }
  saved
}

fn check_fits(street: Plan, report: Report) {
  // The rules would all hold if every run were refused, so this says exactly when one is accepted.
  claim succeeds == report.fits_street(street)

  if report.fits_street(street) { return }

  pipes = street.pipes()
  pipe = pipes.first_where(it => report.is_in(it)) else fail calls.invalid(
    "{street.name} has no pipe from {report.from} to {report.toward}. Choose the pipe again.",
    field: "pipe",
  )
  comparison = if report.distance > pipe.length { "longer than" } else { "too short for" }
  var message = "That's {comparison} the pipe, which is {meters(pipe.length)}. Nothing was logged."
  if report.stop is :far_manhole {
    message.add(" Check the pipe and the reading, or have a supervisor correct the plan.")
  }

  fail calls.invalid(message, field: "distance")
}

// ## What's proved

spec fn is_good(report: Report, street: Plan) -> Bool {
  street.pipes().any(pipe => report.fits(pipe))
    and (report.stop is not :other or has_words(unicode.trim(report.note)))
}

spec fn is_as_chosen(report: Report, version: Int, street: Street) -> Bool {
  every position, pipe in street.plan.pipes() {
    if report.is_in(pipe) { street.pipe_version(position) == version }
  }
}

spec fn is_as_reported(saved: Run, crew_id: Str, report: Report) -> Bool {
  kept = saved.report
  (kept.from, kept.toward, kept.distance, kept.stop)
      == (report.from, report.toward, report.distance, report.stop)
    and kept.note == unicode.trim(report.note)
    and saved.crew_id == crew_id
    and still_counts(saved)
}

// This doesn't call `Run.counts`, so that a slip there can't change the claims too.
spec fn still_counts(row: Run?) -> Bool {
  row is some(saved) and saved.withdrawn_at is none and saved.strike is none
}

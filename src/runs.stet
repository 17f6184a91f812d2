// The log of camera runs.
import calls
import unicode
import server/backend { Tx, User }
import ../share/plan { Plan, meters }
import ../share/run { Report }
import ./access
import ./account
import ./state { Run, State }

pub data ListedRun {
  key id: Text,
  report: Report,
  crew: Text,
  logged_at: Moment,
  withdrawn_at: Moment?,
  may_withdraw: Bool,
}

// Every run in a street, with those that were withdrawn. The oldest comes first.
export query list(user: User, db: State, street_id: Text) -> List<ListedRun> {
  access.runs(db, street_id).map(((id, saved)) => ListedRun {
    id,
    report: saved.report,
    crew: account.name_of(db, saved.crew_id),
    logged_at: saved.logged_at,
    withdrawn_at: saved.withdrawn_at,
    may_withdraw: saved.counts() and access.may_withdraw(user.id, saved),
  })
}

export mutation log(edit db: State, edit tx: Tx, street_id: Text, report: Report) {
  claim succeeds == (old db.streets.row(street_id) is some(street) and is_good(report, street.plan))
  claim if fails { identical(db, old db) }

  // It adds one run, as it was reported, and touches no other.
  claim if succeeds {
    any id: Text {
      old db.runs.row((street_id, id)) is none
        and db.runs.differs_only_at(old db.runs, (street_id, id))
        and db.runs.row((street_id, id)) is some(added)
        and is_as_reported(added, tx.user_id, report)
    }
  }

  saved = checked(tx, access.street(db, street_id), report)
  db.runs.insert((street_id, tx.new_id()), saved)
}

// A run is never rewritten, so its id is enough to say what the crew was looking at. Withdrawing it
// a second time, as from another phone, changes nothing.
export mutation withdraw(edit db: State, edit tx: Tx, street_id: Text, id: Text) {
  claim succeeds == (old db.runs.row((street_id, id))?.crew_id == tx.user_id)
  claim if succeeds { db.runs.row((street_id, id))?.withdrawn_at is not none }
  claim db.runs.differs_only_at(old db.runs, (street_id, id))

  saved = access.run_to_withdraw(db, tx.user_id, street_id, id)
  if saved.counts() {
    db.runs.put((street_id, id), Run { ..saved, withdrawn_at: tx.now })
  }
}

// Returns the caller's run as it should be saved, or says what's wrong with their report.
pub fn checked(tx: Tx, street: Plan, report: Report) -> Run {
  claim succeeds == is_good(report, street)
  claim if succeeds { is_as_reported(result, tx.user_id, report) }

  note = unicode.trim(report.note)
  tidy = Report { ..report, note }
  check_fits(street, tidy)
  if report.stop is :other and note.is_blank() {
    fail calls.invalid("Say what stopped the camera.", field: "note")
  }

  Run { report: tidy, crew_id: tx.user_id, logged_at: tx.now }
}

fn check_fits(street: Plan, report: Report) {
  // The rules would all hold if every run were refused, so this says exactly when one is accepted.
  claim succeeds == report.fits_street(street)

  if report.fits_street(street) { return }

  pipes = street.pipes()
  pipe = pipes.first_where(it => report.is_in(it))
    else fail calls.invalid("{street.name} has no pipe from {report.from} to {report.toward}.")
  message = if report.distance > pipe.length {
    "That's longer than the pipe, which is {meters(pipe.length)}. Nothing was logged."
  } else {
    "{report.toward} is {meters(pipe.length)} away. Enter that, or choose what stopped the camera."
  }

  fail calls.invalid(message, field: "distance")
}

// ## What's proved

spec fn is_good(report: Report, street: Plan) -> Bool {
  street.pipes().any(pipe => report.fits(pipe))
    and (report.stop is not :other or not unicode.trim(report.note).is_blank())
}

spec fn is_as_reported(saved: Run, crew_id: Str, report: Report) -> Bool {
  kept = saved.report
  (kept.from, kept.toward, kept.distance, kept.stop)
      == (report.from, report.toward, report.distance, report.stop)
    and kept.note == unicode.trim(report.note)
    and saved.crew_id == crew_id
    and saved.withdrawn_at is none
}

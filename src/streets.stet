// The streets that are being surveyed. Everyone reads them, and supervisors keep them.
import calls { Edit, Seen }
import unicode
import server/backend { Staff, Tx, User }
import ../share/plan { Leg, Plan, meters }
import ../share/street { Action, Street, with_id }
import ./access
import ./account
import ./naming
import ./runs
import ./sample
import ./state { Correction, Run, State }

export query plan_of(_user: User, db: State, id: Text) -> Plan { access.street(db, id).plan }

// Returns the new street's id.
export mutation add(_: Staff, edit db: State, edit tx: Tx, typed: Plan) -> Text {
  add_street(edit db, edit tx, typed)
}

// The sample's runs are logged in the supervisor's own name, so that they can withdraw them.
export mutation load_sample(_: Staff, edit db: State, edit tx: Tx) -> Text {
  id = add_street(edit db, edit tx, sample.street())
  street = access.street(db, id)
  for report in sample.reports() {
    invariant every key: (Text, Text) {
      db.runs.row(key) == old db.runs.row(key)
        or (key.0 == id and db.runs.row(key) is some(saved) and saved.fits(street.stations()))
    }

    saved = runs.run_to_save(tx, street, report)
    db.runs.insert((id, tx.new_id()), saved)
  }

  id
}

fn add_street(edit db: State, edit tx: Tx, typed: Plan) -> Text {
  id = tx.new_id()
  db.streets.insert(id, Street { plan: plan_to_save(db, id, typed) })
  id
}

export mutation correct(
  _: Staff,
  edit db: State,
  edit tx: Tx,
  id: Text,
  change: Edit<Plan>,
) -> Plan {
  before = access.street(db, id)
  corrected = plan_to_save(db, id, change.over(before.plan))

  // A row that was removed and typed in again has a new id, but the street is just as it was.
  if corrected.name == before.plan.name and corrected.pipes() == before.plan.pipes() {
    return before.plan
  }

  save_correction(edit db, tx, id, :edited, before.edited(corrected))
  corrected
}

// Every change to a street comes through here, and is refused if it would upset a run that counts.
pub fn save_correction(edit db: State, tx: Tx, id: Str, action: Action, after: Street) {
  before = access.street(db, id)
  if db.first_misfit(id, after) is some(misfit) {
    fail calls.invalid(
      "{described(db, before, misfit)} would no longer fit. Leave that pipe as it was, or first have the run withdrawn or struck out."
    )
  }

  if action is :edited
      and db.first_parted(id, before.stations(), after.stations()) is some(parted) {
    fail calls.invalid(
      "{described(db, before, parted)} would have another manhole in its way. To put one in and keep the runs, go to Manholes."
    )
  }

  entry = Correction {
    supervisor_id: tx.user_id,
    corrected_at: tx.now,
    before: before.plan,
    after: after.plan,
    action,
  }

  db.corrections.insert((id, db.corrections.count_under(id)), entry)
  db.streets.put(id, after)
}

// The log has the names that the crew entered, and the supervisor's form has today's.
fn described(db: State, street: Street, saved: Run) -> Text {
  (report, ends, stations) = (saved.report, saved.ends(), street.stations())
  from = both_names(report.from, with_id(stations, ends.from)?.name)
  toward = both_names(report.toward, with_id(stations, ends.toward)?.name)
  "{account.name_of(db, saved.crew_id)}'s run of {meters(report.distance)} from {from} toward {toward}"
}

fn both_names(entered: Str, today: Text?) -> Text {
  if today is some(name) and name != entered { "{entered} (now {name})" } else { entered }
}

export mutation delete(_: Staff, edit db: State, edit tx: Tx, id: Text, seen: Seen<Plan>) {
  street = access.street(db, id).plan
  seen.check_unchanged(street)
  if not access.may_delete_street(db, tx.user_id, id) {
    fail calls.forbidden("Another crew has logged a run in {street.name}, so it has to stay.")
  }

  _ = db.runs.remove_range(:under(id))
  _ = db.corrections.remove_range(:under(id))
  db.streets.remove(id)
}

// Returns the plan as it should be saved under `id`, or says at which field it's wrong. A name that
// the street already has can stay, whatever it looks like.
fn plan_to_save(db: State, id: Str, typed: Plan) -> Plan {
  (tidy, saved) = (trimmed(typed), db.streets.get(id)?.plan)
  naming.check_manholes(
    tidy,
    saved?.manholes() else [],
    "Two manholes have this name.",
    manhole_field,
  )
  if tidy.name == saved?.name { return tidy }
  if not naming.is_visible(tidy.name) { fail calls.invalid(naming.has_invisible, field: "name") }

  wanted = naming.key(tidy.name)
  streets = db.streets.all().to_list()
  if streets.any(((other_id, other)) => other_id != id and naming.key(other.plan.name) == wanted) {
    fail calls.invalid("{tidy.name} is already in the log.", field: "name")
  }

  tidy
}

fn manhole_field(position: Int) -> Text {
  if position == 0 { "top_manhole" } else { "legs[{position - 1}].manhole" }
}

fn trimmed(typed: Plan) -> Plan {
  Plan {
    name: unicode.trim(typed.name),
    top_manhole: unicode.trim(typed.top_manhole),
    legs: typed.legs.map(leg => Leg { ..leg, manhole: unicode.trim(leg.manhole) }),
  }
}

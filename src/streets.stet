// The streets that are being surveyed. Everyone reads them, and supervisors keep them.
import calls
import unicode
import server/backend { Staff, Tx, User }
import ../share/plan { Leg, Plan }
import ./access
import ./runs
import ./sample
import ./state { State, Street }

pub data ListedStreet { key id: Text, name: Text, pipe_count: Int }

export query list(_user: User, db: State) -> List<ListedStreet> {
  access.street_ids(db).map(id => {
    street = access.street(db, id)
    ListedStreet { id, name: street.name, pipe_count: street.legs.size }
  })
}

export query plan_of(_user: User, db: State, id: Text) -> Plan { access.street(db, id) }

// Returns the new street's id.
export mutation add(_: Staff, edit db: State, edit tx: Tx, typed: Plan) -> Text {
  add_street(edit db, edit tx, typed)
}

// The sample's runs are logged in the supervisor's own name, so that they can withdraw them.
export mutation load_sample(_: Staff, edit db: State, edit tx: Tx) -> Text {
  id = add_street(edit db, edit tx, sample.street())
  for report in sample.reports() { runs.add_to_log(edit db, edit tx, id, report) }
  id
}

fn add_street(edit db: State, edit tx: Tx, typed: Plan) -> Text {
  id = tx.new_id()
  db.streets.insert(id, Street { plan: checked(db, id, typed) })
  id
}

// Returns the plan as it should be saved under `id`, or says at which field it's wrong.
fn checked(db: State, id: Str, typed: Plan) -> Plan {
  tidy = trimmed(typed)
  if state.repeated_manhole(tidy) is some(position) {
    message = "Two manholes have this name. Crews need to tell them apart."
    fail calls.invalid(message, field: "legs[{position - 1}].manhole")
  }

  name_key = unicode.name_key(tidy.name)
  if db.streets.find(it => it.name, name_key) is some((other_id, _)) and other_id != id {
    fail calls.invalid("{tidy.name} is already in the log.", field: "name")
  }

  tidy
}

fn trimmed(typed: Plan) -> Plan {
  Plan {
    name: unicode.trim(typed.name),
    top_manhole: unicode.trim(typed.top_manhole),
    legs: typed.legs.map(leg => Leg { ..leg, manhole: unicode.trim(leg.manhole) }),
  }
}

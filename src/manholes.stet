// Putting in a manhole that the plan missed, and renaming one. Both keep every run.
import calls
import unicode
import server/backend { Staff, Tx }
import ../share/plan { Manhole }
import ../share/street { Street }
import ./access
import ./state { State }
import ./streets { save_correction }

// If the manhole already has exactly this name, this changes nothing and returns false.
export mutation rename(
  _: Staff,
  edit db: State,
  edit tx: Tx,
  street_id: Text,
  manhole: Manhole,
  version: Int,
  name: Manhole,
) -> Bool {
  street = access.street(db, street_id)
  position = street.stations()
      .find_where(it => it.name == manhole and it.tag.name_version == version)
    else fail calls.invalid(
      "That manhole has changed since you chose it. Choose it again.",
      field: "manhole",
    )
  tidy = unicode.trim(name)
  if tidy == manhole { return false }

  renamed = street.renamed(position, tidy)
  check_names(renamed)
  save_correction(edit db, tx, street_id, :renamed(position), renamed)
  true
}

fn check_names(street: Street) {
  if state.repeated_manhole(street.plan) is not none {
    fail calls.invalid(
      "Another manhole has this name. Crews need to tell them apart.",
      field: "name",
    )
  }
}

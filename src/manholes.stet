// Putting in a manhole that the plan missed, and renaming one. Both keep every run.
import calls
import unicode
import server/backend { Staff, Tx, User }
import ../share/plan { Length, Manhole, Meters, Pipe, max_pipes, meters }
import ../share/street { Street }
import ./access
import ./corrections { pipe_has_changed }
import ./naming
import ./state { State }
import ./streets { save_correction }

pub data VersionedPipe { pipe: Pipe, version: Int }
pub data VersionedManhole { name: Manhole, version: Int }
pub data Choices { street: Text, pipes: List<VersionedPipe>, manholes: List<VersionedManhole> }

export query choices(_user: User, db: State, street_id: Text) -> Choices {
  street = access.street(db, street_id)
  pipes = street.plan.pipes()
  Choices {
    street: street.plan.name,
    pipes: List.filled_by(pipes.size, i => VersionedPipe {
      pipe: pipes[i],
      version: street.pipe_version(i),
    }),
    manholes: street.stations()
      .map(it => VersionedManhole { name: it.name, version: it.tag.name_version }),
  }
}

// `pipe` and `version` are as the supervisor saw them, and `from` is the end that they measured
// from.
export mutation put_in(
  _: Staff,
  edit db: State,
  edit tx: Tx,
  street_id: Text,
  pipe: Pipe,
  version: Int,
  name: Manhole,
  distance: Meters,
  from: Manhole,
) {
  claim identical(db.runs, old db.runs)
  claim if fails { identical(db, old db) }

  // It's the pipe that they chose, and the manhole is as far as they said from the end they named.
  claim if succeeds {
    old db.streets.row(street_id) is some(before) and any i, chosen in before.plan.pipes() {
      chosen == pipe and before.pipe_version(i) == version and any above: Length {
        (from == pipe.upper and above == distance
            or from == pipe.lower and above + distance == pipe.length)
          and above < pipe.length
          and db.streets.row(street_id) == before.split(i, above, unicode.trim(name))
      }
    }
  }

  street = access.street(db, street_id)
  position = street.plan.pipes().find(pipe) else fail pipe_has_changed()
  if street.pipe_version(position) != version { fail pipe_has_changed() }
  if street.plan.legs.size == max_pipes {
    fail calls.invalid(
      "{street.plan.name} already has {max_pipes} pipes, which is the most that a street can have."
    )
  }

  if pipe.opposite(from) is none {
    fail calls.invalid("Choose the end that you measured from.", field: "from")
  }

  if not (0 < distance < pipe.length) {
    message = "The manhole has to be inside the pipe. Enter more than 0 m and less than {meters(pipe.length)}."
    fail calls.invalid(message, field: "distance")
  }

  from_upper = if from == pipe.upper { distance } else { pipe.length - distance }
  split = street.split(position, from_upper, unicode.trim(name))
  check_names(street, split)
  save_correction(edit db, tx, street_id, :put_in(position + 1), split)
}

// If the manhole already has exactly this name, this changes nothing and returns false.
export mutation rename(
  _: Staff,
  edit db: State,
  edit tx: Tx,
  street_id: Text,
  manhole: Manhole,
  version: Int,
  name: Manhole,
) -> Bool {
  claim identical(db.runs, old db.runs)
  claim if succeeds { result == (unicode.trim(name) != manhole) }
  claim if succeeds and result {
    old db.streets.row(street_id) is some(before) and any i, station in before.stations() {
      (station.name, station.tag.name_version) == (manhole, version)
        and db.streets.row(street_id) == before.renamed(i, unicode.trim(name))
    }
  } else {
    identical(db, old db)
  }

  street = access.street(db, street_id)
  position = street.stations()
      .find_where(it => it.name == manhole and it.tag.name_version == version)
    else fail calls.invalid(
      "That manhole has changed since you chose it. Choose the manhole again.",
      field: "manhole",
    )
  tidy = unicode.trim(name)
  if tidy == manhole { return false }

  renamed = street.renamed(position, tidy)
  check_names(street, renamed)
  save_correction(edit db, tx, street_id, :renamed(position), renamed)
  true
}

fn check_names(before: Street, after: Street) {
  if_repeated = "Another manhole has this name."
  naming.check_manholes(after.plan, before.plan.manholes(), if_repeated, _ => "name")
}

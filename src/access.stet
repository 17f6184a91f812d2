// Who may see and do what. Everyone who is signed in reads every street, run and correction. The
// exports that change streets or strike out runs take `Staff`, which only supervisors and admins
// are.
import calls
import ../share/street { Street }
import ./state { Correction, Run, State }

pub fn street(db: State, id: Str) -> Street {
  db.streets.get(id) else fail calls.not_found("That street isn't in the log.")
}

// The newest comes first.
pub fn street_ids(db: State) -> List<Text> { db.streets.all().reversed().keys() }

// A street's runs, each with its id. The oldest comes first.
pub fn runs(db: State, street_id: Str) -> List<(Text, Run)> {
  claim succeeds == (db.streets.row(street_id) is not none)
  claim if succeeds {
    every (id, saved) in result { db.runs.row((street_id, id)) == saved }
  }

  claim if succeeds {
    every id: Text {
      if db.runs.row((street_id, id)) is some(saved) { result.has((id, saved)) }
    }
  }

  _ = street(db, street_id)
  db.runs.all().under(street_id).to_list().map(((key, saved)) => (copy key.1, copy saved))
}

// The oldest comes first.
pub fn corrections(db: State, street_id: Str) -> List<Correction> {
  _ = street(db, street_id)
  db.corrections.all().under(street_id).values()
}

pub fn last_correction(db: State, street_id: Str) -> Correction? {
  _ = street(db, street_id)
  db.corrections.get((street_id, db.corrections.count_under(street_id) - 1))
}

pub fn run(db: State, street_id: Str, id: Str) -> Run {
  db.runs.get((street_id, id)) else fail calls.not_found("That run isn't in the log.")
}

// The log asks this too, so the page offers only what the server would allow.
pub fn may_withdraw(user_id: Str, saved: Run) -> Bool { saved.crew_id == user_id }

pub fn run_to_withdraw(db: State, user_id: Str, street_id: Str, id: Str) -> Run {
  claim succeeds == (db.runs.row((street_id, id))?.crew_id == user_id)

  saved = run(db, street_id, id)
  if not may_withdraw(user_id, saved) {
    fail calls.forbidden("Only the crew that logged a run can withdraw it.")
  }

  saved
}

// A street's runs go with it, and nobody may remove another crew's, even one that no longer counts.
pub fn may_delete_street(db: State, user_id: Str, street_id: Str) -> Bool {
  db.runs.all().under(street_id).values().all(saved => saved.crew_id == user_id)
}

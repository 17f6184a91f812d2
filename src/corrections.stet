// The list of each street's corrections, which streets.save_correction adds to.
import calls
import server/backend { User }
import ../share/changes { Change }
import ../share/changes
import ../share/plan { Meters }
import ./access
import ./account
import ./state { Correction, State }

pub data Signature { supervisor: Text, corrected_at: Moment }

pub data ListedCorrection {
  signature: Signature,
  length_before: Meters,
  length_after: Meters,
  changes: List<Change>,
}

// The oldest comes first.
export query list(_user: User, db: State, street_id: Text) -> List<ListedCorrection> {
  access.corrections(db, street_id).map(saved => ListedCorrection {
    signature: signature_of(db, saved),
    length_before: saved.before.length(),
    length_after: saved.after.length(),
    changes: changes.made_by(saved.action, saved.before, saved.after),
  })
}

export query last(_user: User, db: State, street_id: Text) -> Signature? {
  last_signature(db, street_id)
}

pub fn last_signature(db: State, street_id: Str) -> Signature? {
  signature_of(db, try access.last_correction(db, street_id))
}

// The refusal for a run or a new manhole, if its pipe has been corrected since it was chosen.
pub fn pipe_has_changed() -> calls.CallError {
  calls.invalid("That pipe has changed since you chose it. Choose the pipe again.", field: "pipe")
}

fn signature_of(db: State, saved: Correction) -> Signature {
  Signature {
    supervisor: account.name_of(db, saved.supervisor_id),
    corrected_at: saved.corrected_at,
  }
}

// Who may see and do what. Everyone who is signed in reads every street and every run. The exports
// that change streets take `Staff`, which only supervisors and admins are.
import calls
import ../share/plan { Plan }
import ./state { State }

pub fn street(db: State, id: Str) -> Plan {
  db.streets.get(id)?.plan else fail calls.not_found("That street isn't in the log.")
}

// The newest comes first.
pub fn street_ids(db: State) -> List<Text> { db.streets.all().reversed().keys() }

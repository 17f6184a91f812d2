// What earlier releases left behind, and where the code allows for it. None of it is ever
// converted, so each allowance has to stay. test/upgrade.py starts on data with 3 and 4 in it.
//
// 1. Runs from before manholes could be renamed have no `meant`. `Run.ends` finds their manholes by
//    the names in their reports, in era 0.
// 2. Streets that haven't been corrected since then have no `tags`, and nor does a new street until
//    its first correction. `Street.stations` and `Street.pipe_version` give them those of era 0.
// 3. Edits from before each began a new era could give a new manhole the id of one that had been
//    taken out. `span_of`, below, keeps a run that no longer counts from moving to it.
// 4. Names from before today's checks may look alike, or have invisible characters. So only a new
//    name is checked, by `naming.check_manholes`, `streets.plan_to_save`, `account.objection_to`
//    and the rules. At startup, `naming.has_distinct_manholes` lets look-alikes through.
// 5. Addresses from before pipes had versions name a pipe by its upper manhole alone. The page's
//    `run_place.with_key` still finds it.
import ../share/course { Span }
import ../share/street { Station, with_id }
import ./access
import ./state { Run, State }

// Where the log has a run. One that no longer counts can't have meant a manhole that came after it,
// even if that has the same id.
pub fn span_of(saved: Run, stations: [Station], times_added: Map<Text, Moment>) -> Span? {
  ends = saved.ends()
  if not saved.counts() {
    for id in [copy ends.from, copy ends.toward] {
      name = (try with_id(stations, id)).name
      if times_added.get(name) is some(time) and time > saved.logged_at { return none }
    }
  }

  ends.span(stations)
}

// When each of a street's manholes was added, by its name today. One that the street began with
// has the epoch, or no time.
pub fn times_added(db: State, street_id: Str) -> Map<Text, Moment> {
  var times = Map<Text, Moment>()
  for saved in access.corrections(db, street_id) {
    before = saved.before.manholes()
    for position, name in saved.after.manholes() {
      if before.has(name) { continue }
      times[name] = if saved.action is :renamed(_) {
        times.get(before[position]) else Moment.epoch()
      } else {
        saved.corrected_at
      }
    }
  }

  times
}

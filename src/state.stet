// What the server saves, and the rules that it follows. Rows are held in memory, and each change is
// synced to a log on disk before the reply is sent.
import unicode
import server/members
import server/saved_state { Tx }
import server/store
import ../share/course { Course }
import ../share/plan { Plan }
import ../share/run { Reason, Report }
import ../share/street {
  Action, Ends, ManholeId, Station, Street, goes_by_names, moves_nothing, with_name,
}
import ./naming
import ./roles { Role }

// A form shows the message that follows each `where`.
pub type UserName = Text
  where not it.is_blank() and it.char_count() <= 100, "Enter a name of up to 100 characters."

// Nothing looks a street up by this. It stops any mutation from saving two with the same name.
pub data StreetIndexes { name: store.Index<Text> }

pub StreetIndexes is store.Indexes<Text, Street> {
  fn add_keys(edit self, _id: Text, street: Street) {
    @name.add_unique(unicode.name_key(street.plan.name))
  }
}

// One change to a street's plan.
pub data Correction {
  supervisor_id: Text,
  corrected_at: Moment,
  before: Plan,
  after: Plan,
  action: Action = :edited,
}

pub data Strike { supervisor_id: Text, struck_at: Moment, reason: Reason }

// The strike is a supervisor's entry, and all the rest is the crew's. The report has the names that
// the manholes had at the time.
pub data Run {
  report: Report,
  crew_id: Text,
  logged_at: Moment,
  withdrawn_at: Moment? = none,
  strike: Strike? = none,
  meant: Ends? = none,  // Only older data has none (older_data.stet).
}

pub fn Run.ends(self) -> Ends {
  @meant else Ends {
    from: ManholeId { first_name: @report.from },
    toward: ManholeId { first_name: @report.toward },
  }
}

pub fn Run.course(self, stations: [Station]) -> Course? {
  Course(try @ends().span(stations), @report)
}

pub fn Run.fits(self, stations: [Station]) -> Bool {
  @course(stations) is some(course) and course.fits()
}

// A run that no longer counts stays in the log, so that people can see why a gap has come back.
pub fn Run.counts(self) -> Bool { @withdrawn_at is none and @strike is none }

// Everyone who is signed in may read all of these rows, so none of them is private.
pub type State {
  // By user id. Show these to others, and not email addresses.
  pub names: store.Table<Text, UserName> = store.Table(),
  pub streets: store.Table<Text, Street, store.InMemory, StreetIndexes> = store.Table(),  // by id

  // By the street's id and then the run's, so each street's runs are together, oldest first.
  pub runs: store.Table<(Text, Text), Run> = store.Table(),

  // By the street's id, and then by how many of its corrections came earlier.
  pub corrections: store.Table<(Text, Int), Correction> = store.Table(),
}

pub State is store.Tables

pub const database = saved_state.Database<State>.new()

// Users sign in with an email address that they've shown is theirs. Their session is in a cookie.
pub const store_options: saved_state.Options = saved_state.Options {
  members: members.Options {
    token_transport: :cookie,
    names: :confirmed_emails,
    // So that an admin who leaves can be removed by another. Any admin can then demote or disable
    // the rest.
    top_role: Role.admin.rank(),
  },
}

pub State is saved_state.Stored {
  keeps_members = true
  keeps_jobs = true
  staff_role = Role.supervisor.rank()  // The lowest rank for an export that takes `Staff`.

  // This runs after every change, whichever mutation, job or sign-up made it. If a rule is broken,
  // nothing is saved. A new table won't compile until it's listed here, so give it its rules.
  fn rules(before: State, after: State, edit tx: Tx) {
    State { names: _, streets: _, runs: _, corrections: _ } = after

    only_supervisors_name_others(before, after, edit tx)
    crew_names_look_different(before, after, edit tx)
    new_names_are_visible(before, after, edit tx)

    only_supervisors_change_streets(before, after, edit tx)
    changed_streets_get_an_entry(before, after, edit tx)
    entries_record_their_change(before, after, edit tx)
    only_edits_move_manholes(before, after, edit tx)
    manholes_are_never_reused(before, after, edit tx)
    edits_put_nothing_inside_a_run(before, after, edit tx)

    new_runs_are_tied_to_their_pipe(before, after, edit tx)
    runs_are_logged_in_own_name(before, after, edit tx)
    crews_alter_only_own_runs(before, after, edit tx)
    only_supervisors_strike_out(before, after, edit tx)
    runs_are_never_rewritten(before, after, edit tx)

    // The invariants share helpers with the mutations, so one slip could get past both. This
    // doesn't use them.
    if not tx.skips_proof {
      proved require if before.every_run_fits() { after.every_run_fits() }
    }
  }

  // These run after every change too, and on all the rows when a new release starts.
  fn invariants(before: State, after: State, edit checks: saved_state.Checks) {
    State { streets, runs, corrections, .. } = after

    names_are_distinct = streets.all_changes(before.streets, (_, _, street) => {
      naming.has_distinct_manholes(street?.plan else return true)
    })

    kept_distinct =
      checks.keeps_rule("no two manholes of a street share a name", names_are_distinct)
    proved require kept_distinct

    new_runs_fit = runs.all_changes(before.runs, ((street_id, _), _, new_run) => {
      saved = new_run else return true
      not saved.counts()
        or (streets.get(street_id) is some(street) and saved.fits(street.stations()))
    })

    kept_new_runs = checks.keeps_rule("a run that counts fits between its manholes", new_runs_fit)
    proved require kept_new_runs

    old_runs_fit = streets.all_changes(before.streets, (street_id, old_street, new_street) => {
      if old_street is none { return true }  // Its runs are new too, so the rule above has them.
      street = new_street else return runs.keys_in(:under(street_id)).is_empty()
      after.first_misfit(street_id, street) is none
    })

    kept_old_runs =
      checks.keeps_rule("no change to a street leaves a run without its pipe", old_runs_fit)
    proved require kept_old_runs

    corrections_go_too = streets.all_changes(before.streets, (street_id, _, street) => {
      street is not none or corrections.keys_in(:under(street_id)).is_empty()
    })

    kept_corrections = checks.keeps_rule("a street's corrections go with it", corrections_go_too)
    proved require kept_corrections
  }
}

// ## The rules
// Each `proved require` has the prover show that no mutation breaks its rule.

fn is_by_supervisor(tx: Tx) -> Bool { tx.role >= Role.supervisor.rank() }

fn only_supervisors_name_others(before: State, after: State, edit tx: Tx) {
  holds = after.names.all_changes(before.names, (member_id, _, _) => member_id == tx.user_id)
    or is_by_supervisor(tx)
  kept = tx.keeps_rule("only a supervisor can set someone else's name", holds)
  proved require kept
}

fn crew_names_look_different(before: State, after: State, edit tx: Tx) {
  holds = after.names.all_changes(before.names, (member_id, old_name, name) => {
    name == old_name or not after.is_name_taken(name else return true, member_id)
  })

  kept = tx.keeps_rule("nobody is given a name that looks like another's", holds)
  proved require kept
}

fn new_names_are_visible(before: State, after: State, edit tx: Tx) {
  in_crews = after.names.all_changes(before.names, (_, old_name, name) => {
    name == old_name or naming.is_visible(name else return true)
  })

  in_streets = after.streets.all_changes(before.streets, (_, old_street, new_street) => {
    (previous, current) = (old_street?.plan, new_street?.plan else return true)
    (current.name == previous?.name or naming.is_visible(current.name))
      and naming.invisible_manhole(current, previous?.manholes() else []) is none
  })

  kept = tx.keeps_rule("no new name has an invisible character", in_crews and in_streets)
  proved require kept
}

fn only_supervisors_change_streets(before: State, after: State, edit tx: Tx) {
  holds = after.streets.all_changes(before.streets, (_, _, _) => is_by_supervisor(tx))
  kept = tx.keeps_rule("only a supervisor can change the streets", holds)
  proved require kept
}

fn changed_streets_get_an_entry(before: State, after: State, edit tx: Tx) {
  holds = after.streets.all_changes(before.streets, (street_id, old_street, new_street) => {
    (previous, current) = (old_street else return true, new_street else return true)
    next = before.next_correction_key(street_id)
    current == previous or (after.corrections.has(next) and not before.corrections.has(next))
  })

  kept = tx.keeps_rule("a street's plan never changes without a new entry", holds)
  proved require kept
}

fn entries_record_their_change(before: State, after: State, edit tx: Tx) {
  holds = after.corrections.all_changes(
    before.corrections,
    ((street_id, _), old_entry, new_entry) => {
      entry = new_entry else return not after.streets.has(street_id)
      if old_entry is some(earlier) { return entry == earlier }
      (entry.supervisor_id, entry.corrected_at) == (tx.user_id, tx.now)
        and entry.before == before.streets.get(street_id)?.plan
        and entry.after == after.streets.get(street_id)?.plan
        and entry.after != entry.before
    },
  )

  kept = tx.keeps_rule("an entry says who changed what, and only goes with its street", holds)
  proved require kept
}

fn only_edits_move_manholes(before: State, after: State, edit tx: Tx) {
  holds = after.streets.all_changes(before.streets, (street_id, old_street, new_street) => {
    (previous, current) = (old_street else return true, new_street else return true)
    entry = after.corrections.get(before.next_correction_key(street_id))
    if entry?.action is some(:put_in(_) | :renamed(_)) {
      moves_nothing(previous.stations(), current.stations())
    } else {
      current == previous or goes_by_names(previous.stations(), current.stations())
    }
  })

  kept = tx.keeps_rule("only an edit moves a manhole, and an edit goes by names", holds)
  proved require kept
}

fn manholes_are_never_reused(before: State, after: State, edit tx: Tx) {
  holds = after.streets.all_changes(before.streets, (_, old_street, new_street) => {
    (previous, current) = (old_street else return true, new_street else return true)
    current.reuses_nothing_of(previous)
  })

  kept = tx.keeps_rule("a new manhole or name is never taken for an earlier one", holds)
  proved require kept
}

fn edits_put_nothing_inside_a_run(before: State, after: State, edit tx: Tx) {
  holds = after.streets.all_changes(before.streets, (street_id, old_street, new_street) => {
    (previous, current) = (old_street else return true, new_street else return true)
    entry = after.corrections.get(before.next_correction_key(street_id))
    entry?.action != :edited
      or after.first_parted(street_id, previous.stations(), current.stations()) is none
  })

  kept = tx.keeps_rule("no edit puts another manhole between those of a run that counts", holds)
  proved require kept
}

fn new_runs_are_tied_to_their_pipe(before: State, after: State, edit tx: Tx) {
  holds = after.runs.all_changes(before.runs, ((street_id, _), old_run, new_run) => {
    if old_run is not none { return true }
    added = new_run else return true
    after.streets.get(street_id) is some(street) and is_as_meant(added, street)
  })

  kept = tx.keeps_rule("a new run fits one pipe, and is tied to the manholes that it names", holds)
  proved require kept
}

fn runs_are_logged_in_own_name(before: State, after: State, edit tx: Tx) {
  holds = after.runs.all_new_values(before.runs, it => it.crew_id, id => id == tx.user_id)
  kept = tx.keeps_rule("nobody logs a run in another crew's name", holds)
  proved require kept
}

fn crews_alter_only_own_runs(before: State, after: State, edit tx: Tx) {
  holds = after.runs.all_changes(before.runs, (_, old_run, new_run) => {
    previous = old_run else return true
    previous.crew_id == tx.user_id
      or (new_run is some(current) and Run { ..current, strike: previous.strike } == previous)
  })

  kept = tx.keeps_rule("nobody alters or removes what another crew entered", holds)
  proved require kept
}

fn only_supervisors_strike_out(before: State, after: State, edit tx: Tx) {
  holds = after.runs.all_new_values(
    before.runs,
    it => it.strike,
    new_strike => {
      strike = new_strike else return true
      is_by_supervisor(tx) and strike.supervisor_id == tx.user_id and strike.struck_at == tx.now
    },
  )

  kept = tx.keeps_rule("only a supervisor strikes out a run, in their own name", holds)
  proved require kept
}

fn runs_are_never_rewritten(before: State, after: State, edit tx: Tx) {
  holds = after.runs.all_changes(before.runs, ((street_id, _), old_run, new_run) => {
    previous = old_run else return true
    current = new_run else return not after.streets.has(street_id)
    is_withdrawal = Run { ..current, withdrawn_at: none } == previous
    is_strike = Run { ..current, strike: none } == previous
    current == previous or (previous.counts() and (is_withdrawal or is_strike))
  })

  kept =
    tx.keeps_rule("a run is only withdrawn or struck out, once, or goes with its street", holds)
  proved require kept
}

// ## What the rules and the mutations ask of the rows

// Every run that's neither withdrawn nor struck out is in a street, and fits between its manholes.
spec fn State.every_run_fits(self) -> Bool {
  every key: (Text, Text) {
    if @runs.row(key) is some(saved) and saved.withdrawn_at is none and saved.strike is none {
      @streets.row(key.0) is some(street)
        and saved.ends().span(street.stations()) is some(span)
        and Course(span, saved.report).fits()
    }
  }
}

pub fn is_as_meant(added: Run, street: Street) -> Bool {
  (stations, report, ends) = (street.stations(), added.report, added.ends())
  report.fits_street(street.plan)
    and with_name(stations, report.from)?.tag.id == ends.from
    and with_name(stations, report.toward)?.tag.id == ends.toward
}

fn State.next_correction_key(self, street_id: Str) -> (Text, Int) {
  (street_id, @corrections.count_under(street_id))
}

// Whether anyone but this member has a name that looks like this one.
pub fn State.is_name_taken(self, name: Str, member_id: Str) -> Bool {
  claim result == any id: Text {
    id != member_id and @names.row(id) is some(other) and naming.key(other) == naming.key(name)
  }

  wanted = naming.key(name)
  for (id, other) in @names.all().to_list() {
    if id != member_id and naming.key(other) == wanted {
      prove @names.row(id) == other
      return true
    }
  }

  false
}

// Returns a run that counts in this street, and wouldn't fit it if it were like this.
pub fn State.first_misfit(self, street_id: Str, proposed: Street) -> Run? {
  claim (result is none) == every id: Text {
    if @runs.row((street_id, id)) is some(saved) and saved.counts() {
      saved.fits(proposed.stations())
    }
  }

  stations = proposed.stations()
  for (key, saved) in @runs.all().under(street_id).to_list() {
    if saved.counts() and not saved.fits(stations) {
      prove @runs.row((street_id, key.1)) == saved
      return saved
    }
  }

  none
}

// Returns a run that counts in this street, and that this change puts another manhole into.
pub fn State.first_parted(self, street_id: Str, before: [Station], after: [Station]) -> Run? {
  claim (result is none) == every id: Text {
    if @runs.row((street_id, id)) is some(saved) and saved.counts() {
      not saved.ends().are_parted(before, after)
    }
  }

  for (key, saved) in @runs.all().under(street_id).to_list() {
    if saved.counts() and saved.ends().are_parted(before, after) {
      prove @runs.row((street_id, key.1)) == saved
      return saved
    }
  }

  none
}

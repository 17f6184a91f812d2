// What the server saves, and the rules that it follows. Rows are held in memory, and each change is
// synced to a log on disk before the reply is sent.
import unicode
import server/members
import server/saved_state
import server/store
import ../share/plan { Plan }
import ./roles { Role }

// A form shows the message that follows each `where`.
pub type UserName = Text
  where not it.is_blank() and it.char_count() <= 100, "Enter a name of up to 100 characters."

// All of a Plan comes from the supervisor's form, so anything else about a street goes beside it.
pub data Street { plan: Plan }

pub data StreetIndexes { name: store.Index<Text> }

pub StreetIndexes is store.Indexes<Text, Street> {
  fn add_keys(edit self, _id: Text, street: Street) {
    @name.add_unique(unicode.name_key(street.plan.name))
  }
}

// Everyone who is signed in may read all of these rows, so none of them is private.
pub type State {
  // By user id. Show these to others, and not email addresses.
  pub names: store.Table<Text, UserName> = store.Table(),
  pub streets: store.Table<Text, Street, store.InMemory, StreetIndexes> = store.Table(),  // by id
}

pub State is store.Tables

pub const database = saved_state.Database<State>.new()

// Users sign in with an email address that they've shown is theirs. Their session is in a cookie.
pub const store_options: saved_state.Options = saved_state.Options {
  members: members.Options {
    token_transport: :cookie,
    names: :confirmed_emails,
    // So that an admin who leaves can be removed by another. Any admin can then demote or disable
    // the rest.
    top_role: Role.admin.rank(),
  },
}

pub State is saved_state.Stored {
  keeps_members = true
  keeps_jobs = true
  staff_role = Role.supervisor.rank()  // The lowest rank for an export that takes `Staff`.

  // This runs after every change, whichever mutation, job or sign-up made it. If a rule is broken,
  // nothing is saved. Each `proved require` has the prover show that no mutation breaks its rule.
  fn rules(before: State, after: State, edit tx: saved_state.Tx) {
    State { names, streets } = after
    is_supervisor = tx.role >= Role.supervisor.rank()

    only_own_name = names.all_changes(before.names, (member_id, _, _) => member_id == tx.user_id)
    tx.guard_rule("only a supervisor can set someone else's name", only_own_name or is_supervisor)

    by_supervisor = streets.all_changes(before.streets, (_, _, _) => is_supervisor)
    kept_streets = tx.keeps_rule("only a supervisor can change the streets", by_supervisor)
    proved require kept_streets
  }

  // These run after every change too, and on all the rows when a new release starts.
  fn invariants(before: State, after: State, edit checks: saved_state.Checks) {
    State { streets, .. } = after

    are_distinct = streets.all_changes(before.streets, (_, _, street) => {
      repeated_manhole(street?.plan else return true) is none
    })

    checks.guard_rule("no two manholes of a street share a name", are_distinct)
  }
}

// Returns the position of the first manhole that has the name of one above it.
pub fn repeated_manhole(street: Plan) -> Int? {
  var names = Set<Text>()
  for position, manhole in street.manholes() {
    if not names.add(unicode.name_key(manhole)) { return position }
  }

  none
}

import calls { Edit }
import server/access_test { Customer }
import server/scenarios { TestClient, anonymous }
import server/two_worlds
import ../share/plan { Plan }
import ../share/run { Report, Stop, report }
import ../share/typing { Place, Typing }
import ./helpers { account_id, add_mill_lane, invited, logged, pipe, signed_in }
import ./main { play }
import ./people
import ./runs
import ./streets

// This fails if a user can see or change what's another's, or use what's only for staff. It finds
// each export by itself. What the app is meant to share is listed here.
test "each route keeps users apart" with scenarios {
  set_time_limit(5m)
  access_test.run(play, set_up_users, [
    :shared("/_calls/account/join"),
    :shared("/_calls/corrections/*"),
    :shared("/_calls/manholes/choices"),
    :shared("/_calls/reset/*"),
    :shared("/_calls/runs/list"),
    :shared_input("POST /_calls/runs/log", "street_id"),  // Any crew may work in any street.
    :shared_input("POST /_calls/runs/log_typed", "street_id"),
    :shared("/_calls/streets/plan_of"),
    :shared("/_calls/surveys/*"),
  ])
}

// The test above lets a `:shared` route send anything. This one plays a scene twice, changing only
// a secret, and fails if any route then sends an outsider something different.
test "only a supervisor can tell what a crew's email address is" with scenarios {
  set_time_limit(5m)
  two_worlds.run(play, worlds => {
    (admin, bo) = (signed_in("admin"), invited("bo"))
    street = add_mill_lane()
    _ = worlds.secretly_either(
      owner: admin,
      outsiders: [bo, anonymous()],
      () => admin.post_call(Server.people.invite("Ann", "ann@example.com", :crew)),
      () => admin.post_call(Server.people.invite("Ann", "amy@example.com", :crew)),
    )

    log_by_form(bo, street, :roots)
    _ = bo.send(Server.runs.withdraw(street, logged(bo, street, report("A>B", 5))))
  })
}

fn log_by_form(crew: TestClient, street: Str, stop: Stop) {
  typed_for = Place { pipe_key: "A to B.1.0", start: "A", is_gone: false }
  typed = Typing { distance: 40, stop, note: "A brick", typed_for, quoted: "" }
  crew.send(Server.runs.log_typed(street, pipe("A>B", 40), 0, "A", typed))
}

// List what a lower role may use after `except`, so that a route that's added later is refused too.
const only_for_admins = """
  /_calls/people/* except /_calls/people/list /_calls/people/invite /_calls/people/withdraw
  /_calls/people/set_disabled
  """

// This is called for each of two users, on one server. If the test can't make an export work, it
// prints a line to add here, and a release waits for that.
fn set_up_users(name: Str) -> Customer {
  (user, signed_out, admin) = (invited(name), invited("old-{name}"), signed_in("admin"))
  expect signed_out.post("/_calls/sign_out", "").status() == 204
  (clerk, leaver) = (invited("clerk-{name}", :supervisor), invited("left-{name}", :supervisor))
  leaver_id = account_id("left-{name}")
  street = add_mill_lane("{name} lane")
  plan = admin.send(Server.streets.plan_of(street))
  _ = clerk.send(Server.streets.correct(street, Edit.of(plan, Plan { ..plan, name: "{name} way" })))
  _ = logged(leaver, street, report("A>B", 5))
  _ = user.send(Server.runs.withdraw(street, logged(user, street, report("A>B", 6))))
  _ = clerk.send(
    Server.runs.strike_out(street, logged(user, street, report("A>B", 7)), "Wrong pipe")
  )
  _ = logged(user, street, report("B>A", 40, :far_manhole))
  _ = logged(user, street, Report { ..report("B>A", 7, :other), note: "A brick" })
  for stop in Stop.all { log_by_form(user, street, stop) }
  Customer {
    people: [user],
    staff: [copy admin, copy clerk],  // They may see every user's data.
    staff_only: [
      "/_calls/manholes/* except /_calls/manholes/choices",
      "/_calls/people/*",
      "/_calls/runs/strike_out",
      "/_calls/streets/* except /_calls/streets/plan_of",
    ],
    refused: [(signed_out, "/_calls/account/my_name"), (clerk, only_for_admins)],
    leavers: [(leaver, admin.new_call(Server.people.set_disabled(leaver_id, true)))],
  }
}

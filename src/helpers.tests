// What the scenes in more than one file use. `play`, which runs a scene, is in main.tests.
//
// `Server.FILE.NAME(…)` makes the call that the page would. A client's `send` sends it and returns
// the result, or fails as it would on the page. `post_call` returns the whole reply.
import calls { Edit }
import test_tabs { BrowserTab, css }
import server/scenarios {
  Checkpoint, TestClient, anonymous, as_user, becomes_true, checkpoint, last_as_reply,
}
import ../share/plan { Leg, Length, Pipe, Plan, mill_lane }
import ../share/run { Report }
import ./account
import ./manholes
import ./people
import ./reset
import ./roles { Role }
import ./runs
import ./streets

// ## People

// The settings in `play` add an admin, who is `signed_in("admin")`.
pub fn signed_in(name: Str) -> TestClient {
  signing_in = Server.account.sign_in("{name}@example.com", "a-password")
  as_user(name).with_login(anonymous().post_call(signing_in))
}

// Has the admin invite someone, who chooses a password and signs in.
pub fn invited(name: Str, role: Role = :crew) -> TestClient {
  (admin, since) = (signed_in("admin"), checkpoint())
  admin.send(Server.people.invite(name, "{name.lower_ascii()}@example.com", role))
  anonymous().send(Server.reset.set_password(mailed_code(name, since), "a-password"))
  signed_in(name)
}

pub fn account_id(name: Str) -> Text {
  everyone = signed_in("admin").send(Server.people.list())
  copy (everyone.first_where(it => it.email == "{name}@example.com") else panic("not listed")).id
}

// Returns the code in the newest mail to them, which starts with a link that ends in it.
pub fn mailed_code(name: Str, since: Checkpoint) -> Text {
  to_them: Text = "MAIL {name.lower_ascii()}@example.com"
  expect becomes_true(20s, () => not since.outgoing_calls(to_them).is_empty())
  link = copy last_as_reply(since.outgoing_calls(to_them)).body.lines()[0]
  Text(link.cut('#').1 else panic("the code follows a #"))
}

pub fn sign_in_by_form(tab: BrowserTab, name: Str, password: Str) {
  tab.type("Email", "{name}@example.com")
  tab.type("Password", password)
  tab.click("Sign in")
}

// ## Streets and runs

// Has the admin add a street with Mill Lane's pipes, and returns its id.
pub fn add_mill_lane(name: Str = "Mill Lane") -> Text {
  signed_in("admin").send(Server.streets.add(Plan { ..mill_lane(), name }))
}

// Mill Lane, with another length for the pipe from A to B.
pub fn with_first_length(length: Length) -> Plan {
  var changed = mill_lane()
  changed.legs[0].length = length
  changed
}

// Returns a supervisor, and the sample street's id.
pub fn sample_street() -> (TestClient, Text) {
  sue = invited("sue", :supervisor)
  (copy sue, sue.send(Server.streets.load_sample()))
}

// The sample's last pipe is 27.5 m long, and no camera has been in it.
pub const last_pipe = "MH6 to MH7 (27.5 m)"

// The sample's headline once that pipe has been seen.
pub const without_last_pipe =
  "57.5 m of Tanners Row remains unseen, with the longest gap between MH3 and MH4"

// Builds a pipe from a route such as "A>B", where A is its upper manhole.
pub fn pipe(route: Str, length: Length) -> Pipe {
  (upper, some(lower)) = route.cut('>') else panic("a route has a >")
  Pipe { upper, lower, length }
}

// Edits a street to have these manholes, with the length of the pipe that leads to each. Its last
// `kept` pipes stay below them.
pub fn edit_to(
  supervisor: TestClient,
  id: Str,
  top_manhole: Str,
  below: [(Length, Text)],
  kept: Int = 0,
) {
  before = supervisor.send(Server.streets.plan_of(id))
  legs =
    List.filled_by(below.size, i => Leg { id: 100 + i, length: below[i].0, manhole: below[i].1 })
  after = Plan { ..before, top_manhole, legs: legs + before.legs[before.legs.size - kept..] }
  _ = supervisor.send(Server.streets.correct(id, Edit.of(before, after)))
}

// What may happen to Mill Lane after someone has chosen its pipe from B to C.
pub type Meanwhile =
  | split
  | split_and_joined
  | upper_renamed
  | lower_renamed_and_back
  | names_swapped

pub fn Meanwhile.happen(self, admin: TestClient, id: Str) {
  if self is :split | :split_and_joined {
    admin.send(Server.manholes.put_in(id, pipe("B>C", 25.5), 0, "X", 20, "B"))
  }

  if self is :split_and_joined {
    split = admin.send(Server.streets.plan_of(id))
    _ = admin.send(Server.streets.correct(id, Edit.of(split, mill_lane())))
  }

  renamings: List<(Text, Int, Text)> = match self {
    :upper_renamed => [("B", 0, "X")]
    :lower_renamed_and_back => [("C", 0, "X"), ("X", 1, "C")]
    :names_swapped => [("C", 0, "X"), ("A", 0, "C")]
    else => []
  }

  for (manhole, version, name) in renamings {
    expect admin.send(Server.manholes.rename(id, manhole, version, name))
  }
}

// Logs a run, and returns its id.
pub fn logged(crew: TestClient, street_id: Str, reported: Report, version: Int = 0) -> Text {
  crew.send(Server.runs.log(street_id, reported, version))
  copy (crew.send(Server.runs.list(street_id)).last() else panic("it was just logged")).id
}

// ## The page

pub const distance_field = "Distance reached, in meters"
pub const choose_again = "That pipe has changed since you chose it. Choose the pipe again."

// The summary's link for a pipe such as "A>B", which hasn't changed since the street was added.
pub fn run_form_address(street_id: Str, route: Str, from: Str = "") -> Text {
  (upper, some(lower)) = route.cut('>') else panic("a route has a >")
  "/streets/{street_id}/new-run?pipe={upper}%20to%20{lower}.{upper.size}.0&from={from}"
}

pub fn fill_in(tab: BrowserTab, pipe: Str, start_at: Str, distance: Str, stop: Str) {
  tab.type("Pipe", pipe)
  tab.click(start_at)
  tab.type(distance_field, distance)
  tab.click(stop)
}

// These select the annotations of each color.
pub const red = ".annotation:not(.is-minor)"
pub const gray = ".annotation.is-minor"

pub fn texts_in_pipe(tab: BrowserTab, number: Int, selector: Str) -> List<Text> {
  tab.texts(css("#pipe-{number} {selector}"))
}

// The style of the one element that matches, without its spaces.
pub fn style_of(tab: BrowserTab, selector: Str) -> Text {
  (tab.attribute(css(selector), "style") else "").replace(" ", "")
}

// One column of the log, counting from 1.
pub fn column(tab: BrowserTab, number: Int) -> List<Text> {
  tab.texts(css("tbody tr > :nth-child({number})"))
}

// Downloads the log, and returns its lines without the heading or any quotes.
pub fn downloaded(tab: BrowserTab) -> List<Text> {
  tab.click("Download")
  file = copy tab.downloads().last() else panic("it was just downloaded")
  file.text().replace(`"`, "").lines()[1..].map(line => Text(line))
}

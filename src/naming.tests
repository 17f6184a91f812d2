import server/scenarios { TestClient }
import ../share/plan { Plan, mill_lane }
import ./account { signed_in }
import ./main { play }
import ./people
import ./streets

with scenarios

type Named = crew | street | manhole

// Gives something new this name, in a log that has one of its kind called "Al Day".
fn is_accepted(admin: TestClient, kind: Named, name: Str, number: Int) -> Bool {
  var street = Plan { ..mill_lane(), name: "Street {number}", top_manhole: "Al Day" }
  if kind is :street { street.name = name }
  if kind is :manhole { street.legs[1].manhole = name }
  reply = if kind is :crew {
    admin.post_call(Server.people.invite(name, "crew{number}@example.com", :crew))
  } else {
    admin.post_call(Server.streets.add(street))
  }

  expect reply.status() is 200 | 400
  reply.status() == 200
}

// "Al Day" with each of Unicode's spaces, and with one character from each block of invisible ones.
fn disguises() -> List<Text> {
  var found: List<Text> = ["AL DAY"], was_invisible = false
  for code in 0..0xe1000 {
    c = Char.of(code) else continue
    is_invisible = unicode.is_default_ignorable(c)
    if c.is_space() { found.extend(["Al{c}Day", "Al {c}Day"]) }
    if is_invisible and not was_invisible { found.extend(["A{c}l Day", "Al Day {c}"]) }
    was_invisible = is_invisible
  }

  found
}

const look_alikes = disguises()

// The last is Persian, which needs its joiner.
const different_names: List<Text> = ["Al Day 2", "AlDay", "Ål Day", "علی\u{200c}رضا"]

test "a name is refused if it looks like one that's in use, and accepted if it doesn't" {
  set_time_limit(2m)
  kind: Named = each(:crew, :street, :manhole)
  play(() => {
    admin = signed_in("admin")
    if kind is not :manhole { expect is_accepted(admin, kind, "Al Day", -1) }
    for number, name in look_alikes + different_names {
      expect (name, is_accepted(admin, kind, name, number)) == (name, different_names.has(name))
    }
  })
}

test "a crew's name can't be invisible, or be turned round to read as another's" {
  play(() => {
    name = each("\u{200e}", "\u{3164}", "\u{2800}", "\u{202e}nimdA", "Admin\u{1}")
    expect not is_accepted(signed_in("admin"), :crew, name, 0)
  })
}

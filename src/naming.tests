import calls { Edit }
import test_tabs { css }
import server/scenarios { TestClient }
import ../share/plan { Leg, Plan, mill_lane }
import ../share/run { Report, report }
import ./helpers { add_mill_lane, logged, pipe, sample_street, signed_in }
import ./main { play }
import ./manholes
import ./people
import ./runs
import ./streets
import ./surveys
import ./corrections

with scenarios

type Named = crew | street | manhole

// Gives something new this name, in a log that has one of its kind called "Al Day".
fn is_accepted(admin: TestClient, kind: Named, name: Str, number: Int) -> Bool {
  var street = Plan { ..mill_lane(), name: "Street {number}", top_manhole: "Al Day" }
  if kind is :street { street.name = name }
  if kind is :manhole { street.legs[1].manhole = name }
  reply = if kind is :crew {
    admin.post_call(Server.people.invite(name, "crew{number}@example.com", :crew))
  } else {
    admin.post_call(Server.streets.add(street))
  }

  expect reply.status() is 200 | 400
  reply.status() == 200
}

// "Al Day" with each of Unicode's spaces, and with one character from each block of invisible ones.
fn disguises() -> List<Text> {
  var found: List<Text> = ["AL DAY"], was_invisible = false
  for code in 0..0xe1000 {
    c = Char.of(code) else continue
    is_invisible = unicode.is_default_ignorable(c)
    if c.is_space() { found.extend(["Al{c}Day", "Al {c}Day"]) }
    if is_invisible and not was_invisible { found.extend(["A{c}l Day", "Al Day {c}"]) }
    was_invisible = is_invisible
  }

  found
}

const look_alikes = disguises()

// The last is Persian, which needs its joiner.
const different_names: List<Text> = ["Al Day 2", "AlDay", "Ål Day", "علی\u{200c}رضا"]

test "a name is refused if it looks like one that's in use, and accepted if it doesn't" {
  set_time_limit(2m)
  kind: Named = each(:crew, :street, :manhole)
  play(() => {
    admin = signed_in("admin")
    if kind is not :manhole { expect is_accepted(admin, kind, "Al Day", -1) }
    for number, name in look_alikes + different_names {
      expect (name, is_accepted(admin, kind, name, number)) == (name, different_names.has(name))
    }
  })
}

test "a crew's name can't be invisible, or be turned round to read as another's" {
  play(() => {
    name = each("\u{200e}", "\u{3164}", "\u{2800}", "\u{202e}nimdA", "Admin\u{1}")
    expect not is_accepted(signed_in("admin"), :crew, name, 0)
  })
}

const invisible = "That name has an invisible character in it. Type it again, without pasting."

test "a new crew, street or manhole can't have an invisible character, and is told why" {
  play(() => {
    (sue, id) = sample_street()
    sue.send(Server.people.invite("Ann", "ann@example.com", :crew))
    before = (sue.send(Server.people.list()), sue.send(Server.surveys.list()))
    expect sue.send(Server.people.invite("Ann\u{fffc}", "twin@example.com", :crew)) fails e
      and e.message == invisible
    for street in [
      Plan { ..mill_lane(), name: "Tanners Row\u{2800}" },
      Plan { ..mill_lane(), top_manhole: "MH\u{202e}21\u{202c}" },
    ] {
      expect sue.send(Server.streets.add(street)) fails e and e.message == invisible
    }

    putting = Server.manholes.put_in(id, pipe("MH3>MH4", 64), 0, "MH3A\u{200b}", 30, "MH3")
    expect sue.send(putting) fails e and e.message == invisible
    expect (sue.send(Server.people.list()), sue.send(Server.surveys.list())) == before
  })
}

test "a manhole can't be renamed with an invisible character, except a joiner that its script needs"
    with test_tabs {
  play(() => {
    (sue, id) = sample_street()
    tab = sue.open_tab("/streets/{id}/manholes")
    tab.type("Manhole to rename", "MH7")
    for name in [
      "MH6\u{2800}",
      "MH7\u{202e}",
      "\u{ad}",
      "\u{200d}",
      "\u{200e}",
      "\u{fe0f}",
      "\u{3164}",
      "\u{2800}",
    ] {
      tab.type("Its new name", name)
      tab.click("Rename it")

      // The form itself takes a joiner alone for no name at all.
      as_blank = "Name the manhole in up to 16 characters."
      expect tab.texts(css(".field-error")) == [if name.is_blank() { as_blank } else { invisible }]
      expect tab.is_focused("Its new name")
    }

    expect sue.send(Server.corrections.list(id)).is_empty()

    // The second is Persian. The third is Malayalam, whose last letter takes a joiner after it.
    name = each("Église 2", "می\u{200c}روم", "\u{d05}\u{d35}\u{d28}\u{d4d}\u{200d}")
    tab.type("Its new name", name)
    tab.click("Rename it")
    expect sue.send(Server.streets.plan_of(id)).legs[5].manhole == name
  })
}

test "an invisible character is no reason for a strike, and no note for something else" {
  play(() => {
    ((sue, id), blank) = (sample_street(), each("\u{2800}", "\u{fffc}", "\u{3164}"))
    run_id = logged(sue, id, report("MH6>MH7", 5))
    expect sue.send(Server.runs.strike_out(id, run_id, blank)) fails e
      and e.message == "Say why it's being struck out."
    unexplained = Report { ..report("MH6>MH7", 5, :other), note: blank }
    expect sue.send(Server.runs.log(id, unexplained)) fails e
      and e.message == "Say what stopped the camera."
  })
}

// Unicode calls none of these ignorable. Chromium painted nothing for those up to U+FFFC, when it
// was given every character, and the rest are blank by their definitions.
const blanks = [
  0x2800, 0xfb37, 0xfb45, 0xfff9, 0xfffa, 0xfffb, 0xfffc, 0x13430, 0x13441, 0x13442, 0x16fe4,
  0x1d159,
]

// Those, and the first and last of each run of ignorable characters, controls and odd spaces.
fn hard_to_see() -> List<Char> {
  is_in = List.filled_by(0xe1001, code => {
    c = Char.of(code) else return false
    unicode.is_default_ignorable(c)
      or unicode.category(c) is :control
      or (c.is_space() and c != ' ')
  })

  var codes: List<Int> = blanks
  for code in 0..0xe1000 {
    if is_in[code] and (code == 0 or not is_in[code - 1] or not is_in[code + 1]) {
      codes.push(code)
    }
  }

  codes.filter_map(code => Char.of(code))
}

type Way = invite | add_street | add_manhole | edit_street | edit_top | edit_last | put_in | rename

// Tries to bring a name into a log that has Mill Lane.
fn Way.give(self, name: Text, admin: TestClient, id: Str) {
  var plan = mill_lane()
  match self {
    :invite => return admin.send(Server.people.invite(name, "crew@example.com", :crew))
    :put_in => return admin.send(Server.manholes.put_in(id, pipe("A>B", 40), 0, name, 5, "A"))
    :rename => {
      _ = admin.send(Server.manholes.rename(id, "B", 0, name))
      return
    }
    :add_street | :edit_street => plan.name = name
    :add_manhole => (plan.name, plan.legs[1].manhole) = ("Mill Road", name)
    :edit_top => plan.top_manhole = name
    :edit_last => plan.legs.push(Leg { id: 9, length: 5, manhole: name })
  }

  if self is :add_street | :add_manhole {
    _ = admin.send(Server.streets.add(plan))
  } else {
    _ = admin.send(Server.streets.correct(id, Edit.of(mill_lane(), plan)))
  }
}

test "every way of giving a name refuses every kind of invisible character" {
  set_time_limit(2m)
  way = Way.all[each(0..Way.all.size)]
  play(() => {
    (id, admin) = (add_mill_lane(), signed_in("admin"))
    for c in hard_to_see() {
      expect way.give("Q{c}Z", admin, id) fails e and (Int(c), e.message) == (Int(c), invisible)
    }

    way.give("Q Z", admin, id)
  })
}

test "the form for a street says which name has an invisible character" with test_tabs {
  field = each("Street name", "Top manhole", "Manhole below pipe 2")
  play(() => {
    tab = signed_in("admin").open_tab("/streets/{add_mill_lane()}/edit")
    tab.type(field, "Q\u{2800}")
    tab.click("Save the street")
    expect tab.texts(css(".field-error")) == [invisible] and tab.is_focused(field)
  })
}

test "a joiner is only allowed after a character of a script that needs it" {
  joiner = each("\u{200c}", "\u{200d}")
  expect ["م{joiner}م", "م{joiner}", "م{joiner}1"].all(name => is_visible(name))
  for name in [joiner, "{joiner}م", "م {joiner}م", "م{joiner}{joiner}م", "MH{joiner}6"] {
    expect not is_visible(name)
  }
}

// People tell crews, streets and manholes apart by their names, so two can't look the same.
import calls
import unicode
import server/account as accounts
import ../share/plan { Plan }

pub const has_invisible =
  "That name has an invisible character in it. Type it again, without pasting."

const blank_braille = '\u{2800}'

// README.md lists these.
fn is_invisible(c: Char) -> Bool {
  if c.is_space() { return c != ' ' }
  unicode.is_default_ignorable(c)
    or unicode.category(c) is :control | :unassigned
    or c == blank_braille
    or c is '\u{fff9}'..='\u{fffc}' | '\u{13430}'..='\u{13442}' | '\u{16fe4}' | '\u{1d159}'
}

// Two names have the same key if they differ only in capitals, in invisible characters, or in the
// kind and number of their spaces, which a page runs together.
pub fn key(name: Str) -> Text { visible_words(unicode.name_key(name)) }

fn visible_words(name: Str) -> Text {
  var visible = Text()
  for c in name.chars {
    if c.is_space() or c == blank_braille {
      visible.push(' ')
    } else if not is_invisible(c) {
      visible.push_char(c)
    }
  }

  unicode.words(visible).join(" ")
}

// Leaving invisible characters out of a key isn't enough against someone who means to deceive,
// since some of them change the order in which the rest are shown.
pub fn is_visible(name: Str) -> Bool {
  var previous: Char = ' '
  for c in unicode.trim(name).chars {
    if is_invisible(c) and not is_needed_joiner(previous, c) { return false }
    previous = c
  }

  true
}

// The library knows which scripts need joiners, but only allows one between two letters. Malayalam
// also has them at the end of a word, and Persian before a number.
fn is_needed_joiner(previous: Char, c: Char) -> Bool {
  c is '\u{200c}' | '\u{200d}' and accounts.is_visible_name("{previous}{c}{previous}")
}

// ## A street's manholes

// Refuses a plan in which a name is invisible or repeated. `saved` has the names that the street
// has already, and `field_at` gives the form's field for the manhole at a position.
pub fn check_manholes(street: Plan, saved: [Text], if_repeated: Str, field_at: fn(Int) -> Text) {
  if invisible_manhole(street, saved) is some(position) {
    fail calls.invalid(has_invisible, field: field_at(position))
  }

  if repeated_manhole(street, saved) is some(position) {
    fail calls.invalid("{if_repeated} Crews need to tell them apart.", field: field_at(position))
  }
}

// Returns the position of the first manhole that has an invisible character, unless its name is one
// that the street has `saved`.
pub fn invisible_manhole(street: Plan, saved: [Text]) -> Int? {
  claim (result is none) == street.manholes().all(it => saved.has(it) or is_visible(it))

  street.manholes().find_where(it => not saved.has(it) and not is_visible(it))
}

// Returns the position of a manhole whose name looks like that of one above it. Two names that the
// street has `saved` may look alike, since an older release may have allowed them
// (older_data.stet).
fn repeated_manhole(street: Plan, saved: [Text]) -> Int? {
  claim if result is none { has_distinct_manholes(street) }

  names = street.manholes()
  keys = names.map(manhole => key(manhole))
  for later, key in keys {
    for earlier in 0..later {
      if keys[earlier] == key and not (saved.has(names[earlier]) and saved.has(names[later])) {
        return later
      }
    }
  }

  first_repeat(names.map(manhole => unicode.name_key(manhole)))
}

// This allows look-alikes, so that one in an older release's data can't stop the server starting.
pub fn has_distinct_manholes(street: Plan) -> Bool {
  first_repeat(street.manholes().map(manhole => unicode.name_key(manhole))) is none
}

fn first_repeat(keys: [Text]) -> Int? {
  claim (result is none) == every later in 0..keys.size {
    every earlier in 0..later { keys[earlier] != keys[later] }
  }

  for position, key in keys {
    if keys[..position].has(key) { return position }
  }

  none
}

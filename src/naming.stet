// People tell crews, streets and manholes apart by their names, so two can't look the same.
import unicode
import server/account as accounts

pub const has_invisible =
  "That name has an invisible character in it. Type it again, without pasting."

const blank_braille = '\u{2800}'

// README.md lists these.
fn is_invisible(c: Char) -> Bool {
  if c.is_space() { return c != ' ' }
  unicode.is_default_ignorable(c)
    or unicode.category(c) is :control | :unassigned
    or c == blank_braille
    or c is '\u{fff9}'..='\u{fffc}' | '\u{13430}'..='\u{13442}' | '\u{16fe4}' | '\u{1d159}'
}

// Two names have the same key if they differ only in capitals, in invisible characters, or in the
// kind and number of their spaces, which a page runs together.
pub fn key(name: Str) -> Text { visible_words(unicode.name_key(name)) }

fn visible_words(name: Str) -> Text {
  var visible = Text()
  for c in name.chars {
    if c.is_space() or c == blank_braille {
      visible.push(' ')
    } else if not is_invisible(c) {
      visible.push_char(c)
    }
  }

  unicode.words(visible).join(" ")
}

// Leaving invisible characters out of a key isn't enough against someone who means to deceive,
// since some of them change the order in which the rest are shown.
pub fn is_visible(name: Str) -> Bool {
  var previous: Char = ' '
  for c in unicode.trim(name).chars {
    if is_invisible(c) and not is_needed_joiner(previous, c) { return false }
    previous = c
  }

  true
}

// The library knows which scripts need joiners, but only allows one between two letters. Malayalam
// also has them at the end of a word, and Persian before a number.
fn is_needed_joiner(previous: Char, c: Char) -> Bool {
  c is '\u{200c}' | '\u{200d}' and accounts.is_visible_name("{previous}{c}{previous}")
}

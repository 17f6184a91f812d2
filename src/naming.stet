// People tell crews, streets and manholes apart by their names, so two can't look the same.
import unicode
import server/account as accounts

// Two names have the same key if they differ only in capitals, in invisible characters, or in the
// kind and number of their spaces, which a page runs together.
pub fn key(name: Str) -> Text { visible_words(unicode.name_key(name)) }

fn visible_words(name: Str) -> Text {
  var visible = Text()
  for c in name.chars {
    if not unicode.is_default_ignorable(c) { visible.push_char(c) }
  }

  unicode.words(visible).join(" ")
}

// Leaving invisible characters out of a key isn't enough against someone who means to deceive,
// since some of them change the order in which the rest are shown.
pub fn is_visible(name: Str) -> Bool { accounts.is_visible_name(unicode.trim(name)) }

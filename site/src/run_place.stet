// Where a run that's being typed is. The run form's address says that, and nothing else does. Its
// draft outlasts the address, so that has a label, `typed_for`, with the place that it was typed
// for.
import editing { Draft }
import ../../share/survey { PipeSurvey }
import ../../share/typing { Place, Typing }
import ./choice { pipe_key }

pub fn key_of(surveyed: PipeSurvey) -> Text { pipe_key(surveyed.coverage.pipe, surveyed.version) }

// An address from before pipes had versions has just the upper manhole as its key.
pub fn with_key(pipes: [PipeSurvey], key: Str) -> read PipeSurvey? {
  pipes.first_where(it => key == key_of(it) or (key == it.coverage.pipe.upper and it.version == 0))
}

// What an address means today. `chosen` is the pipe that has its key, if any still does.
pub fn place_of(chosen: PipeSurvey?, key: Str, start: Str) -> Place {
  Place {
    pipe_key: chosen.map(key_of) else key,
    start,
    is_gone: chosen is none and not key.is_empty(),
  }
}

// Whether a link names another pipe or starting manhole. It needn't name either.
pub fn leads_elsewhere(link: Place, typed_for: Place) -> Bool {
  (not link.pipe_key.is_empty() and link.pipe_key != typed_for.pipe_key)
    or (not link.start.is_empty() and link.start != typed_for.start)
}

// Moves the distance and the note from their fields to the notice.
pub fn set_aside(take draft: Draft<Typing>) -> Draft<Typing> {
  typed = Text("{draft.distance.text()} {draft.note.text()}".trim())
  if not typed.is_empty() { draft.quoted.set(typed) }
  draft.distance.set(none)
  draft.note.set("")
  draft
}

// The stop goes too, since "Reached far manhole" would finish another pipe by itself.
pub fn only_the_notice(take draft: Draft<Typing>) -> Draft<Typing> {
  quoted = set_aside(draft).quoted
  var blank = Draft<Typing>.blank()
  if not quoted.text().is_empty() { blank.quoted = quoted }
  blank
}

// A run that's being typed.
import ./plan { Pipe }
import ./run { Distance, Note, Stop }

// The pipe's key and the starting manhole that the form has, either of which may be "". `is_gone`
// says that it's asking for the pipe again.
pub data Place { pipe_key: Text, start: Text, is_gone: Bool }

// What's kept on the device until the run is logged. `quoted` is a distance and a note that were
// typed for another place, and have been taken out of the fields. Crews' devices have drafts with
// these fields and Place's, so none can be renamed or removed.
pub data Typing { distance: Distance?, stop: Stop, note: Note, typed_for: Place?, quoted: Text }

// Someone who got right through needn't look up how far that is.
pub fn implied_distance(pipe: Pipe, stop: Stop) -> Distance? {
  if stop is :far_manhole { pipe.length } else { none }
}

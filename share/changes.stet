// What a correction did to a street.
import ./plan { Length, Pipe, Plan }
import ./street { Action }

pub type Change =
  | renamed(from: Text, to: Text)
  | added(Pipe)
  | removed(Pipe)
  | resized(pipe: Pipe, to: Length)
  | put_in(above: Pipe, below: Pipe)
  | manhole_renamed(from: Text, to: Text)

pub fn made_by(action: Action, before: Plan, after: Plan) -> List<Change> {
  match action {
    :edited => between(before, after)
    :put_in(position) => [:put_in(after.pipes()[position - 1], after.pipes()[position])]
    :renamed(position) => [
      :manhole_renamed(before.manholes()[position], after.manholes()[position]),
    ]
  }
}

// In an edit a pipe is known by its manholes' names, and not by its row in the form. Taking a row
// out of the middle joins up two other manholes, and that's a pipe which wasn't there before.
pub fn between(before: Plan, after: Plan) -> List<Change> {
  claim every change in result { was_made(change, before, after) }

  // Nothing is left out.
  claim before.name == after.name or result.has(:renamed(before.name, after.name))
  claim every pipe in before.pipes() { joins(after, pipe) or result.has(:removed(pipe)) }
  claim every pipe in after.pipes() { joins(before, pipe) or result.has(:added(pipe)) }
  claim every pipe in before.pipes() {
    every other in after.pipes() {
      if (pipe.upper, pipe.lower) == (other.upper, other.lower) and pipe.length != other.length {
        result.has(:resized(pipe, other.length))
      }
    }
  }

  (old_pipes, new_pipes) = (before.pipes(), after.pipes())
  var found = List<Change>()
  if before.name != after.name { found.push(:renamed(before.name, after.name)) }
  found.append(old_pipes.flat_map(pipe => resizings(pipe, new_pipes)))
  found.append(missing(old_pipes, new_pipes).map(pipe => Change.removed(pipe)))
  found.append(missing(new_pipes, old_pipes).map(pipe => Change.added(pipe)))
  found
}

fn resizings(pipe: Pipe, others: [Pipe]) -> List<Change> {
  claim every change in result {
    change is :resized(it, to)
      and it == pipe
      and to != pipe.length
      and others.has(Pipe { ..pipe, length: to })
  }

  claim every other in others {
    if has_same_ends(other, pipe) and other.length != pipe.length {
      result.has(:resized(pipe, other.length))
    }
  }

  resized = others.filter(it => has_same_ends(it, pipe) and it.length != pipe.length)
  resized.map(it => Change.resized(pipe, it.length))
}

fn missing(pipes: [Pipe], others: [Pipe]) -> List<Pipe> {
  pipes.filter(pipe => not others.any(it => has_same_ends(it, pipe)))
}

fn has_same_ends(pipe: Pipe, other: Pipe) -> Bool {
  pipe.upper == other.upper and pipe.lower == other.lower
}

// ## What's proved

spec fn was_made(change: Change, before: Plan, after: Plan) -> Bool {
  match change {
    :renamed(from, to) => from == before.name and to == after.name and from != to
    :added(pipe) => after.pipes().has(pipe) and not joins(before, pipe)
    :removed(pipe) => before.pipes().has(pipe) and not joins(after, pipe)
    :resized(pipe, to) => to != pipe.length
      and before.pipes().has(pipe)
      and after.pipes().has(Pipe { ..pipe, length: to })
    :put_in(_, _) | :manhole_renamed(_, _) => false
  }
}

// Whether the street has a pipe between the same manholes, of any length.
spec fn joins(street: Plan, pipe: Pipe) -> Bool {
  street.pipes().any(it => (it.upper, it.lower) == (pipe.upper, pipe.lower))
}

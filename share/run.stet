// What a crew reports about one run of the camera.
import ./plan { Manhole, Meters, Pipe, Plan }

// A camera that's stopped at the mouth of the pipe has gone 0 m, and that's worth knowing too.
pub type Distance = Meters where 0 <= it, "Enter a distance of 0 m or more."

pub type Note = Text where it.char_count() <= 300, "Keep the note to 300 characters."

// Why a supervisor struck out a run.
pub type Reason = Text
  where not it.is_blank() and it.char_count() <= 300, "Give a reason of up to 300 characters."

pub table Stop | label: Str            | is_blockage: Bool {
  roots        | "Roots"               | true
  debris       | "Silt or debris"      | true
  grease       | "Grease"              | true
  collapse     | "Collapse"            | true
  joint        | "Displaced joint"     | true
  water        | "High water"          | true
  equipment    | "Cable or camera"     | false
  other        | "Something else"      | true
  far_manhole  | "Reached far manhole" | false
}

// A report names its pipe by the two manholes, and not by its place in the street. So it means the
// same thing after the street is corrected, or when it comes from a screen that's out of date.
pub data Report { from: Manhole, toward: Manhole, distance: Distance, stop: Stop, note: Note = "" }

pub fn Report.is_in(self, pipe: Pipe) -> Bool {
  (@from == pipe.upper and @toward == pipe.lower) or (@from == pipe.lower and @toward == pipe.upper)
}

// A cable counter seldom agrees exactly with the plan, so it may read this much less at the far
// manhole.
const counter_allowance: Meters = 1

// Whether a run can read this between two manholes that are `length` apart. No run may read more.
pub fn reading_fits(distance: Distance, stop: Stop, length: Meters) -> Bool {
  if distance > length { return false }
  stop is not :far_manhole or (distance > 0 and length - distance <= counter_allowance)
}

pub fn Report.fits(self, pipe: Pipe) -> Bool {
  // The other claims rest on this function, so this one spells it out, and calls nothing.
  spec route = (@from, @toward)
  spec is_along_it = route == (pipe.upper, pipe.lower) or route == (pipe.lower, pipe.upper)
  spec least = if @stop is :far_manhole { max(1, pipe.length.units - 10) } else { 0 }
  claim result == (is_along_it and least <= @distance.units <= pipe.length.units)

  @is_in(pipe) and reading_fits(@distance, @stop, pipe.length)
}

pub fn Report.fits_street(self, street: Plan) -> Bool { street.pipes().any(pipe => @fits(pipe)) }

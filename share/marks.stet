// The annotations on a pipe's drawing, which show where cameras were stopped.
import ./course { Course }
import ./coverage { spot }
import ./plan { Meters, Section }
import ./run { Stop }

// Runs that were stopped at the same spot by the same thing share a mark, whichever end they came
// from. `at` is measured from the upper manhole, and `note` is the latest that a crew wrote. Two
// stops for "something else" are the same thing only if their notes are exactly the same.
pub data Mark {
  at: Meters,
  stop: Stop,
  is_hit_from_upper: Bool = false,
  is_hit_from_lower: Bool = false,
  is_passed: Bool = false,  // A later run got through this spot, so it may have been cleared.
  note: Text = "",
}

// `courses` are oldest first, and may have other pipes' runs too. The marks go from left to right.
pub fn of_pipe(section: Section, courses: [Course]) -> List<Mark> {
  // No blockage goes unmarked, and there's no mark where no camera was stopped.
  claim every course in courses {
    if stops_in(course, section) and course.stop is not :equipment {
      result.any(mark => mark.shows(section, course))
    }
  }

  claim every mark in result {
    courses.any(it => stops_in(it, section) and mark.shows(section, it))
  }

  // Only its note says what "something else" was, so a cutting crew has to be shown every one.
  claim every course in courses {
    if stops_in(course, section) and course.stop is :other {
      result.any(mark => mark.at == spot(section, course) and mark.note == course.note)
    }
  }

  // A mark is gray just when a later run got past each of the runs that were stopped there.
  claim every mark in result { mark.is_passed == mark.was_passed(section, courses, 0) }

  // A stop for the cable is marked just until a later run gets past it.
  claim every mark in result { mark.stop is not :equipment or not mark.is_passed }
  claim every i, course in courses {
    if stops_in(course, section) and course.stop is :equipment {
      is_passed_from(section, courses, i + 1, spot(section, course))
        or result.any(mark => mark.shows(section, course))
    }
  }

  var shown = gather(section, courses)
  shown.retain(mark => mark.is_hit())

  // Running out of cable explains where a gap begins, and says nothing once a run has gone further.
  shown.retain(mark => mark.stop.is_blockage or not mark.is_passed)
  shown.sort_by(mark => (mark.at.units, Int(mark.stop), mark.note[..]))
  shown
}

fn Mark.is_hit(self) -> Bool { @is_hit_from_upper or @is_hit_from_lower }

// Any crew can log as many runs as it likes, so this takes just one pass. It goes from the newest
// run back, so that `later` sums up all that came after each one.
fn gather(section: Section, courses: [Course]) -> List<Mark> {
  claim every course in courses {
    if stops_at(course, section) { result.any(mark => mark.shows(section, course)) }
  }

  claim every mark in result {
    mark.is_hit() == courses.any(it => stops_in(it, section) and mark.shows(section, it))
  }

  claim every mark in result { mark.is_passed == mark.was_passed(section, courses, 0) }

  var found = List<Mark>(), positions = Map<(Meters, Obstacle), Int>()
  var later = Headway { down_to: 0, up_to: section.pipe.length }
  for done, course in reverse courses {
    invariant every key, index in positions {
      0 <= index < found.size and key == found[index].identity()
    }

    invariant every index, mark in found { positions.get(mark.identity()) == index }
    invariant every mark in found {
      0 <= mark.at <= section.pipe.length and mark.stop is not :far_manhole
    }

    invariant every mark in found {
      mark.is_hit() == any i in done..courses.size {
        stops_in(courses[i], section) and mark.shows(section, courses[i])
      }
    }

    invariant every mark in found {
      if mark.is_passed { is_passed_from(section, courses, done, mark.at) }
    }

    invariant every mark in found { mark.is_passed == mark.was_passed(section, courses, done) }
    invariant every i in done..courses.size {
      if stops_at(courses[i], section) {
        positions.has((spot(section, courses[i]), Obstacle(courses[i].stop, courses[i].note)))
      }
    }

    invariant every at: Meters {
      if 0 <= at <= section.pipe.length {
        later.has_passed(at) == is_passed_from(section, courses, done, at)
      }
    }

    if not course.is_along(section) { continue }
    if course.stop is :far_manhole {
      later.is_through = true
      continue
    }

    at = spot(section, course)
    if 0 <= at <= section.pipe.length {
      obstacle = Obstacle(course.stop, course.note)
      index = copy positions.get_or_insert((at, obstacle), found.size)
      if index == found.size {
        is_passed = later.has_passed(at)
        found.push(Mark { at, stop: course.stop, is_passed, note: obstacle.name })
      }

      // If a manhole was put in right where a run stopped, that run doesn't hit the mark in the
      // pipe beyond. It did show that the blockage was still there, so it has a say in the color.
      if course.lies_in(section) { found[index].add_hit(course) }
    }

    if course.span.is_down() {
      later.down_to = max(later.down_to, at)
    } else {
      later.up_to = min(later.up_to, at)
    }
  }

  found
}

fn Mark.add_hit(edit self, course: Course) {
  if @note.is_empty() { @note = course.note }
  if course.span.is_down() { @is_hit_from_upper = true } else { @is_hit_from_lower = true }
}

// What tells apart the things that can stop a camera at one spot.
pub data Obstacle { stop: Stop, name: Text }

fn Obstacle.new(stop: Stop, note: Str) -> Obstacle {
  Obstacle { stop, name: if stop is :other { note } else { "" } }
}

// The furthest spots that some runs got to, going each way.
data Headway { down_to: Meters, up_to: Meters, is_through: Bool = false }

fn Headway.has_passed(self, at: Meters) -> Bool { @is_through or at < @down_to or at > @up_to }

// ## What's proved

spec fn Mark.identity(self) -> (Meters, Obstacle) { (@at, Obstacle(@stop, @note)) }

// Whether the run was stopped in this pipe, or at one of its manholes on its way here.
spec fn stops_at(course: Course, section: Section) -> Bool {
  course.is_along(section)
    and course.stop is not :far_manhole
    and 0 <= spot(section, course) <= section.pipe.length
}

spec fn stops_in(course: Course, section: Section) -> Bool {
  stops_at(course, section) and course.lies_in(section)
}

spec fn Mark.shows(self, section: Section, course: Course) -> Bool {
  course.is_along(section)
    and @at == spot(section, course)
    and @stop == course.stop
    and (@stop is not :other or @note == course.note)
}

// Whether each run that was stopped here, from `first` on, was followed by one that got past.
spec fn Mark.was_passed(self, section: Section, courses: [Course], first: Int) -> Bool {
  every i in first..courses.size {
    if @shows(section, courses[i]) { is_passed_from(section, courses, i + 1, @at) }
  }
}

spec fn is_passed_from(section: Section, courses: [Course], first: Int, at: Meters) -> Bool {
  any i in first..courses.size { gets_past(courses[i], section, section.top.units + at.units) }
}

// `at` is in tenths of a meter down the street.
spec fn gets_past(course: Course, section: Section, at: Int) -> Bool {
  way_in = (at - course.span.start.units).abs()
  course.is_along(section) and (course.stop is :far_manhole or course.distance.units > way_in)
}

// A pin as someone walking along the street would find it.
pub spec data Pin { at: Int, obstacle: Obstacle, is_passed: Bool }

pub spec fn has_pin(section: Section, courses: [Course], pin: Pin) -> Bool {
  of_pipe(section, courses).any(mark => {
    section.top.units + mark.at.units == pin.at
      and Obstacle(mark.stop, mark.note) == pin.obstacle
      and mark.is_passed == pin.is_passed
  })
}

// The halves of a pipe have just the pins that it had, at the same spots and in the same colors.
pub proof fn halves_keep_the_pins(
  whole: Section,
  above: Section,
  below: Section,
  courses: [Course],
  pin: Pin,
) {
  require whole.is_split_into(above, below)
  require every course in courses { course.span.takes_all_or_none(whole, above, below) }
  claim has_pin(whole, courses, pin)
    == (has_pin(above, courses, pin) or has_pin(below, courses, pin))

  pins_come_from_the_runs(whole, courses, pin)
  pins_come_from_the_runs(above, courses, pin)
  pins_come_from_the_runs(below, courses, pin)
  prove every course in courses {
    leaves(course, whole, pin) == (leaves(course, above, pin) or leaves(course, below, pin))
  }

  if courses.any(it => leaves(it, above, pin)) { same_color(whole, above, courses, pin) }
  if courses.any(it => leaves(it, below, pin)) { same_color(whole, below, courses, pin) }
}

pub proof fn names_change_no_pin(before: Section, after: Section, courses: [Course], pin: Pin) {
  require before.top == after.top and before.pipe.length == after.pipe.length
  claim has_pin(before, courses, pin) == has_pin(after, courses, pin)

  pins_come_from_the_runs(before, courses, pin)
  pins_come_from_the_runs(after, courses, pin)
  same_color(before, after, courses, pin)
}

spec fn ends_at(course: Course, section: Section, pin: Pin) -> Bool {
  course.is_along(section)
    and course.end().units == pin.at
    and Obstacle(course.stop, course.note) == pin.obstacle
}

spec fn leaves(course: Course, section: Section, pin: Pin) -> Bool {
  stops_in(course, section) and ends_at(course, section, pin)
}

spec fn is_cleared(section: Section, courses: [Course], pin: Pin) -> Bool {
  every i in 0..courses.size {
    if ends_at(courses[i], section, pin) {
      any later in i + 1..courses.size { gets_past(courses[later], section, pin.at) }
    }
  }
}

proof fn pins_come_from_the_runs(section: Section, courses: [Course], pin: Pin) {
  claim has_pin(section, courses, pin)
    == (courses.any(it => leaves(it, section, pin))
      and pin.is_passed == is_cleared(section, courses, pin)
      and not (pin.is_passed and pin.obstacle.stop is :equipment))
}

proof fn same_color(one: Section, other: Section, courses: [Course], pin: Pin) {
  require every course in courses { course.span.takes_in(one) == course.span.takes_in(other) }
  claim is_cleared(one, courses, pin) == is_cleared(other, courses, pin)
}

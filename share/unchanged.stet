// The proof that putting in or renaming a manhole never changes what was seen.
import ./course { Course }
import ./coverage { Coverage }
import ./marks { Pin, halves_keep_the_pins, has_pin, names_change_no_pin, of_pipe }
import ./plan { Length, Manhole, Section, max_pipes }
import ./street { Ends, Station, Street, moves_nothing }

// Whether this pipe inks a tenth of a meter, counted from the top of the street.
spec fn inks(section: Section, courses: [Course], tenth: Int) -> Bool {
  section.top.units <= tenth < section.bottom().units
    and Coverage.of(section, courses).has_seen(tenth - section.top.units)
}

spec fn looks_the_same(
  before: Street,
  after: Street,
  courses: [Course],
  tenth: Int,
  pin: Pin,
) -> Bool {
  (was, now) = (before.plan.sections(), after.plan.sections())
  was.any(it => inks(it, courses, tenth)) == now.any(it => inks(it, courses, tenth))
    and was.any(it => has_pin(it, courses, pin)) == now.any(it => has_pin(it, courses, pin))
}

// Street.split and Street.renamed each claim to move no manhole, so every run keeps its course.
pub proof fn no_run_moves(before: [Station], after: [Station], ends: Ends) {
  require moves_nothing(before, after)
  claim if ends.span(before) is some(span) {
    ends.span(after) == span
      and before.any(it => it.at == span.start)
      and before.any(it => it.at == span.goal)
  }
}

pub proof fn putting_in_changes_nothing_seen(
  street: Street,
  pipe: Int,
  distance: Length,
  name: Manhole,
  courses: [Course],
  tenth: Int,
  pin: Pin,
) {
  require 0 <= pipe < street.plan.legs.size < max_pipes and distance < street.plan.legs[pipe].length
  require every course in courses {
    street.stations().any(it => it.at == course.span.start)
      and street.stations().any(it => it.at == course.span.goal)
  }

  // A call that runs out of memory has no answer to compare.
  require street.split(pipe, distance, name) returns _
  require every it in street.plan.sections() { of_pipe(it, courses) returns _ }
  require every it in street.split(pipe, distance, name).plan.sections() {
    of_pipe(it, courses) returns _
  }

  spec split = street.split(pipe, distance, name)
  claim looks_the_same(street, split, courses, tenth, pin)

  spec was = street.plan.sections()
  spec now = split.plan.sections()
  spec (whole, above, below) = (was[pipe], now[pipe], now[pipe + 1])
  prove whole.is_split_into(above, below)
  prove every i, section in was {
    i == pipe or section == now[if i < pipe { i } else { i + 1 }]
  }

  prove every i, section in now {
    pipe <= i <= pipe + 1 or section == was[if i < pipe { i } else { i - 1 }]
  }

  prove every station in street.stations() {
    station.at <= whole.top or whole.bottom() <= station.at
  }

  prove every course in courses { course.span.takes_all_or_none(whole, above, below) }
  halves_keep_the_pins(whole, above, below, courses, pin)
  prove inks(whole, courses, tenth) == (inks(above, courses, tenth) or inks(below, courses, tenth))
}

pub proof fn renaming_changes_nothing_seen(
  street: Street,
  position: Int,
  name: Manhole,
  courses: [Course],
  tenth: Int,
  pin: Pin,
) {
  require 0 <= position <= street.plan.legs.size

  spec renamed = street.renamed(position, name)
  claim looks_the_same(street, renamed, courses, tenth, pin)

  spec was = street.plan.sections()
  spec now = renamed.plan.sections()
  prove every i, section in was {
    section.top == now[i].top and section.pipe.length == now[i].pipe.length
  }

  prove every i, section in was {
    inks(section, courses, tenth) == inks(now[i], courses, tenth)
  }

  prove every i, section in was {
    has_pin(section, courses, pin) == has_pin(now[i], courses, pin)
  } by {
    names_change_no_pin(section, now[i], courses, pin)
  }
}

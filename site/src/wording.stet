// The sentences that are written from the figures.
import ../../share/changes { Change }
import ../../share/course { Course }
import ../../share/coverage { Coverage, saw }
import ../../share/marks { Mark }
import ../../share/plan { Pipe, meters }
import ../../share/run { Report }
import ../../share/street { Street }
import ../../share/survey {
  Survey, no_gap_goes_unreported, percent, totals_add_up, unseen_in_street,
}

pub fn headline(found: Survey) -> Text {
  claim (result == "All {found.length()} m of {found.street} has been seen")
    == (found.unseen() == 0)
  claim if found.longest_gap() is some(longest) {
    spec total = "{found.unseen()} m of {found.street} remains unseen"
    spec ends = "between {longest.pipe.upper} and {longest.pipe.lower}"
    if found.unfinished().size == 1 {
      result == "{total}, all of it {ends}"
    } else if found.unseen() == found.length() {
      result == "All {total}, with the longest gap {ends}"
    } else {
      result == "{total}, with the longest gap {ends}"
    }
  }

  longest =
    found.longest_gap() else return "All {meters(found.length())} of {found.street} has been seen"
  place = "between {longest.pipe.upper} and {longest.pipe.lower}"
  unseen = "{meters(found.unseen())} of {found.street} remains unseen"
  if found.unfinished().size == 1 {
    "{unseen}, all of it {place}"
  } else if found.unseen() == found.length() {
    "All {unseen}, with the longest gap {place}"
  } else {
    "{unseen}, with the longest gap {place}"
  }
}

// The paragraph under the headline.
pub fn standfirst(found: Survey) -> Text {
  claim result.starts_with("Every pipe is inked") == (found.unseen() == 0)
  claim if found.longest_gap() is some(longest) {
    spec others = found.pipes.count(it => it.coverage.unseen() == longest.unseen()) - 1
    (others != 1 or result.ends_with(". One other is just as long."))
      and (others < 2 or result.ends_with(". {others} others are just as long."))
  }

  longest = found.longest_gap()
    else return "Every pipe is inked from manhole to manhole, after {runs(found.run_count)}."
  share =
    "That is {percent(found.unseen(), found.length())}% of its {meters(found.length())} of pipe."
  subject = if found.unfinished().size == 1 { "The gap" } else { "The longest gap" }
  gap = "{subject} is {meters(longest.unseen())} long, and {gap_place(longest)}."
  ties = found.pipes.count(it => it.coverage.unseen() == longest.unseen()) - 1
  prove share.starts_with("That is")
  match ties {
    0 => "{share} {gap}"
    1 => "{share} {gap} One other is just as long."
    else => "{share} {gap} {ties} others are just as long."
  }
}

// Whether a pipe's runs met, and if not, which end is still to be tried.
pub fn verdict(covered: Coverage) -> Text {
  claim if covered.gap() is some(gap) {
    result.starts_with("{gap.length()} m unseen. ")
  } else {
    result.starts_with("Seen right through") or result.starts_with("The runs met")
  }

  pipe = covered.pipe
  if covered.upper_reach == pipe.length { return "Seen right through from {pipe.upper}." }
  if covered.lower_reach == pipe.length { return "Seen right through from {pipe.lower}." }

  unseen = "{meters(covered.unseen())} unseen."
  match (covered.upper_reach, covered.lower_reach) {
    (none, none) => "{unseen} No camera has been in yet."
    (none, some(_)) => "{unseen} Not yet tried from {pipe.upper}."
    (some(_), none) => "{unseen} Not yet tried from {pipe.lower}."
    (some(reach), some(_)) => match (covered.gap(), covered.overlap()) {
      (some(_), _) => "{unseen} The runs didn't meet."
      (none, some(twice)) => "The runs met, and overlap by {meters(twice.length())}."
      (none, none) => "The runs met exactly, {meters(reach)} from {pipe.upper}."
    }
  }
}

// What a run would do for its pipe, if it were logged.
pub fn effect(covered: Coverage, report: Report) -> Text {
  if not report.fits(covered.pipe) {
    (reading, length) = (meters(report.distance), meters(covered.pipe.length))
    if report.distance > covered.pipe.length { return "{reading} won't fit in a pipe of {length}." }
    return "{reading} is too short to reach {report.toward}, which is {length} away."
  }

  after = covered.including(report)
  gain = covered.unseen() - after.unseen()
  if gain == 0 {
    return "This run adds nothing that hasn't been seen already."
  }

  rest = if after.unseen() == 0 { "finishes the pipe" } else { "leaves {meters(after.unseen())}" }
  "This run adds {meters(gain)} that nobody has seen, and {rest}."
}

// A pipe's drawing in words, for someone who can't see it.
pub fn drawing(covered: Coverage) -> Text {
  claim (result == "All of {covered.pipe.name()} has been seen.") == (covered.gap() is none)

  gap = covered.gap() else return "All of {covered.pipe.name()} has been seen."
  "{covered.pipe.name()} has a gap of {meters(gap.length())}, which {gap_place(covered)}."
}

// A mark is given as its crews measured it, so that they can find it again.
pub fn mark_place(pipe: Pipe, mark: Mark) -> Text {
  var places = List<Text>()
  if mark.is_hit_from_upper { places.push("{meters(mark.at)} from {pipe.upper}") }
  if mark.is_hit_from_lower {
    places.push("{meters(pipe.length - mark.at)} from {pipe.lower}")
  }

  if mark.is_passed { places.push("passed by a later run") }
  places.join(", ")
}

pub fn change(made: Change) -> Text {
  match made {
    :renamed(from, to) => "The street was renamed from {from} to {to}."
    :added(pipe) => "{pipe.name()}, of {meters(pipe.length)}, was added."
    :removed(pipe) => "{pipe.name()}, of {meters(pipe.length)}, was removed."
    :resized(pipe, to) => "{pipe.name()} went from {meters(pipe.length)} to {meters(to)}."
    :put_in(above, below) => "Manhole {above.lower} was put in, {meters(above.length)} from {above.upper} and {meters(below.length)} from {below.lower}."
    :manhole_renamed(from, to) => "Manhole {from} was renamed {to}."
  }
}

// Keeps each "m" on the same line as its number.
pub fn unbroken(sentence: Str) -> Text { sentence.replace(" m ", "\u{a0}m ") }

pub fn runs(count: Int) -> Text { count.with_noun("run", "runs") }

// Ends a sentence about a pipe's gap.
fn gap_place(covered: Coverage) -> Text {
  (pipe, gap) = (covered.pipe, covered.gap() else panic("only a gap has a place"))
  match (gap.start == 0, gap.end == pipe.length) {
    (true, true) => "takes in the whole pipe"
    (true, false) => "starts at {pipe.upper}"
    (false, true) => "ends at {pipe.lower}"
    (false, false) => "starts {meters(gap.start)} from {pipe.upper}"
  }
}

// ## What's proved
// These go all the way from a street's runs to the words of its headline.

// The harm to rule out is a supervisor signing off a street with pipe that no camera has been in.
pub proof fn no_false_all_clear(street: Street, courses: [Course], position: Int, tenth: Int) {
  require 0 <= position < street.plan.legs.size
    and 0 <= tenth < street.plan.legs[position].length.units
  require not courses.any(course => saw(course, street.plan.sections()[position], tenth))

  spec found = Survey.of(street, courses)
  spec total = "{found.unseen()} m of {street.plan.name} remains unseen, "
  claim headline(found).starts_with(total) or headline(found).starts_with("All {total}")
  claim found.unseen().units == unseen_in_street(street, courses) > 0

  totals_add_up(street, courses)
  no_gap_goes_unreported(street, courses, position, tenth)
}

pub proof fn a_finished_street_is_announced(street: Street, courses: [Course]) {
  require unseen_in_street(street, courses) == 0

  spec found = Survey.of(street, courses)
  claim headline(found) == "All {found.length()} m of {street.plan.name} has been seen"

  totals_add_up(street, courses)
}

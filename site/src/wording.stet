// The sentences that are written from the figures.
import ../../share/coverage { Coverage }
import ../../share/marks { Mark }
import ../../share/plan { Pipe, meters }
import ../../share/run { Report }
import ../../share/survey { Survey, percent }

pub fn headline(found: Survey) -> Text {
  longest =
    found.longest_gap() else return "All {meters(found.length())} of {found.street} has been seen"
  place = "between {longest.pipe.upper} and {longest.pipe.lower}"
  unseen = "{meters(found.unseen())} of {found.street} remains unseen"
  if found.unseen() == found.length() and found.pipes.size > 1 {
    return "All {unseen}, with the longest gap {place}"
  }

  if found.unfinished().size == 1 {
    "{unseen}, all of it {place}"
  } else {
    "{unseen}, with the longest gap {place}"
  }
}

// The paragraph under the headline.
pub fn standfirst(found: Survey) -> Text {
  longest = found.longest_gap()
    else return "Every pipe is inked from manhole to manhole, after {runs(found.run_count())}."
  share =
    "That is {percent(found.unseen(), found.length())}% of its {meters(found.length())} of pipe."
  gap = "The gap is {meters(longest.unseen())} long, and {gap_place(longest)}."
  ties = found.unfinished().count(it => it.unseen() == longest.unseen()) - 1
  match ties {
    0 => "{share} {gap}"
    1 => "{share} {gap} One other is just as long."
    else => "{share} {gap} {ties} others are just as long."
  }
}

// Whether a pipe's runs met, and if not, which end is still to be tried.
pub fn verdict(covered: Coverage) -> Text {
  pipe = covered.pipe
  if covered.upper_reach == pipe.length { return "Seen right through from {pipe.upper}." }
  if covered.lower_reach == pipe.length { return "Seen right through from {pipe.lower}." }

  unseen = "{meters(covered.unseen())} unseen."
  match (covered.upper_reach, covered.lower_reach) {
    (none, none) => "{unseen} No camera has been in yet."
    (none, some(_)) => "{unseen} Not yet tried from {pipe.upper}."
    (some(_), none) => "{unseen} Not yet tried from {pipe.lower}."
    (some(reach), some(_)) => match (covered.gap(), covered.overlap()) {
      (some(_), _) => "{unseen} The runs didn't meet."
      (none, some(twice)) => "The runs met, and overlap by {meters(twice.length())}."
      (none, none) => "The runs met exactly, {meters(reach)} from {pipe.upper}."
    }
  }
}

// What a run would do for its pipe, if it were logged.
pub fn effect(covered: Coverage, report: Report) -> Text {
  if not report.fits(covered.pipe) {
    return "{meters(report.distance)} won't fit in a pipe of {meters(covered.pipe.length)}."
  }

  after = covered.including(report)
  gain = covered.unseen() - after.unseen()
  if gain == 0 {
    return "This run adds nothing that hasn't been seen already."
  }

  rest = if after.unseen() == 0 { "finishes the pipe" } else { "leaves {meters(after.unseen())}" }
  "This run adds {meters(gain)} that nobody has seen, and {rest}."
}

// A pipe's drawing in words, for someone who can't see it.
pub fn drawing(covered: Coverage) -> Text {
  gap = covered.gap() else return "All of {covered.pipe.name()} has been seen."
  "{covered.pipe.name()} has a gap of {meters(gap.length())}, which {gap_place(covered)}."
}

// A mark is given as its crews measured it, so that they can find it again.
pub fn mark_place(pipe: Pipe, mark: Mark) -> Text {
  var places = List<Text>()
  if mark.is_hit_from_upper { places.push("{meters(mark.at)} from {pipe.upper}") }
  if mark.is_hit_from_lower {
    places.push("{meters(pipe.length - mark.at)} from {pipe.lower}")
  }

  if mark.is_passed { places.push("passed by a later run") }
  places.join(", ")
}

// Keeps each "m" on the same line as its number.
pub fn unbroken(sentence: Str) -> Text { sentence.replace(" m ", "\u{a0}m ") }

pub fn runs(count: Int) -> Text { count.with_noun("run", "runs") }

// Ends a sentence about a pipe's gap.
fn gap_place(covered: Coverage) -> Text {
  (pipe, gap) = (covered.pipe, covered.gap() else panic("only a gap has a place"))
  match (gap.start == 0, gap.end == pipe.length) {
    (true, true) => "takes in the whole pipe"
    (true, false) => "starts at {pipe.upper}"
    (false, true) => "ends at {pipe.lower}"
    (false, false) => "starts {meters(gap.start)} from {pipe.upper}"
  }
}

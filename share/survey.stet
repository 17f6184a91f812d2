// What the runs add up to over a whole street.
import ./course { Course }
import ./coverage { Coverage, overlaps_count_once, saw, unseen_tenths }
import ./marks
import ./marks { Mark }
import ./plan { Meters, Section }
import ./street { Street }

// A new run in the pipe has to come with its `version`.
pub data PipeSurvey { coverage: Coverage, marks: List<Mark>, run_count: Int, version: Int }

// A run counts in each pipe that it lies in, and once in the street.
pub data Survey { street: Text, pipes: List<PipeSurvey>, run_count: Int }

// `courses` are those of the runs that count, oldest first.
pub fn Survey.of(street: Street, courses: [Course]) -> Survey {
  claim result.street == street.plan.name and result.pipes.size == street.plan.sections().size
  claim every position, section in street.plan.sections() {
    result.pipes[position].coverage == Coverage.of(section, courses)
      and result.pipes[position].marks == marks.of_pipe(section, courses)
  }

  sections = street.plan.sections()
  pipes =
    List.filled_by(sections.size, i => survey_pipe(sections[i], street.pipe_version(i), courses))
  Survey { street: street.plan.name, pipes, run_count: courses.size }
}

fn survey_pipe(section: Section, version: Int, courses: [Course]) -> PipeSurvey {
  PipeSurvey {
    coverage: Coverage.of(section, courses),
    marks: marks.of_pipe(section, courses),
    run_count: courses.count(course => course.lies_in(section)),
    version,
  }
}

pub fn Survey.length(self) -> Meters { @pipes.sum(it => it.coverage.pipe.length) }
pub fn Survey.unseen(self) -> Meters { @pipes.sum(it => it.coverage.unseen()) }

// The pipes that have a gap.
pub fn Survey.unfinished(self) -> List<Coverage> {
  claim every surveyed in @pipes {
    result.has(surveyed.coverage) == (surveyed.coverage.unseen() > 0)
  }

  claim result.size == @pipes.count(it => it.coverage.unseen() > 0)
  claim every listed in result { @pipes.any(it => it.coverage == listed) }

  @pipes.map(it => copy it.coverage).filter(it => it.unseen() > 0)
}

// The pipe that the headline names.
pub fn Survey.longest_gap(self) -> Coverage? {
  claim (result is none) == @pipes.all(it => it.coverage.gap() is none)
  claim (result is none) == (@unseen() == 0)
  claim if result is some(longest) {
    @pipes.any(it => it.coverage == longest)
      and @pipes.all(it => it.coverage.unseen() <= longest.unseen())
  }

  // Of two equal gaps, it's the one further upstream.
  claim if result is some(longest) {
    any position, surveyed in @pipes {
      surveyed.coverage == longest
        and @pipes[..position].all(it => it.coverage.unseen() < longest.unseen())
    }
  }

  longest = try @pipes.max_by(it => it.coverage.unseen().units)
  if longest.coverage.unseen() > 0 { longest.coverage } else { none }
}

// To the nearest whole percent, except that rounding never makes it 0 or 100.
pub fn percent(part: Meters, whole: Meters) -> Int {
  require 0 <= part <= whole and whole > 0
  claim (result == 0) == (part == 0) and (result == 100) == (part == whole)
  claim result * whole.units - whole.units < part.units * 100 < result * whole.units + whole.units
  claim if 1 < result < 99 {
    (part.units * 100 - result * whole.units).abs() * 2 <= whole.units
  }

  if part == 0 { return 0 }
  if part == whole { return 100 }
  ((part.units * 200 + whole.units) / (whole.units * 2)).clamp(1, 99)
}

// The street's length is what the supervisor entered, and its unseen length is the number of tenths
// that no run saw, in all of its pipes.
pub proof fn totals_add_up(street: Street, courses: [Course]) {
  spec found = Survey.of(street, courses)
  claim found.length().units == street.plan.legs.sum(leg => leg.length.units)
  claim found.unseen().units == unseen_in_street(street, courses)

  prove every position, section in street.plan.sections() {
    found.pipes[position].coverage.unseen().units
      == unseen_tenths(section, courses, section.pipe.length.units)
  } by {
    overlaps_count_once(section, courses)
  }
}

pub spec fn unseen_in_street(street: Street, courses: [Course]) -> Int {
  street.plan.sections().sum(it => unseen_tenths(it, courses, it.pipe.length.units))
}

// The harm to rule out is a supervisor signing off a street with pipe that no camera has been in.
pub proof fn no_gap_goes_unreported(street: Street, courses: [Course], position: Int, tenth: Int) {
  require 0 <= position < street.plan.pipes().size
    and 0 <= tenth < street.plan.pipes()[position].length.units
  require not courses.any(course => saw(course, street.plan.sections()[position], tenth))
  claim Survey.of(street, courses).longest_gap() is not none
}

// Nobody is sent back to a pipe that a camera got right through, whatever its counter read.
pub proof fn through_run_leaves_no_gap(
  street: Street,
  courses: [Course],
  course: Course,
  position: Int,
) {
  require 0 <= position < street.plan.legs.size
  require courses.has(course) and course.stop is :far_manhole and course.fits()

  spec (start, goal) = (course.span.start, course.span.goal)
  spec is_on_its_way = min(start, goal) <= street.plan.distance_to(position)
    and street.plan.distance_to(position + 1) <= max(start, goal)
  claim if is_on_its_way {
    Survey.of(street, courses).pipes[position].coverage.gap() is none
  }
}

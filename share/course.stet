// Where a run lies along its street. Every position here is measured from the top manhole, so none
// of them changes when a manhole is put in or renamed.
import ./plan { Chainage, Meters, Section }
import ./run { Distance, Note, Report, Stop, reading_fits }

// Where the manhole is that a run started from, and the one that it headed for. They were
// neighbors when it was logged, but others may have been put in between them since.
pub data Span { start: Chainage, goal: Chainage }

pub data Course { span: Span, distance: Distance, stop: Stop, note: Note = "" }

pub fn Course.new(span: Span, report: Report) -> Course {
  Course { span, distance: report.distance, stop: report.stop, note: report.note }
}

pub fn Span.is_down(self) -> Bool { @start < @goal }
pub fn Span.top(self) -> Meters { min(@start, @goal) }
pub fn Span.bottom(self) -> Meters { max(@start, @goal) }
fn Span.length(self) -> Meters { @bottom() - @top() }
pub fn Span.has_inside(self, at: Meters) -> Bool { @top() < at < @bottom() }

pub fn Span.takes_in(self, section: Section) -> Bool {
  // The other claims rest on this function too.
  spec top = section.top
  spec bottom = section.top + section.pipe.length
  claim result == ((@start <= top and bottom <= @goal) or (@goal <= top and bottom <= @start))

  @top() <= section.top and section.bottom() <= @bottom()
}

// How far the camera had to go to get to this pipe.
fn Span.lead_in(self, section: Section) -> Meters {
  if @is_down() { section.top - @start } else { @start - section.bottom() }
}

// A run can't go past the manhole that it headed for, and one that reached it reads about that far.
pub fn Course.fits(self) -> Bool {
  // The other claims rest on this function, so this one spells it out, and calls nothing of ours.
  spec apart = (@span.goal.units - @span.start.units).abs()
  spec least = if @stop is :far_manhole { max(1, apart - 10) } else { 0 }
  claim result == (least <= @distance.units <= apart)

  reading_fits(@distance, @stop, @span.length())
}

// How far the camera went by the plan, which at the far manhole may be more than its counter read.
// A run that no longer counts may have stopped fitting, and then there's only its reading to go by.
fn Course.traveled(self) -> Meters {
  if @stop is :far_manhole and @fits() { @span.length() } else { @distance }
}

// Whether the pipe is on the run's way, though the camera may not have got that far.
pub fn Course.is_along(self, section: Section) -> Bool { @span.takes_in(section) and @fits() }

// A run lies in the pipe where it went in, and in each that it got into after that. If it stopped
// exactly at a manhole, it didn't get into the next.
pub fn Course.lies_in(self, section: Section) -> Bool {
  spec start = @span.start.units
  spec to_pipe = min((start - section.top.units).abs(), (start - section.bottom().units).abs())
  spec got_in = to_pipe == 0 or to_pipe < @distance.units or (@stop is :far_manhole and @fits())
  claim result == (@span.takes_in(section) and got_in)

  @span.takes_in(section) and (@span.lead_in(section) == 0 or @span.lead_in(section) < @traveled())
}

pub fn Course.counts_in(self, section: Section) -> Bool { @lies_in(section) and @fits() }

// How much of the pipe it saw, from the end where it came in.
pub fn Course.reach(self, section: Section) -> Meters {
  require @lies_in(section)

  min(@traveled() - @span.lead_in(section), section.pipe.length)
}

// Where the camera stopped.
pub fn Course.end(self) -> Meters {
  require @fits()

  if @span.is_down() { @span.start + @traveled() } else { @span.start - @traveled() }
}

pub spec fn Span.takes_all_or_none(self, whole: Section, above: Section, below: Section) -> Bool {
  @takes_in(above) == @takes_in(whole) and @takes_in(below) == @takes_in(whole)
}

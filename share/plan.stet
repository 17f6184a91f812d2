// A street as the supervisor describes it: a row of manholes, with a pipe between each and the
// next.

// A camera's counter reads to a tenth of a meter. Decimals keep every sum exact.
pub type Meters = Decimal(1)

// A form shows the message that follows each `where`.
pub type Length = Meters where 0 < it <= 1_000, "Enter a length from 0.1 to 1,000 m."

pub type StreetName = Text
  where not it.is_blank() and it.char_count() <= 60, "Enter a name of up to 60 characters."

pub type Manhole = Text
  where not it.is_blank() and it.char_count() <= 16, "Name the manhole in up to 16 characters."

// A pipe, and the manhole that it leads down to. The id only tells the rows of a form apart.
pub data Leg { key id: Int, length: Length, manhole: Manhole }

pub const max_pipes = 50

pub type Legs = List<Leg>
  where 1 <= it.size <= max_pipes and have_own_ids(it), "A street has from 1 to 50 different pipes."

fn have_own_ids(legs: [Leg]) -> Bool { Set.of(legs.map(leg => leg.id)).size == legs.size }

// Each manhole is named once, so neighboring pipes can't disagree about the one that they share.
pub data Plan { name: StreetName, top_manhole: Manhole, legs: Legs }

// Every drawing has the upper manhole on the left.
pub data Pipe { upper: Manhole, lower: Manhole, length: Length }

pub fn Pipe.name(self) -> Text { "{@upper} to {@lower}" }

// The manhole at the other end, or none if `manhole` is at neither.
pub fn Pipe.opposite(self, manhole: Str) -> Manhole? {
  if manhole == @upper { return @lower }
  if manhole == @lower { @upper } else { none }
}

// From the top of the street down.
pub fn Plan.pipes(self) -> List<Pipe> {
  claim result.size == @legs.size and result[0].upper == @top_manhole
  claim every position, leg in @legs {
    result[position].length == leg.length and result[position].lower == leg.manhole
  }

  claim every position in 1..result.size { result[position].upper == result[position - 1].lower }

  List.filled_by(@legs.size, position => Pipe {
    upper: if position == 0 { @top_manhole } else { @legs[position - 1].manhole },
    lower: @legs[position].manhole,
    length: @legs[position].length,
  })
}

// How far down a street something is. The longest street has 50 pipes of 1,000 m.
pub type Chainage = Meters where 0 <= it <= 50_000

// A pipe, and where its upper manhole is.
pub data Section { pipe: Pipe, top: Chainage = 0 }

pub fn Section.bottom(self) -> Meters { @top + @pipe.length }

pub spec fn Section.is_split_into(self, above: Section, below: Section) -> Bool {
  above.top == @top and above.bottom() == below.top and below.bottom() == @bottom()
}

pub fn Plan.sections(self) -> List<Section> {
  claim result.size == @legs.size
  claim every position, pipe in @pipes() {
    result[position] == Section { pipe, top: @distance_to(position) }
  }

  pipes = @pipes()
  List.filled_by(pipes.size, i => Section { pipe: pipes[i], top: @distance_to(i) })
}

// How far down the street a manhole is. The top one's position is 0.
pub fn Plan.distance_to(self, position: Int) -> Chainage {
  require 0 <= position <= @legs.size

  Meters.units(@legs[..position].sum(leg => leg.length.units))
}

pub fn Plan.length(self) -> Meters { @legs.sum(leg => leg.length) }

pub fn Plan.manholes(self) -> List<Text> {
  claim result.size == @legs.size + 1 and result[0] == @top_manhole
  claim every position, leg in @legs { result[position + 1] == leg.manhole }

  var names: List<Text> = [@top_manhole]
  for leg in @legs { names.push(leg.manhole) }
  names
}

pub fn meters(distance: Meters) -> Text { "{distance} m" }

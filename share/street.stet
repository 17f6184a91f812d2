// A street's plan, with what tells its manholes apart when their names change. A new era begins
// with each correction, and a manhole is known by the era and the name that it came with.
import ./course { Span }
import ./plan { Chainage, Leg, Length, Manhole, Plan, max_pipes }

// No two manholes have had the same name in the same era.
pub data ManholeId { first_name: Manhole, era: Int = 0 }

// A form sends back the version of what was chosen, since a name may have gone to another manhole
// meanwhile. These are the eras in which the manhole got its name, and in which the pipe
// below it got the two that it has.
pub data Tag { id: ManholeId, name_version: Int, pipe_version: Int }

// All of a Plan comes from the supervisor's form, so anything else about a street goes beside it.
// There's a tag for each manhole from the top down, or none at all until the first correction
// (src/older_data.stet).
pub data Street { plan: Plan, era: Int = 0, tags: List<Tag> = [] }
  where 0 <= era and (tags.is_empty() or are_tags_of(tags, plan, era))

fn are_tags_of(tags: [Tag], street: Plan, era: Int) -> Bool {
  names = street.manholes()
  tags.size == names.size and every position, tag in tags {
    tag.id.era < era or tag.id == ManholeId { first_name: names[position], era }
  }
}

// How a correction was made. A position is a manhole's in the new plan, where the top one's is 0.
pub type Action = edited | put_in(position: Int) | renamed(position: Int)

// A manhole as it is today. `at` is how far down the street it is.
pub data Station { name: Manhole, at: Chainage, tag: Tag }

// From the top of the street down.
pub fn Street.stations(self) -> List<Station> {
  claim result.size == @plan.legs.size + 1
  claim every position, station in result {
    station.name == @plan.manholes()[position] and station.at == @plan.distance_to(position)
  }

  names = @plan.manholes()
  List.filled_by(names.size, position => Station {
    name: names[position],
    at: @plan.distance_to(position),
    tag: if @tags.is_empty() { new_tag(names[position], 0) } else { @tags[position] },
  })
}

pub fn Street.pipe_version(self, pipe: Int) -> Int {
  require 0 <= pipe < @plan.legs.size

  if @tags.is_empty() { 0 } else { @tags[pipe].pipe_version }
}

fn new_tag(name: Manhole, era: Int) -> Tag {
  Tag { id: ManholeId { first_name: name, era }, name_version: era, pipe_version: era }
}

// The manholes that a run started from and headed for.
pub data Ends { from: ManholeId, toward: ManholeId }

pub fn with_id(stations: [Station], id: ManholeId) -> read Station? {
  stations.first_where(it => it.tag.id == id)
}

pub fn with_name(stations: [Station], name: Str) -> read Station? {
  stations.first_where(it => it.name == name)
}

// Returns none if either manhole has been taken out.
pub fn Ends.span(self, stations: [Station]) -> Span? {
  claim (result is not none)
    == (stations.any(it => it.tag.id == @from) and stations.any(it => it.tag.id == @toward))
  claim if result is some(span) {
    stations.any(it => it.tag.id == @from and it.at == span.start)
      and stations.any(it => it.tag.id == @toward and it.at == span.goal)
  }

  Span { start: (try with_id(stations, @from)).at, goal: (try with_id(stations, @toward)).at }
}

// Whether some manhole is between these two that wasn't before.
pub fn Ends.are_parted(self, before: [Station], after: [Station]) -> Bool {
  (was, now) = (@span(before) else return false, @span(after) else return false)
  after.any(
    it => now.has_inside(it.at)
      and not (with_id(before, it.tag.id) is some(earlier) and was.has_inside(earlier.at))
  )
}

// Whether every manhole is just as far down the street as it was.
pub fn moves_nothing(before: [Station], after: [Station]) -> Bool {
  before.all(it => with_id(after, it.tag.id)?.at == with_id(before, it.tag.id)?.at)
}

// Whether each name that stays is the same manhole, and each new name is another.
pub fn goes_by_names(before: [Station], after: [Station]) -> Bool {
  after.all(it => match with_name(before, it.name) {
    some(earlier) => it.tag.id == earlier.tag.id
    none => with_id(before, it.tag.id) is none
  })
}

// Whether each manhole and each name that's new has an era that the street hadn't reached. Runs and
// forms only have those of earlier eras, so none of them can take it for the one that they meant.
pub fn Street.reuses_nothing_of(self, earlier: Street) -> Bool {
  before = earlier.stations()
  earlier.era <= @era and @stations().all(now => {
    has_same_name = before.any(
      it => (it.tag.id, it.name, it.tag.name_version)
        == (now.tag.id, now.name, now.tag.name_version)
    )
    (earlier.era < now.tag.id.era or before.any(it => it.tag.id == now.tag.id))
      and (earlier.era < now.tag.name_version <= @era or has_same_name)
  })
}

// However long ago the street had a manhole, no change brings it back once it has gone.
pub proof fn stays_gone(long_ago: Street, before: Street, after: Street, id: ManholeId) {
  require long_ago.era <= before.era and after.reuses_nothing_of(before)
  require with_id(long_ago.stations(), id) is not none and with_id(before.stations(), id) is none
  claim with_id(after.stations(), id) is none
}

// An edit goes by names, so there a new name is another manhole.
pub fn Street.edited(self, plan: Plan) -> Street {
  claim result.plan == plan and goes_by_names(@stations(), result.stations())
  claim result.reuses_nothing_of(self)

  (stations, era) = (@stations(), @era + 1)
  (names, old_pipes) = (plan.manholes(), @plan.pipes())
  tags = List.filled_by(names.size, position => {
    tag = with_name(stations, names[position])?.tag else return new_tag(names[position], era)
    has_same_pipe =
      old_pipes.any(it => it.upper == names[position] and it.lower == names.get(position + 1))
    if has_same_pipe { tag } else { Tag { ..tag, pipe_version: era } }
  })

  Street { plan, era, tags }
}

pub fn Street.renamed(self, position: Int, name: Manhole) -> Street {
  require 0 <= position <= @plan.legs.size
  claim result.plan.name == @plan.name and result.plan.legs.size == @plan.legs.size
  claim every i, leg in @plan.legs { result.plan.legs[i].length == leg.length }
  claim every i, station in @stations() {
    spec renamed = result.stations()[i]
    (renamed.tag.id, renamed.at) == (station.tag.id, station.at)
      and renamed.name == if i == position { name } else { station.name }
  }

  claim moves_nothing(@stations(), result.stations()) and result.reuses_nothing_of(self)

  var plan = copy @plan
  if position == 0 { plan.top_manhole = name } else { plan.legs[position - 1].manhole = name }
  era = @era + 1
  var tags = @stations().map(it => copy it.tag)
  tags[position].name_version = era
  tags[position].pipe_version = era
  if position > 0 { tags[position - 1].pipe_version = era }
  Street { plan, era, tags }
}

// Splits a pipe by a manhole that's `distance` below its upper one.
pub fn Street.split(self, pipe: Int, distance: Length, name: Manhole) -> Street {
  require 0 <= pipe < @plan.legs.size < max_pipes and distance < @plan.legs[pipe].length
  claim result.plan.name == @plan.name and result.plan.legs.size == @plan.legs.size + 1
  claim result.plan.legs[pipe].length + result.plan.legs[pipe + 1].length == @plan.legs[pipe].length

  // The new manhole is where it was measured to be, and every other is as it was.
  spec added = result.stations()[pipe + 1]
  claim added.name == name and added.at == @stations()[pipe].at + distance
  claim every i, station in @stations() {
    spec kept = result.stations()[if i <= pipe { i } else { i + 1 }]
    (kept.tag.id, kept.name, kept.at) == (station.tag.id, station.name, station.at)
      and station.tag.id != added.tag.id
  }

  claim moves_nothing(@stations(), result.stations()) and result.reuses_nothing_of(self)

  era = @era + 1
  var legs: List<Leg> = copy @plan.legs
  legs[pipe].length -= distance
  legs.insert(pipe, Leg { id: unused_leg_id(legs, era), length: distance, manhole: name })
  var tags = @stations().map(it => copy it.tag)
  tags[pipe].pipe_version = era
  tags.insert(pipe + 1, new_tag(name, era))
  Street { plan: Plan { ..@plan, legs }, era, tags }
}

// An open form matches rows by their ids, so a new row mustn't get one that another has had. The
// form's own are never negative.
fn unused_leg_id(legs: [Leg], era: Int) -> Int {
  var id = -era
  while legs.any(it => it.id == id) { id -= 1 }
  id
}

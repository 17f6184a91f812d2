// A street's plan, with what tells its manholes apart when their names change. A new era begins
// each time that one is put in or renamed, and within an era everything goes by names.
import ./course { Span }
import ./plan { Manhole, Meters, Plan }

// No two manholes have had the same name in the same era.
pub data ManholeId { first_name: Manhole, era: Int = 0 }

// A form sends back the version of what was chosen, since a name may have gone to another manhole
// meanwhile. It's the era in which the manhole got its name.
pub data Tag { id: ManholeId, name_version: Int }

// All of a Plan comes from the supervisor's form, so anything else about a street goes beside it.
// There's a tag for each manhole from the top down, or none at all until the first correction.
pub data Street { plan: Plan, era: Int = 0, tags: List<Tag> = [] }
  where 0 <= era and (tags.is_empty() or are_tags_of(tags, plan, era))

fn are_tags_of(tags: [Tag], street: Plan, era: Int) -> Bool {
  names = street.manholes()
  tags.size == names.size and every position, tag in tags {
    tag.id.era < era or tag.id == ManholeId { first_name: names[position], era }
  }
}

// How a correction was made. A position is a manhole's in the new plan, where the top one's is 0.
pub type Action = edited | renamed(position: Int)

// A manhole as it is today. `at` is how far down the street it is.
pub data Station { name: Manhole, at: Meters, tag: Tag }

// From the top of the street down.
pub fn Street.stations(self) -> List<Station> {
  names = @plan.manholes()
  List.filled_by(names.size, position => Station {
    name: names[position],
    at: @plan.distance_to(position),
    tag: if @tags.is_empty() { new_tag(names[position], 0) } else { @tags[position] },
  })
}

fn new_tag(name: Manhole, era: Int) -> Tag {
  Tag { id: ManholeId { first_name: name, era }, name_version: era }
}

// The manholes that a run started from and headed for.
pub data Ends { from: ManholeId, toward: ManholeId }

pub fn with_id(stations: [Station], id: ManholeId) -> read Station? {
  stations.first_where(it => it.tag.id == id)
}

pub fn with_name(stations: [Station], name: Str) -> read Station? {
  stations.first_where(it => it.name == name)
}

// Returns none if either manhole has been taken out.
pub fn Ends.span(self, stations: [Station]) -> Span? {
  Span { start: (try with_id(stations, @from)).at, goal: (try with_id(stations, @toward)).at }
}

// An edit goes by names, so there a new name is another manhole.
pub fn Street.edited(self, plan: Plan) -> Street {
  stations = @stations()
  tags = plan.manholes().map(name => with_name(stations, name)?.tag else new_tag(name, @era))
  Street { plan, era: @era, tags }
}

pub fn Street.renamed(self, position: Int, name: Manhole) -> Street {
  require 0 <= position <= @plan.legs.size

  var plan = copy @plan
  if position == 0 { plan.top_manhole = name } else { plan.legs[position - 1].manhole = name }
  era = @era + 1
  var tags = @stations().map(it => copy it.tag)
  tags[position].name_version = era
  Street { plan, era, tags }
}

// A plan, as the planners wrote it, with each name replaced by its number.
import ./minutes { Minutes }
import ./nest { Nest, Place }

// Only `artwork` changes anything: it gets a custody history. The others are for the reader.
pub type Kind = site | vehicle | crate | person | artwork

// Who a consent is given to.
pub type Partner = anyone | only(Place)

pub fn Partner.includes(self, place: Place) -> Bool { self == :anyone or self == :only(place) }

// That `inner` is, or isn't, somewhere inside `outer`.
pub data Cue { inner: Place, outer: Place, is_inside: Bool }

pub type Action =
  | enter(Place)
  | admit(Partner)
  | leave(Place)
  | release(Partner)
  | open(Place)
  | yield_to(Partner)
  | wait(Minutes)
  | wait_until(Cue)

// A line of the plan, for the report to quote.
pub data Source { line: Int, text: Text }

pub data Step { action: Action, source: Source }

pub data Party {
  name: Text,
  kind: Kind,
  script: List<Step> = [],
  provides: List<Text> = [],  // These two are about what's inside it.
  blocks: List<Text> = [],
}

pub type Demand = present(Text) | absent(Text) | near(companion: Place, walls: Int)

// A handling condition, which applies for the whole journey.
pub data Need { place: Place, demand: Demand, source: Source }

pub data Plan {
  parties: List<Party>,  // There's one for each place.
  start: Nest,
  needs: List<Need> = [],
}

pub fn Plan.name(self, place: Place) -> Str { @parties[place].name }

pub fn Plan.artworks(self) -> List<Place> {
  claim every place in 0..@parties.size { result.has(place) == (@parties[place].kind == :artwork) }

  var places = List<Place>()
  for place, party in @parties {
    if party.kind == :artwork { places.push(place) }
  }

  places
}

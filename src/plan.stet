// A plan, as the planners wrote it, with each name replaced by its number.
import ./minutes { Minutes }
import ./nest { Nest, Place }

// Only `artwork` changes anything: it gets a custody history. The others are for the reader.
pub type Kind = site | vehicle | crate | person | artwork

// Who a consent is given to.
pub type Partner = anyone | only(Place)

pub fn Partner.includes(self, place: Place) -> Bool { self == :anyone or self == :only(place) }

// That `inner` is, or isn't, somewhere inside `outer`.
pub data Cue { inner: Place, outer: Place, is_inside: Bool }

pub type Action =
  | enter(Place)
  | admit(Partner)
  | leave(Place)
  | release(Partner)
  | open(Place)
  | yield_to(Partner)
  | wait(Minutes)
  | wait_until_cue(Cue)
  | wait_until_time(Minutes)

// A line of the plan, for the report to quote.
pub data Source { line: Int, text: Text }

pub data Step { action: Action, source: Source }

pub data Party {
  name: Text,
  kind: Kind,
  script: List<Step> = [],
  provides: List<Text> = [],  // These two are about what's inside it.
  blocks: List<Text> = [],
}

// A place's reserve of a condition lasts `length` when it's full.
pub data Hold { place: Place, condition: Text, length: Minutes } where length > 0

pub spec fn Hold.is_of(self, place: Int, condition: Str) -> Bool {
  @place == place and @condition == condition
}

pub type Demand = present(Text) | absent(Text) | near(companion: Place, walls: Int)

// How long a need may go unmet. Its line gives one of these limits, or both.
pub data Allowance { at_a_time: Minutes? = none, in_all: Minutes? = none }

// A handling condition, which applies for the whole journey.
pub data Need { place: Place, demand: Demand, allowance: Allowance?, source: Source }

pub type Plan {
  pub readonly parties: List<Party> = [],
  pub readonly start: Nest = Nest.new(),
  pub readonly needs: List<Need> = [],
  pub readonly holds: List<Hold> = [],

  // For each place, its positions in `holds`. In Party, they'd slow the search for each next move.
  holds_by_place: List<List<Size>> = [],
}
  // The parties and the starting nest are the same places.
  claim @parties.size == @start.holders.size

  // Each place lists its own holds, and no others.
  claim @holds_by_place.size == @parties.size
  claim every place, own in @holds_by_place {
    every at in own { at < @holds.size and @holds[at].place == place }
  }

  claim every at, hold in @holds {
    hold.place < @parties.size and @holds_by_place[hold.place].has(at)
  }

  // No place has two reserves of one condition.
  claim every a, first in @holds {
    every b, second in @holds { a == b or not second.is_of(first.place, first.condition) }
  }

pub fn Plan.new() -> Plan { Plan {} }

// This is the only way to add a place, so its party and its holder get the same number.
pub fn Plan.add_place(edit self, name: Str, kind: Kind, holder: Place?) {
  require if holder is some(place) { place < @parties.size }
  claim @parties == old @parties + [Party { name, kind }]
  claim @start.holders == old @start.holders + [holder]

  @parties.push(Party { name, kind })
  @start.add(holder)
  @holds_by_place.push([])
}

pub fn Plan.add_step(edit self, place: Place, take step: Step) { @parties[place].script.push(step) }

pub fn Plan.provide(edit self, place: Place, condition: Str) {
  @parties[place].provides.push(condition)
}

pub fn Plan.block(edit self, place: Place, condition: Str) {
  @parties[place].blocks.push(condition)
}

pub fn Plan.add_hold(edit self, take hold: Hold) {
  proved require not @holds.any(other => other.is_of(hold.place, hold.condition))

  @holds_by_place[hold.place].push(@holds.size)
  @holds.push(hold)
}

// Returns the position of a place's hold of a condition, if it has one.
pub fn Plan.find_hold(self, place: Place, condition: Str) -> Size? {
  claim result == @holds.find_where(hold => hold.is_of(place, condition))

  @holds_by_place[place].first_where(at => @holds[at].condition == condition)
}

pub fn Plan.add_need(edit self, take need: Need) { @needs.push(need) }

pub fn Plan.name(self, place: Place) -> Str { @parties[place].name }

pub fn Plan.artworks(self) -> List<Place> {
  claim every place in 0..@parties.size { result.has(place) == (@parties[place].kind == :artwork) }
  claim every at, place in result {
    place < @parties.size and (at == 0 or result[at - 1] < place)
  }

  var places = List<Place>()
  for place, party in @parties {
    if party.kind == :artwork { places.push(place) }
  }

  places
}

// What is inside what. A place records only its direct holder, so it can't be in two places at
// once, and whatever it holds goes with it.

// A place's position in the plan, counted from 0.
pub type Place = Size

// Ranks exist only in proofs. Every place outranks its holder, which rules out a ring of places
// that hold each other and are cut off from the world.
spec data Ranks { of: List<Int> }

pub type Nest {
  pub readonly holders: List<Place?> = [],  // A place that's outside has none.
  ranks: ProofOnly<Ranks> = proof_only(Ranks { of: [] }),
}
  claim @ranks.of.size == @holders.size
  claim every rank in @ranks.of { rank > 0 }
  claim every place in 0..@holders.size {
    if @holders[place] is some(holder) {
      holder < @holders.size and @ranks.of[holder] < @ranks.of[place]
    }
  }

pub fn Nest.new() -> Nest {
  claim result.holders.size == 0

  Nest {}
}

// The places around this one, from its holder outward.
pub spec fn Nest.around(self, place: Int) -> [Int] {
  decreases @ranks.of.get(place) else 0

  if not 0 <= place < @holders.size { return [] }
  holder = @holders[place] else return []
  [Int(holder)] + @around(holder)
}

// Adds a place, whose number is the count of those before it.
pub fn Nest.add(edit self, holder: Place?) {
  require if holder is some(place) { place < @holders.size }
  claim @holders == old @holders + [holder]

  @ranks = proof_only(
    Ranks { of: @ranks.of + [if holder is some(place) { @ranks.of[place] + 1 } else { 1 }] }
  )
  @holders.push(holder)
}

// Lists the places around this one, from its holder outward.
pub fn Nest.enclosing(self, place: Place) -> List<Place> {
  require place < @holders.size
  claim terminates
  claim result == @around(place)
  claim not result.has(place)

  var found = List<Place>(), inner = place
  while @holders[inner] is some(holder) {
    // What's been found and what's still further out make up the whole answer.
    invariant inner < @holders.size and found + @around(inner) == @around(place)
    decreases @ranks.of[inner]

    found.push(holder)
    inner = holder
  }

  found
}

pub fn Nest.are_side_by_side(self, a: Place, b: Place) -> Bool {
  a != b and @holders[a] == @holders[b]
}

pub fn Nest.enter(edit self, mover: Place, host: Place) {
  require mover < @holders.size and host < @holders.size and @are_side_by_side(mover, host)
  claim @holders == (old @holders).with_item_at(mover, host)
  claim every place in 0..@holders.size { goes_along(old self, self, mover, place) } by {
    moves_whole(old self, self, mover, place)
  }

  // Doubling the ranks makes room for the host just below the mover.
  @ranks = proof_only(
    Ranks {
      of: @ranks.of
        .map(rank => 2 * rank)
        .with_item_at(host, 2 * min(@ranks.of[mover], @ranks.of[host]) - 1),
    }
  )
  @holders[mover] = host
}

pub fn Nest.leave(edit self, mover: Place, host: Place) {
  require mover < @holders.size and @holders[mover] == host
  claim @holders == (old @holders).with_item_at(mover, (old @holders)[host])
  claim every place in 0..@holders.size { goes_along(old self, self, mover, place) } by {
    moves_whole(old self, self, mover, place)
  }

  @holders[mover] = @holders[host]
}

// Sets everything that the container holds down beside it.
pub fn Nest.unpack(edit self, container: Place) {
  require container < @holders.size
  claim is_unpacked(old self, self, container)

  // Everything is still inside whatever else it was in.
  claim every place in 0..@holders.size {
    @around(place) == (old self).around(place).filter(outer => outer != container)
  } by {
    unpacks_one_layer(old self, self, container, place)
  }

  floor = @holders[container]
  for edit holder in @holders {
    if holder == container { holder = floor }
  }
}

pub spec fn is_unpacked(before: Nest, after: Nest, container: Place) -> Bool {
  was = before.holders
  container < was.size and after.holders.size == was.size and every place in 0..was.size {
    after.holders[place] == if was[place] == container { was[container] } else { was[place] }
  }
}

// Whatever was inside the mover is still inside it, packed the same way, wherever it has gone.
// Anything else is where it was.
pub spec fn goes_along(before: Nest, after: Nest, mover: Int, place: Int) -> Bool {
  was = before.around(place)
  if was.has(mover) {
    after.around(place) == was[..was.size - before.around(mover).size] + after.around(mover)
  } else {
    place == mover or after.around(place) == was
  }
}

pub proof fn outer_has_fewer_around(nest: Nest, inner: Int, outer: Int) {
  claim if nest.around(inner).has(outer) { nest.around(outer).size < nest.around(inner).size }
}

proof fn moves_whole(before: Nest, after: Nest, mover: Place, place: Place) {
  require mover < before.holders.size and place < before.holders.size
  require after.holders.size == before.holders.size
  require every other in 0..before.holders.size {
    other == mover or after.holders[other] == before.holders[other]
  }

  claim goes_along(before, after, mover, place)
  decreases before.ranks.of[place]

  outer_has_fewer_around(before, place, mover)
  if before.holders[place] is some(holder) { moves_whole(before, after, mover, holder) }
}

proof fn unpacks_one_layer(before: Nest, after: Nest, container: Place, place: Place) {
  require is_unpacked(before, after, container) and place < before.holders.size
  claim after.around(place) == before.around(place).filter(outer => outer != container)
  decreases before.ranks.of[place]

  if before.holders[place] is some(holder) { unpacks_one_layer(before, after, container, holder) }
}

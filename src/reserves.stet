// How conditions get into places, and how long the reserves of them last. A forecast says what each
// reserve will do if nothing moves, so no time is ever counted out minute by minute.
import ./minutes { Minutes }
import ./nest { Nest, Place, outer_has_fewer_around }
import ./plan { Plan }

// The forecast for one of the plan's holds. A list of these is in the order of the holds.
pub data Reserve {
  capacity: Minutes,
  since: Minutes,
  level: Minutes,      // What was in it then.
  runs_out: Minutes?,  // It never does if a provider feeds it, even through other reserves.
}

// It fills for as long as it's fed, and then drains so as to be empty when it runs out.
pub fn Reserve.level_at(self, time: Minutes) -> Int {
  filled = @level + min(@capacity - @level, time - @since)
  end = @runs_out else return filled
  min(filled, max(end - time, 0))
}

// A condition reaches a place if something around it supplies it, and nothing in between blocks it.
pub spec fn reaches(
  plan: Plan,
  around: [Int],
  reserves: [Reserve],
  time: Minutes,
  condition: Str,
) -> Bool {
  any source in 0..around.size {
    (provides(plan, around[source], condition)
        or has_reserve(plan, around[source], reserves, time, condition))
      and every between in 0..source { not blocks(plan, around[between], condition) }
  }
}

spec fn provides(plan: Plan, place: Int, condition: Str) -> Bool {
  plan.parties.get(place) is some(party) and party.provides.has(condition)
}

spec fn blocks(plan: Plan, place: Int, condition: Str) -> Bool {
  plan.parties.get(place) is some(party) and party.blocks.has(condition)
}

spec fn has_reserve(
  plan: Plan,
  place: Int,
  reserves: [Reserve],
  time: Minutes,
  condition: Str,
) -> Bool {
  // A plan that's been read has no place that both holds and blocks a condition.
  not blocks(plan, place, condition) and any at, hold in plan.holds {
    hold.is_of(place, condition)
      and reserves.get(at) is some(reserve)
      and reserve.level_at(time) > 0
  }
}

// The rule of holds. From `now` on, each reserve gains a minute for each minute in which its place
// has the condition, up to full, and loses one for each other minute, down to empty.
pub spec fn fill_and_drain(plan: Plan, nest: Nest, reserves: [Reserve], now: Minutes) -> Bool {
  reserves.size == plan.holds.size and every at, hold in plan.holds {
    every time: Minutes {
      if time > now {
        level = reserves[at].level_at(time - 1)
        is_fed = reaches(plan, nest.around(hold.place), reserves, time - 1, hold.condition)
        reserves[at].level_at(time)
          == if is_fed { min(level + 1, hold.length) } else { max(level - 1, 0) }
      }
    }
  }
}

// What's nearest around a place, of all that has a say in a condition. A block gives `nothing`.
pub type Supplier = provider | reserve(Size) | nothing

pub spec fn nearest_supplier(plan: Plan, around: [Int], condition: Str) -> Supplier {
  claim if result is :reserve(at) {
    at < plan.holds.size
      and around.has(plan.holds[at].place)
      and plan.holds[at].condition == condition
  }

  outer = around.first() else return :nothing
  if provides(plan, outer, condition) { return :provider }
  if blocks(plan, outer, condition) { return :nothing }
  if plan.holds.find_where(hold => hold.is_of(outer, condition)) is some(at) { return :reserve(at) }
  nearest_supplier(plan, around[1..], condition)
}

pub inline fn supplier(plan: Plan, nest: Nest, place: Place, condition: Str) -> Supplier {
  claim terminates
  claim result == nearest_supplier(plan, nest.around(place), condition)

  var inner = place
  while nest.holders[inner] is some(outer) {
    invariant nearest_supplier(plan, nest.around(inner), condition)
      == nearest_supplier(plan, nest.around(place), condition)
    decreases nest.around(inner).size

    party = plan.parties[outer]
    if party.provides.has(condition) { return :provider }
    if party.blocks.has(condition) { return :nothing }
    if plan.find_hold(outer, condition) is some(at) { return :reserve(at) }
    inner = outer
  }

  :nothing
}

// When the supply stops, if it ever does. It's `now` if there's none to be had.
fn Supplier.runs_out(self, reserves: [Reserve], now: Minutes) -> Minutes? {
  match self {
    :provider => none
    :reserve(at) => reserves[at].runs_out
    :nothing => now
  }
}

spec fn stops_at(feed: Supplier, reserves: [Reserve], now: Minutes) -> Int? {
  match feed {
    :provider => none
    :reserve(at) => try reserves.get(at)?.runs_out
    :nothing => now
  }
}

pub spec fn is_supplied(feed: Supplier, reserves: [Reserve], now: Minutes, time: Int) -> Bool {
  end = stops_at(feed, reserves, now) else return true
  time < end
}

spec fn feed_of(plan: Plan, nest: Nest, at: Int) -> Supplier {
  hold = plan.holds.get(at) else return :nothing
  nearest_supplier(plan, nest.around(hold.place), hold.condition)
}

// It outlasts its feed by as much as it has in it when that stops.
spec fn Reserve.is_timed_by(self, feed_stops: Int?) -> Bool {
  end = feed_stops else return @runs_out is none
  end >= @since and @runs_out == end + min(@capacity, @level + end - @since)
}

// Each reserve has been forecast for things as they stand now.
pub spec fn are_forecast(plan: Plan, nest: Nest, reserves: [Reserve], now: Minutes) -> Bool {
  reserves.size == plan.holds.size and every at, reserve in reserves {
    reserve.since == now
      and reserve.level <= reserve.capacity
      and reserve.capacity == plan.holds[at].length
      and reserve.is_timed_by(stops_at(feed_of(plan, nest, at), reserves, now))
  }
}

pub fn at_start(plan: Plan) -> List<Reserve> {
  claim are_forecast(plan, plan.start, result, 0)
  claim fill_and_drain(plan, plan.start, result, 0) by {
    keep_the_rule(plan, plan.start, result, 0)
  }

  // A reserve that starts full is fed by a provider, so it gives nothing that a place lacked.
  claim every at, hold in plan.holds {
    is_fed = reaches(plan, plan.start.around(hold.place), [], 0, hold.condition)
    result[at].level_at(0) == if is_fed { hold.length } else { 0 }
  }

  empty = forecast(plan, plan.start, List.filled(plan.holds.size, 0), 0)
  prove every at, hold in plan.holds {
    (empty[at].runs_out is none)
      == reaches(plan, plan.start.around(hold.place), [], 0, hold.condition)
  } by {
    lasts_if_provided(plan, plan.start, empty, 0, hold.place, hold.condition)
  }

  empty.map(reserve => {
    if reserve.runs_out is none { Reserve { ..reserve, level: reserve.capacity } } else { reserve }
  })
}

// Takes each reserve as it is now, and forecasts it afresh for where things have moved to.
pub fn after_move(plan: Plan, nest: Nest, before: [Reserve], now: Minutes) -> List<Reserve> {
  proved require before.size == plan.holds.size
  proved require every at, reserve in before { 0 <= reserve.level_at(now) <= plan.holds[at].length }
  claim are_forecast(plan, nest, result, now)
  claim fill_and_drain(plan, nest, result, now) by { keep_the_rule(plan, nest, result, now) }
  claim every at in 0..before.size { result[at].level_at(now) == before[at].level_at(now) }

  forecast(plan, nest, before.map(reserve => reserve.level_at(now)), now)
}

fn forecast(plan: Plan, nest: Nest, levels: [Int], now: Minutes) -> List<Reserve> {
  proved require levels.size == plan.holds.size
  proved require every at, level in levels { 0 <= level <= plan.holds[at].length }
  claim terminates
  claim are_forecast(plan, nest, result, now)
  claim every at, reserve in result { reserve.level == levels[at] }

  var reserves = List.filled_by(plan.holds.size, at => Reserve {
    capacity: plan.holds[at].length,
    since: now,
    level: levels[at],
    runs_out: none,
  })

  // A reserve depends on the one that feeds it. So go outward to a supply that's known, and work
  // back in from there. Each is worked out just once, however deep the nest.
  var is_known = List.filled(reserves.size, false), unknown = List<Size>()
  for innermost in 0..reserves.size {
    invariant unknown.is_empty() and have_levels(plan, reserves, levels, now)

    // Together, these two say that every reserve is right once the loop is done.
    invariant are_timed(plan, nest, reserves, is_known, now)
    invariant every at in 0..innermost { is_known[at] }

    var feed: Supplier = :reserve(innermost)
    while feed is :reserve(at) and not is_known[at] {
      invariant is_chain(plan, nest, innermost, unknown, feed)
      decreases depth(plan, nest, feed)

      proof feed_is_further_out(plan, nest, at)
      unknown.push(at)
      feed = supplier(plan, nest, plan.holds[at].place, plan.holds[at].condition)
    }

    while unknown.pop() is some(at) {
      invariant is_chain(plan, nest, innermost, unknown, feed)
      invariant have_levels(plan, reserves, levels, now)
      invariant are_timed(plan, nest, reserves, is_known, now)
      invariant if feed is :reserve(outer) { outer < is_known.size and is_known[outer] }
      decreases unknown.size

      reserves[at].runs_out = reserves[at].outlasts(feed.runs_out(reserves, now))
      is_known[at] = true
      feed = :reserve(at)
    }
  }

  reserves
}

// When it runs out, given when its feed does: it fills until then, and lasts as long as it has
// filled.
fn Reserve.outlasts(self, feed_ends: Minutes?) -> Minutes? {
  end = try feed_ends
  end + @level + min(@capacity - @level, end - @since)
}

spec fn have_levels(plan: Plan, reserves: [Reserve], levels: [Int], now: Minutes) -> Bool {
  reserves.size == plan.holds.size
    and levels.size == plan.holds.size
    and every at, reserve in reserves {
      reserve.since == now
        and reserve.level == levels[at]
        and reserve.capacity == plan.holds[at].length
    }
}

// Each reserve that's known is right, and depends only on others that are known.
spec fn are_timed(
  plan: Plan,
  nest: Nest,
  reserves: [Reserve],
  is_known: [Bool],
  now: Minutes,
) -> Bool {
  is_known.size == reserves.size and every at in 0..reserves.size {
    feed = feed_of(plan, nest, at)
    if is_known[at] {
      reserves[at].is_timed_by(stops_at(feed, reserves, now))
        and if feed is :reserve(outer) { outer < is_known.size and is_known[outer] }
    }
  }
}

// The chain begins at `innermost`, each of its reserves is fed by the next, and the last by `feed`.
spec fn is_chain(plan: Plan, nest: Nest, innermost: Int, chain: [Size], feed: Supplier) -> Bool {
  last = chain.last() else return feed is :reserve(at) and at == innermost
  chain[0] == innermost and feed == feed_of(plan, nest, last) and every link in 1..chain.size {
    feed_of(plan, nest, chain[link - 1]) == :reserve(chain[link])
  }
}

spec fn depth(plan: Plan, nest: Nest, feed: Supplier) -> Int {
  if feed is :reserve(at) and plan.holds.get(at) is some(hold) {
    nest.around(hold.place).size + 1
  } else {
    0
  }
}

proof fn feed_is_further_out(plan: Plan, nest: Nest, at: Size) {
  require at < plan.holds.size
  claim depth(plan, nest, feed_of(plan, nest, at)) < depth(plan, nest, :reserve(at))

  if feed_of(plan, nest, at) is :reserve(outer) {
    outer_has_fewer_around(nest, plan.holds[at].place, plan.holds[outer].place)
  }
}

// A place has a condition until its nearest supplier stops, and never after that.
pub proof fn lasts_as_forecast(
  plan: Plan,
  nest: Nest,
  reserves: [Reserve],
  now: Minutes,
  place: Int,
  condition: Str,
  time: Minutes,
) {
  require are_forecast(plan, nest, reserves, now) and time >= now
  claim reaches(plan, nest.around(place), reserves, time, condition)
    == is_supplied(nearest_supplier(plan, nest.around(place), condition), reserves, now, time)
  decreases nest.around(place).size

  if nest.holders.get(place) is some(some(outer)) {
    lasts_as_forecast(plan, nest, reserves, now, outer, condition, time)
  }
}

// Only a provider gives a supply that never stops.
proof fn lasts_if_provided(
  plan: Plan,
  nest: Nest,
  reserves: [Reserve],
  now: Minutes,
  place: Int,
  condition: Str,
) {
  require are_forecast(plan, nest, reserves, now)
  claim reaches(plan, nest.around(place), [], 0, condition)
    == (stops_at(nearest_supplier(plan, nest.around(place), condition), reserves, now) is none)
  decreases nest.around(place).size

  if nest.holders.get(place) is some(some(outer)) {
    lasts_if_provided(plan, nest, reserves, now, outer, condition)
  }
}

// Every reserve that no provider feeds is empty by the time that the clock ends.
pub proof fn only_providers_last(
  plan: Plan,
  nest: Nest,
  reserves: [Reserve],
  now: Minutes,
  place: Int,
  condition: Str,
) {
  require are_forecast(plan, nest, reserves, now)
  claim reaches(plan, nest.around(place), reserves, Int.max_value(), condition)
    == reaches(plan, nest.around(place), [], 0, condition)

  // A supply that stops at all has stopped by then.
  lasts_as_forecast(plan, nest, reserves, now, place, condition, Int.max_value())
  lasts_if_provided(plan, nest, reserves, now, place, condition)
}

proof fn keep_the_rule(plan: Plan, nest: Nest, reserves: [Reserve], now: Minutes) {
  require are_forecast(plan, nest, reserves, now)
  claim fill_and_drain(plan, nest, reserves, now)

  prove every at, hold in plan.holds {
    every time: Minutes {
      if time >= now {
        reaches(plan, nest.around(hold.place), reserves, time, hold.condition)
          == is_supplied(feed_of(plan, nest, at), reserves, now, time)
      }
    }
  } by {
    lasts_as_forecast(plan, nest, reserves, now, hold.place, hold.condition, time)
  }
}

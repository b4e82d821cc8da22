// How conditions get into places, and how long the reserves of them last. A forecast says what each
// reserve will do if nothing moves, so no time is ever counted out minute by minute.
import ./minutes { Minutes }
import ./nest { Nest, Place }
import ./plan { Plan }

// The forecast for one of the plan's holds. A list of these is in the order of the holds.
pub data Reserve {
  capacity: Minutes,
  since: Minutes,
  level: Minutes,      // What was in it then.
  runs_out: Minutes?,  // It never does if a provider feeds it, even through other reserves.
}

// It fills for as long as it's fed, and then drains so as to be empty when it runs out.
pub fn Reserve.level_at(self, time: Minutes) -> Int {
  filled = @level + min(@capacity - @level, time - @since)
  end = @runs_out else return filled
  min(filled, max(end - time, 0))
}

// A condition reaches a place if something around it supplies it, and nothing in between blocks it.
pub spec fn reaches(
  plan: Plan,
  around: [Int],
  reserves: [Reserve],
  time: Minutes,
  condition: Str,
) -> Bool {
  any source in 0..around.size {
    (provides(plan, around[source], condition)
        or has_reserve(plan, around[source], reserves, time, condition))
      and every between in 0..source { not blocks(plan, around[between], condition) }
  }
}

spec fn provides(plan: Plan, place: Int, condition: Str) -> Bool {
  plan.parties.get(place) is some(party) and party.provides.has(condition)
}

spec fn blocks(plan: Plan, place: Int, condition: Str) -> Bool {
  plan.parties.get(place) is some(party) and party.blocks.has(condition)
}

spec fn has_reserve(
  plan: Plan,
  place: Int,
  reserves: [Reserve],
  time: Minutes,
  condition: Str,
) -> Bool {
  any at, hold in plan.holds {
    hold.place == place
      and hold.condition == condition
      and reserves.get(at) is some(reserve)
      and reserve.level_at(time) > 0
  }
}

// The rule of holds. From `now` on, each reserve gains a minute for each minute in which its place
// has the condition, up to full, and loses one for each other minute, down to empty.
pub spec fn fill_and_drain(plan: Plan, nest: Nest, reserves: [Reserve], now: Minutes) -> Bool {
  reserves.size == plan.holds.size and every at, hold in plan.holds {
    every time: Minutes {
      if time > now {
        level = reserves[at].level_at(time - 1)
        is_fed = reaches(plan, nest.around(hold.place), reserves, time - 1, hold.condition)
        reserves[at].level_at(time)
          == if is_fed { min(level + 1, hold.length) } else { max(level - 1, 0) }
      }
    }
  }
}

// What's nearest around a place, of all that has a say in a condition. A block gives `nothing`.
pub type Supplier = provider | reserve(Size) | nothing

pub inline fn supplier(plan: Plan, nest: Nest, place: Place, condition: Str) -> Supplier {
  var inner = place
  while nest.holders[inner] is some(outer) {
    party = plan.parties[outer]
    if party.provides.has(condition) { return :provider }
    if party.blocks.has(condition) { return :nothing }
    if plan.find_hold(outer, condition) is some(at) { return :reserve(at) }
    inner = outer
  }

  :nothing
}

// When the supply stops, if it ever does. It's `now` if there's none to be had.
fn Supplier.runs_out(self, reserves: [Reserve], now: Minutes) -> Minutes? {
  match self {
    :provider => none
    :reserve(at) => reserves[at].runs_out
    :nothing => now
  }
}

// Each reserve outlasts whatever feeds it, with things as they stand now.
pub spec fn are_forecast(plan: Plan, nest: Nest, reserves: [Reserve], now: Minutes) -> Bool {
  reserves.size == plan.holds.size and every at, hold in plan.holds {
    feed = supplier(plan, nest, hold.place, hold.condition)
    reserves[at].runs_out == reserves[at].outlasts(feed.runs_out(reserves, now))
  }
}

pub fn at_start(plan: Plan) -> List<Reserve> {
  claim are_forecast(plan, plan.start, result, 0)
  claim fill_and_drain(plan, plan.start, result, 0)

  // A reserve that starts full is fed by a provider, so it gives nothing that a place lacked.
  claim every at, hold in plan.holds {
    is_fed = reaches(plan, plan.start.around(hold.place), [], 0, hold.condition)
    result[at].level_at(0) == if is_fed { hold.length } else { 0 }
  }

  empty = forecast(plan, plan.start, List.filled(plan.holds.size, 0), 0)
  empty.map(reserve => {
    if reserve.runs_out is none { Reserve { ..reserve, level: reserve.capacity } } else { reserve }
  })
}

// Takes each reserve as it is now, and forecasts it afresh for where things have moved to.
pub fn after_move(plan: Plan, nest: Nest, before: [Reserve], now: Minutes) -> List<Reserve> {
  claim are_forecast(plan, nest, result, now) and fill_and_drain(plan, nest, result, now)
  claim every at in 0..before.size { result[at].level_at(now) == before[at].level_at(now) }

  forecast(plan, nest, before.map(reserve => reserve.level_at(now)), now)
}

fn forecast(plan: Plan, nest: Nest, levels: [Int], now: Minutes) -> List<Reserve> {
  var reserves = List.filled_by(plan.holds.size, at => Reserve {
    capacity: plan.holds[at].length,
    since: now,
    level: levels[at],
    runs_out: none,
  })

  // A reserve depends on the one that feeds it. So go outward to a supply that's known, and work
  // back in from there. Each is worked out just once, however deep the nest.
  var is_known = List.filled(reserves.size, false), unknown = List<Size>()
  for innermost in 0..reserves.size {
    var feed: Supplier = :reserve(innermost)
    while feed is :reserve(at) and not is_known[at] {
      unknown.push(at)
      feed = supplier(plan, nest, plan.holds[at].place, plan.holds[at].condition)
    }

    while unknown.pop() is some(at) {
      reserves[at].runs_out = reserves[at].outlasts(feed.runs_out(reserves, now))
      is_known[at] = true
      feed = :reserve(at)
    }
  }

  reserves
}

// When it runs out, given when its feed does: it fills until then, and lasts as long as it has
// filled.
fn Reserve.outlasts(self, feed_ends: Minutes?) -> Minutes? {
  end = try feed_ends
  end + @level + min(@capacity - @level, end - @since)
}

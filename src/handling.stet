// Decides whether a handling condition is met, as things stand.
import ./minutes { Minutes }
import ./nest { Nest, Place }
import ./plan { Demand, Need, Plan }
import ./reserves {
  Reserve, are_forecast, is_supplied, lasts_as_forecast, nearest_supplier, reaches, supplier,
}

// Two places are close if they're under one roof, and few enough other places enclose one of them
// but not the other. Being outside doesn't count as a roof, since it may be anywhere in the world.
pub spec fn is_close(nest: Nest, a: Int, b: Int, walls: Int) -> Bool {
  around_a = nest.around(a)
  around_b = nest.around(b)
  (around_a.has(b) or around_b.has(a) or any roof in around_a { around_b.has(roof) })
    and around_a.count(wall => wall != b and not around_b.has(wall))
        + around_b.count(wall => wall != a and not around_a.has(wall))
      <= walls
}

fn is_within_walls(nest: Nest, a: Place, b: Place, walls: Int) -> Bool {
  claim result == is_close(nest, a, b, walls)

  around_a = nest.enclosing(a)
  around_b = nest.enclosing(b)
  only_a = around_a.count(wall => wall != b and not around_b.has(wall))
  only_b = around_b.count(wall => wall != a and not around_a.has(wall))
  is_under_one_roof = around_a.has(b) or around_b.has(a) or around_a.any(roof => around_b.has(roof))
  is_under_one_roof and only_a + only_b <= walls
}

pub spec fn is_met(plan: Plan, nest: Nest, reserves: [Reserve], time: Minutes, need: Need) -> Bool {
  opaque

  match need.demand {
    :present(condition) => reaches(plan, nest.around(need.place), reserves, time, condition)
    :absent(condition) => not reaches(plan, nest.around(need.place), reserves, time, condition)
    :near(companion, walls) => is_close(nest, need.place, companion, walls)
  }
}

pub data RunOut { place: Place, time: Minutes }

// The place is around the need, and its reserve of the need's condition is just now used up.
pub spec fn has_run_out(
  plan: Plan,
  nest: Nest,
  reserves: [Reserve],
  need: Need,
  end: RunOut,
) -> Bool {
  :present(condition) | :absent(condition) = need.demand else return false
  nest.around(need.place).has(end.place) and end.time > 0 and any at, hold in plan.holds {
    hold.is_of(end.place, condition)
      and reserves.get(at) is some(reserve)
      and reserve.level_at(end.time - 1) > 0
      and reserve.level_at(end.time) == 0
  }
}

// Whether a need is met now. If nothing moves, that changes just when a reserve runs out.
pub data Outlook { is_met: Bool, until: RunOut? = none }

pub inline fn check(
  plan: Plan,
  nest: Nest,
  reserves: [Reserve],
  now: Minutes,
  need: Need,
) -> Outlook {
  proved require are_forecast(plan, nest, reserves, now)
  claim if result.until is some(end) {
    end.time > now and has_run_out(plan, nest, reserves, need, end)
  }

  claim every time: Minutes {
    if time >= now {
      has_changed = result.until is some(end) and end.time <= time
      is_met(plan, nest, reserves, time, need) == (result.is_met != has_changed)
    }
  }

  (condition, is_wanted) = match need.demand {
    :present(condition) => (condition[..], true)
    :absent(condition) => (condition[..], false)
    :near(companion, walls) => return Outlook {
      is_met: is_within_walls(nest, need.place, companion, walls),
    }
  }

  prove every time: Minutes {
    if time >= now {
      reaches(plan, nest.around(need.place), reserves, time, condition) == is_supplied(
        nearest_supplier(plan, nest.around(need.place), condition),
        reserves,
        now,
        time,
      )
    }
  } by {
    lasts_as_forecast(plan, nest, reserves, now, need.place, condition, time)
  }

  match supplier(plan, nest, need.place, condition) {
    :provider => Outlook { is_met: is_wanted }
    :nothing => Outlook { is_met: not is_wanted }
    :reserve(at) => match reserves[at].runs_out {
      none => Outlook { is_met: is_wanted }
      some(time) if time <= now => Outlook { is_met: not is_wanted }
      some(time) => Outlook {
        is_met: is_wanted,
        until: RunOut { place: plan.holds[at].place, time },
      }
    }
  }
}

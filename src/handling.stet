// Decides whether a handling condition is met, as things stand.
import ./nest { Nest, Place }
import ./plan { Demand, Need, Plan }
import ./reserves { reaches, supplier }

// Two places are close if they're under one roof, and few enough other places enclose one of them
// but not the other. Being outside doesn't count as a roof, since it may be anywhere in the world.
pub spec fn is_close(nest: Nest, a: Int, b: Int, walls: Int) -> Bool {
  around_a = nest.around(a)
  around_b = nest.around(b)
  (around_a.has(b) or around_b.has(a) or any roof in around_a { around_b.has(roof) })
    and around_a.count(wall => wall != b and not around_b.has(wall))
        + around_b.count(wall => wall != a and not around_a.has(wall))
      <= walls
}

fn is_within(nest: Nest, a: Place, b: Place, walls: Int) -> Bool {
  claim result == is_close(nest, a, b, walls)

  around_a = nest.enclosing(a)
  around_b = nest.enclosing(b)
  only_a = around_a.count(wall => wall != b and not around_b.has(wall))
  only_b = around_b.count(wall => wall != a and not around_a.has(wall))
  is_under_one_roof = around_a.has(b) or around_b.has(a) or around_a.any(roof => around_b.has(roof))
  is_under_one_roof and only_a + only_b <= walls
}

pub spec fn is_met(plan: Plan, nest: Nest, need: Need) -> Bool {
  opaque

  match need.demand {
    :present(condition) => reaches(plan, nest.around(need.place), [], 0, condition)
    :absent(condition) => not reaches(plan, nest.around(need.place), [], 0, condition)
    :near(companion, walls) => is_close(nest, need.place, companion, walls)
  }
}

pub fn check(plan: Plan, nest: Nest, need: Need) -> Bool {
  claim result == is_met(plan, nest, need)

  match need.demand {
    :present(condition) => supplier(plan, nest, need.place, condition) == :provider
    :absent(condition) => supplier(plan, nest, need.place, condition) != :provider
    :near(companion, walls) => is_within(nest, need.place, companion, walls)
  }
}

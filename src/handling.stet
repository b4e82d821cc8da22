// Decides whether a handling condition is met, as things stand.
import ./nest { Nest, Place }
import ./plan { Demand, Need, Plan }

// A condition reaches a place if something around it provides it, and nothing in between blocks it.
pub spec fn reaches(plan: Plan, around: [Int], condition: Str) -> Bool {
  any source in 0..around.size {
    provides(plan, around[source], condition)
      and every between in 0..source { not blocks(plan, around[between], condition) }
  }
}

spec fn provides(plan: Plan, place: Int, condition: Str) -> Bool {
  plan.parties.get(place) is some(party) and party.provides.has(condition)
}

spec fn blocks(plan: Plan, place: Int, condition: Str) -> Bool {
  plan.parties.get(place) is some(party) and party.blocks.has(condition)
}

fn inherits(plan: Plan, nest: Nest, place: Place, condition: Str) -> Bool {
  claim result == reaches(plan, nest.around(place), condition)

  enclosing = nest.enclosing(place)
  for depth, outer in enclosing {
    invariant every inner in 0..depth {
      not provides(plan, enclosing[inner], condition)
        and not blocks(plan, enclosing[inner], condition)
    }

    party = plan.parties[outer]
    if party.provides.has(condition) { return true }
    if party.blocks.has(condition) { return false }
  }

  false
}

pub spec fn is_met(plan: Plan, nest: Nest, need: Need) -> Bool {
  opaque

  match need.demand {
    :present(condition) => reaches(plan, nest.around(need.place), condition)
    :absent(condition) => not reaches(plan, nest.around(need.place), condition)
  }
}

pub fn check(plan: Plan, nest: Nest, need: Need) -> Bool {
  claim result == is_met(plan, nest, need)

  match need.demand {
    :present(condition) => inherits(plan, nest, need.place, condition)
    :absent(condition) => not inherits(plan, nest, need.place, condition)
  }
}

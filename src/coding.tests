import random
import ./compact { Compact }
import ./model { random_book }
import ./position { unpacked }
import ./wide { Wide }

// Tries each move that suits the set, all along a walk that's no longer than a dance.
fn expect_widest_covers_each<C: Coding>(coding: C, plan: Plan, seed: Int) {
  var rng = random.new(seed), node = coding.opening()
  for _ in 1..plan.stops.size {
    var next = List<C.Node>()
    for group in plan.families.values().flat_map(family => family.groups) {
      for bit, move in group.moves {
        if (coding.suited(node, group) >> bit) & 1 == 0 { continue }
        (after, _) = coding.after(node, unpacked(node.lineup()), move)
        expect coding.covers(coding.widest_after(move), coding.goal_at(after))
        next.push(after)
      }
    }

    node = rng.choice(next) else return
  }
}

// A route is called sure on the strength of this. If it were wrong, positions that miss the finish
// would be counted as dances.
test "a move's widest goal has every facing and wait that it can leave" (seed: Int) {
  plan = Plan.of(random_book(seed)) catch _ { return }
  expect_widest_covers_each(Wide.of(plan), plan, seed)
  if Compact.of(plan) is some(compact) { expect_widest_covers_each(compact, plan, seed) }
}

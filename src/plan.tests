import ./plain_radio { transmit }
import ./plain_report { flip_withheld, plain_lost }
import ./samples { Recipe, log_of, pack, roomy, unpack }

test "a parity packet in the withheld stretch doesn't count for the choice" {
  // Only slots 3 and 4 could have parity for the loss in slot 2.
  plan = Plan.make(log_of("..x..."), roomy, 50)
  expect plan.ranking.recommended() is none
    and plan.learning.saved == 0
    and plan.withheld.saved == 0
}

test "turning the withheld stretch inside out changes nothing" (recipe: Recipe, withhold: Share) {
  slots = recipe.slots()
  expect Plan.make(pack(slots), roomy, withhold).ranking
    == Plan.make(pack(flip_withheld(slots, withhold)), roomy, withhold).ranking
}

test "both counts are what a real receiver rebuilds" (recipe: Recipe, withhold: Share) {
  slots = recipe.slots()
  plan = Plan.make(pack(slots), roomy, withhold)
  (learning, withheld) = (unpack(plan.learning.log), unpack(plan.withheld.log))
  expect learning + withheld == slots
  expect plan.learning.log.lost_count() + plan.withheld.log.lost_count() == plain_lost(slots)
  if plan.ranking.recommended() is some(best) {
    expect plan.learning.saved == best.saved
    expect best.saved == transmit(learning, best.layout.group, best.layout.spacing).saved
    expect plan.withheld.saved == transmit(withheld, best.layout.group, best.layout.spacing).saved
  }
}

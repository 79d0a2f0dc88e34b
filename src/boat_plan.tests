import ./plain_radio { transmit }
import ./plan { Plan }
import ./samples { Recipe, log_of, pack, roomy, unpack }

test "each log is cut, and advised on alone, as in a plan of its own" (
  recipes: [Recipe; 3],
  withhold: Share,
) {
  logs = recipes.map(recipe => pack(recipe.slots()))
  boat = BoatPlan.make(logs, roomy, withhold)
  for at, log in logs {
    own = Plan.make(log, roomy, withhold)
    expect boat.learning[at].log == own.learning.log and boat.withheld[at].log == own.withheld.log
    expect boat.comparison.alone[at] == own.ranking.recommended()
  }
}

test "each stretch's count is what its real receiver rebuilds with the boat's layout" (
  recipes: [Recipe; 3],
  withhold: Share,
) {
  boat = BoatPlan.make(recipes.map(recipe => pack(recipe.slots())), roomy, withhold)
  best = boat.comparison.together.recommended() else return
  expect best.saved == boat.learning.sum(stretch => stretch.saved)
  for stretch in boat.learning + boat.withheld {
    expect stretch.saved
      == transmit(unpack(stretch.log), best.layout.group, best.layout.spacing).saved
  }
}

test "nothing is saved without parity, even where a withheld stretch could have been mended" {
  boat = BoatPlan.make([log_of("..xx.."), log_of("....x...")], roomy, 50)
  expect boat.comparison.together.recommended() is none
  expect (boat.learning + boat.withheld).map(stretch => stretch.saved) == [0, 0, 0, 0]
}

import ./plain_radio { transmit }
import ./plan { Plan }
import ./samples { Recipe, named_log, pack, roomy, unpack }

fn seats_of(recipes: [Recipe]) -> List<NamedLog> {
  List.filled_by(recipes.size, at => NamedLog { name: "seat{at}", log: pack(recipes[at].slots()) })
}

test "each log is cut, and advised on alone, as in a plan of its own" (
  recipes: [Recipe; 3],
  withhold: Share,
) {
  logs = seats_of(recipes)
  boat = BoatPlan.make(logs, roomy, withhold)
  for at, seat in logs {
    own = Plan.make(seat.log, roomy, withhold)
    expect boat.learning[at].stretch.log == own.learning.log
    expect boat.withheld[at].stretch.log == own.withheld.log
    expect boat.comparison.alone[at] == own.ranking.recommended()
  }
}

test "each stretch's count is what its real receiver rebuilds with the boat's layout" (
  recipes: [Recipe; 3],
  withhold: Share,
) {
  boat = BoatPlan.make(seats_of(recipes), roomy, withhold)
  best = boat.comparison.together.recommended() else return
  expect best.saved == boat.learning.sum(named => named.stretch.saved)
  for named in boat.learning + boat.withheld {
    expect named.stretch.saved
      == transmit(unpack(named.stretch.log), best.layout.group, best.layout.spacing).saved
  }
}

test "nothing is saved without parity, even where a withheld stretch could have been mended" {
  boat = BoatPlan.make([named_log("a", "..xx.."), named_log("b", "....x...")], roomy, 50)
  expect boat.comparison.together.recommended() is none
  expect (boat.learning + boat.withheld).map(named => named.stretch.saved) == [0, 0, 0, 0]
}

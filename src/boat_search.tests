import ./plain_radio { transmit }
import ./samples { Recipe, log_of, pack }

const usual = Limits { interval: 20ms, max_delay: 120ms, max_airtime: 50 }

fn trial_of(group: Int, spacing: Int, saved: Int) -> Trial {
  Trial { layout: Layout { group, spacing }, saved }
}

test "the boat's best layout needn't be any paddle's" {
  compared = compare([log_of(".......x.....xx..."), log_of("x.x......x.x...")], usual)
  expect compared.alone == [trial_of(2, 2, saved: 3), trial_of(2, 3, saved: 4)]
  expect compared.together.recommended() == trial_of(2, 1, saved: 5)
}

test "the longest log settles which layouts are tried, wherever it comes" {
  (short, long) = (log_of("x.."), log_of(".x..."))
  logs = each([short, long], [long, short])
  expect compare(logs, usual).together.trials == [
    trial_of(2, 1, saved: 2),
    trial_of(4, 1, saved: 1),
    trial_of(3, 1, saved: 1),
    trial_of(2, 2, saved: 0),
  ]
}

test "no group reaches from one log into the next" {
  expect compare([log_of("...x"), log_of("....")], usual).together.recommended() is none
}

test "one log is ranked as it is alone" (recipe: Recipe) {
  log = pack(recipe.slots())
  expect compare([log], usual).together == search.rank(log, usual)
}

test "each total is what the real receivers rebuild between them" (recipes: [Recipe; 3]) {
  logs = recipes.map(recipe => recipe.slots())
  for trial in compare(logs.map(slots => pack(slots)), usual).together.trials {
    expect trial.saved
      == logs.sum(slots => transmit(slots, trial.layout.group, trial.layout.spacing).saved)
  }
}

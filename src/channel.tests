import random
import ./samples { Recipe, log_of, pack, strokes, unpack }

// The textbook forward-backward pass, a slot at a time.
fn plain_counts(slots: [Bool], chances: Events) -> (Events, F64) {
  var forward: List<Pair> = [[0.5, 0.5]], scales = List<F64>()
  for at, arrived in slots {
    var next = [0.0, 0.0]
    for a in 0..2 {
      for b in 0..2 {
        next[b] += forward[at][a] * chances.packets[a][Int(arrived)] * chances.moves[a][b]
      }
    }

    scales.push(next[0] + next[1])
    forward.push([next[0] / scales[at], next[1] / scales[at]])
  }

  var counts = Events { moves: matrix.zero, packets: matrix.zero }, backward = [1.0, 1.0]
  for at, arrived in reverse slots {
    var earlier = [0.0, 0.0]
    for a in 0..2 {
      for b in 0..2 {
        onward = chances.packets[a][Int(arrived)] * chances.moves[a][b] * backward[b] / scales[at]
        earlier[a] += onward
        counts.moves[a][b] += forward[at][a] * onward
        counts.packets[a][Int(arrived)] += forward[at][a] * onward
      }
    }

    backward = earlier
  }

  (counts, scales.sum(scale => scale.ln()))
}

fn simulate_link(model: Model, size: Size, seed: Int) -> PacketLog {
  var rng = random.new(seed), is_bad = false
  pack(List.filled_by(size, _ => {
    state = if is_bad { model.bad } else { model.good }
    if rng.chance(state.leave) { is_bad = not is_bad }
    not rng.chance(state.loss)
  }))
}

fn random_row(edit rng: random.Rng) -> Pair { shares([rng.float().powi(4), rng.float().powi(4)]) }

test "a byte at a time counts what a slot at a time does" (recipe: Recipe, seed: u32) {
  var rng = random.new(seed)
  chances = Events {
    moves: [random_row(edit rng), random_row(edit rng)],
    packets: [random_row(edit rng), random_row(edit rng)],
  }

  slots = recipe.slots()
  patterns = patterns_of(pack(slots))
  var forward = List.filled(patterns.size, even_odds)
  (counts, likelihood) = expected_counts(patterns, chances, edit forward)
  (expected, expected_likelihood) = plain_counts(slots, chances)
  expect (likelihood - expected_likelihood).abs() < 1e-8
  for a in 0..2 {
    for b in 0..2 {
      expect (counts.moves[a][b] - expected.moves[a][b]).abs() < 1e-8
      expect (counts.packets[a][b] - expected.packets[a][b]).abs() < 1e-8
    }
  }
}

test "the fit finds the model that made a log" {
  truth = each(
    Model { good: State { loss: 0.02, leave: 0.02 }, bad: State { loss: 0.9, leave: 0.05 } },
    Model { good: State { loss: 0.1, leave: 0.01 }, bad: State { loss: 0.5, leave: 0.01 } },
    Model { good: State { loss: 0.0, leave: 0.3 }, bad: State { loss: 1.0, leave: 0.1 } },
  )
  model = fit(simulate_link(truth, 100_000, seed: 1)) else panic("there are two states")
  for (found, real) in [(model.good, truth.good), (model.bad, truth.bad)] {
    expect (found.loss - real.loss).abs() < 0.02
    expect (found.leave / real.leave - 1.0).abs() < 0.15
  }
}

test "losses that are independent, absent or total get no model" {
  state = State { loss: each(0.0, 0.01, 0.3, 0.95, 1.0), leave: 0.5 }
  expect fit(simulate_link(Model { good: state, bad: state }, 5000, seed: each(0..3))) is none
}

test "one outage in a long and otherwise perfect log" {
  log = log_of(".".repeat(50_000) + "x".repeat(100) + ".".repeat(50_000))
  model = fit(log) else panic("there are two states")
  expect model.good.loss < 1e-6 and model.bad.loss > 0.999
  expect model.bad.mean_stay() is some(stay) and (stay - 100.0).abs() < 1.0
}

test "any model is made of real chances, with the bad state the worse" (recipe: Recipe) {
  if fit(pack(recipe.slots())) is some(model) {
    expect 0.0 < model.good.loss <= model.bad.loss <= 1.0
    expect 0.0 < model.good.leave <= 1.0 and 0.0 < model.bad.leave <= 1.0
  }
}

test "one outage on a lossy link is the bad state" {
  var rng = random.new(1)
  slots = List.filled_by(60_000, slot => not (30_000 <= slot < 30_100 or rng.chance(0.25)))
  expect fit(pack(slots)) is some(model)
    and (model.good.loss - 0.25).abs() < 0.01
    and model.bad.loss > 0.95
}

test "a link that's worse for a minute at a time has two states" {
  var rng = random.new(1)
  slots =
    List.filled_by(30_000, slot => not rng.chance(if slot / 3000 % 2 == 0 { 0.02 } else { 0.05 }))
  expect fit(pack(slots)) is some(model)
    and (model.good.loss - 0.02).abs() < 0.005
    and (model.bad.loss - 0.05).abs() < 0.005
}

test "a link whose dips last a single slot has two states" {
  expect fit(log_of(strokes(1, 4, 500))) is some(model)
    and model.good.loss < 0.01
    and model.bad.leave > 0.99
}

// How much better than independent losses a model explains a log, as a log-likelihood.
fn plain_gain(slots: [Bool], model: Model) -> F64 {
  (good, bad) = (model.good, model.bad)
  moves = [[1.0 - good.leave, good.leave], [bad.leave, 1.0 - bad.leave]]
  loss = F64(slots.count(arrived => not arrived)) / F64(slots.size)
  two = Events { moves, packets: [[good.loss, 1.0 - good.loss], [bad.loss, 1.0 - bad.loss]] }
  one = Events { moves, packets: [[loss, 1.0 - loss], [loss, 1.0 - loss]] }
  plain_counts(slots, two).1 - plain_counts(slots, one).1
}

// The fit may stop a little short of the top, and a gain under 14 is too small to report here.
test "the fit explains a log about as well as the link that made it, however long its stays" {
  (low, high) = each((0.002, 0.03), (0.05, 0.15), (0.02, 0.9), (0.3, 1.0), (0.0, 0.6), (0.6, 0.8))
  leaves = [0.9, 0.3, 0.02, 0.002, 0.0002]
  truth = Model {
    good: State { loss: low, leave: leaves[each(0..5)] },
    bad: State { loss: high, leave: leaves[each(0..5)] },
  }

  log = simulate_link(truth, 10_000, seed: 1)
  slots = unpack(log)
  reached = fit(log).map(model => plain_gain(slots, model)) else 0.0
  expect max(reached, 14.0) >= 0.95 * plain_gain(slots, truth)
}

// Fits a Gilbert-Elliott model. The link is in a good or a bad state, which the log doesn't show.
// Each state has its own chance of losing a packet, and of giving way to the other one.
//
// The fit is by Baum-Welch, a byte of the log at a time. Each pattern of eight slots has one
// matrix, and what happened inside the bytes is worked out once for each pattern.
import ./matrix { Matrix, Pair }
import ./packet_log { PacketLog, lowest_bits }

const max_rounds = 200

// This many rounds show which of several guesses is worth going on from.
const trial_rounds = 5

// Fits whose log-likelihoods are closer than this are equally good.
const least_lead = 1.0

// The fit stops when a round adds less than this to the log-likelihood, for each lost packet.
const least_gain = 1e-6

// Every event is taken to have happened this often, so that no chance is ever exactly 0.
const prior_count = 1e-6

// Once each state has been left this often, its share in the long run is within a percentage point
// of its share of the log.
const settled_exits = 30.0

// `loss` is the chance of losing a packet, and `leave` that of changing state after a slot.
// `slots` is how long the state was watched for, which is forever if its chances are known exactly.
pub data State { loss: F64, leave: F64, slots: F64 = F64.infinity() }

pub data Model { good: State, bad: State }

// Returns the share of the time that the link spends in the bad state. A few stays say too little
// about the long run, so it's then the log's own share.
pub fn Model.bad_share(self) -> F64 {
  if min(@good.exits(), @bad.exits()) < settled_exits {
    return @bad.slots / (@good.slots + @bad.slots)
  }

  @good.leave / (@good.leave + @bad.leave)
}

// Returns how many slots a stay in this state lasts on average, or none if no stay was seen to end.
pub fn State.mean_stay(self) -> F64? {
  if @exits() < 0.5 { none } else { 1.0 / @leave }
}

// The states are hidden, so this is an expected count, and needn't be whole.
fn State.exits(self) -> F64 { @slots * @leave }

// Returns none if independent losses explain the log about as well as two states do.
pub fn fit(log: PacketLog) -> Model? {
  lost = log.lost_count()
  if not 0 < lost < log.size { return none }

  loss = F64(lost) / F64(log.size)
  Fit { counts, likelihood } = best_fit(patterns_of(log), lost, loss)

  // The Bayesian information criterion charges for the three extra parameters.
  independent = F64(lost) * loss.ln() + F64(log.size - lost) * (1.0 - loss).ln()
  if likelihood - independent < 1.5 * F64(log.size).ln() { return none }

  (a, b) = (state_of(counts, 0), state_of(counts, 1))
  if a.loss <= b.loss { Model { good: a, bad: b } } else { Model { good: b, bad: a } }
}

fn state_of(counts: Events, state: Int) -> State {
  chances = chances_of(counts)
  State {
    loss: chances.packets[state][0],
    leave: chances.moves[state][1 - state],
    slots: counts.packets[state][0] + counts.packets[state][1],
  }
}

// A chance or a count for each event. `moves[a][b]` is for going from state a to state b.
// `packets[a][0]` is for a loss in state a, and `packets[a][1]` for an arrival.
data Events { moves: Matrix, packets: Matrix }

// `likelihood` is a logarithm.
data Fit { counts: Events, likelihood: F64 }

// Baum-Welch only climbs the hill that it starts on. So the fit that starts from a paddle's dips
// has to hold its own against the most promising of the other kinds of link.
fn best_fit(patterns: [Pattern], lost: Int, loss: F64) -> Fit {
  var forward = List.filled(patterns.size, even_odds)
  dips = guess([loss / 4.0, (1.0 + loss) / 2.0], [0.05, 0.1])
  usual = climb(patterns, lost, dips, max_rounds, edit forward)
  trials =
    other_guesses(loss).map(start => climb(patterns, lost, start, trial_rounds, edit forward))
  leader = trials.max_by(trial => trial.likelihood) else panic("there are other guesses")
  rival = climb(patterns, lost, leader.counts, max_rounds, edit forward)
  if rival.likelihood > usual.likelihood + least_lead { rival } else { usual }
}

// `loss` is the whole log's.
fn other_guesses(loss: F64) -> List<Events> {
  (few, most) = (loss / 10.0, (9.0 + loss) / 10.0)
  spread = loss * (1.0 - loss) / 2.0
  brief_dips = guess([few, most], [loss, 1.0 - loss])
  long_spells = guess([loss - spread, loss + spread], [1e-3, 1e-3])
  rare_outages = guess([loss, most], [1e-5, 0.02])
  rare_lulls = guess([few, loss], [0.01, 1e-5])
  [brief_dips, long_spells, rare_outages, rare_lulls]
}

// Each pair has the good state's chance, and then the bad one's.
fn guess(loss: Pair, leave: Pair) -> Events {
  Events {
    moves: [[1.0 - leave[0], leave[0]], [leave[1], 1.0 - leave[1]]],
    packets: [[loss[0], 1.0 - loss[0]], [loss[1], 1.0 - loss[1]]],
  }
}

// Improves on `start`, which may hold chances or counts, for at most `rounds` rounds.
fn climb(patterns: [Pattern], lost: Int, start: Events, rounds: Int, edit forward: [Pair]) -> Fit {
  var best = Fit { counts: start, likelihood: -F64.infinity() }
  for _ in 0..rounds {
    (counts, likelihood) = expected_counts(patterns, chances_of(best.counts), edit forward)
    gain = likelihood - best.likelihood
    best = Fit { counts, likelihood }
    if gain < least_gain * F64(lost) { break }
  }

  best
}

fn chances_of(counts: Events) -> Events {
  Events { moves: to_chances(counts.moves), packets: to_chances(counts.packets) }
}

fn to_chances(counts: Matrix) -> Matrix { [shares(counts[0]), shares(counts[1])] }

fn shares(counts: Pair) -> Pair {
  total = counts[0] + counts[1] + 2.0 * prior_count
  [(counts[0] + prior_count) / total, (counts[1] + prior_count) / total]
}

// Up to eight slots, with the first in the lowest bit, and then a set bit that marks their end.
const pattern_count = 512
type Pattern = u16 where 1 <= it < pattern_count

fn patterns_of(log: PacketLog) -> List<Pattern> {
  List.filled_by(log.size.ceil_div(8), byte => {
    slots = min(log.size - 8 * byte, 8)
    bits = log.words[byte / 8] >> (8 * (byte % 8))
    u16((bits & lowest_bits(slots)) | (u64(1) << slots))
  })
}

const even_odds: Pair = [0.5, 0.5]

// The running chances are scaled up when they fall below this, long before they could underflow.
const tiny = 1e-50

// Returns how often each event is expected to have happened, and the log-likelihood of the log.
// `forward` is scratch space, for the chance of each state at the start of each pattern.
fn expected_counts(patterns: [Pattern], chances: Events, edit forward: [Pair]) -> (Events, F64) {
  require forward.size == patterns.size

  // `spans[p][a][b]` is the chance, from state a, of seeing pattern p and ending in state b.
  steps = [step(chances, 0), step(chances, 1)]
  var spans = [matrix.identity; pattern_count]
  for pattern in 2..pattern_count {
    spans[pattern] = matrix.product(steps[pattern % 2], spans[pattern / 2])
  }

  var so_far = even_odds, log_likelihood = 0.0
  for at, pattern in patterns {
    forward[at] = so_far
    so_far = matrix.row_times(so_far, spans[pattern])
    while so_far[0] + so_far[1] < tiny {
      so_far = matrix.scaled(so_far, 1.0 / tiny)
      log_likelihood += tiny.ln()
    }
  }

  log_likelihood += (so_far[0] + so_far[1]).ln()

  // Multiplying `weights[p][a][b]` by `spans[p][a][b]` gives how often p led from a to b.
  var weights = [matrix.zero; pattern_count], rest = even_odds
  for at, pattern in reverse patterns {
    from_here = matrix.times_column(spans[pattern], rest)
    before = matrix.scaled(forward[at], 1.0 / matrix.dot(forward[at], from_here))
    weights[pattern] =
      matrix.sum(weights[pattern], [matrix.scaled(rest, before[0]), matrix.scaled(rest, before[1])])
    rest = from_here
    while rest[0] + rest[1] < tiny { rest = matrix.scaled(rest, 1.0 / tiny) }
  }

  // Count each pattern's first slot, and hand its weight on to the shorter pattern that follows it.
  var counts = Events { moves: matrix.zero, packets: matrix.zero }
  for pattern in reverse 2..pattern_count {
    (first, tail) = (pattern % 2, pattern / 2)
    for a in 0..2 {
      for b in 0..2 {
        count = steps[first][a][b] * matrix.dot(weights[pattern][a], spans[tail][b])
        counts.moves[a][b] += count
        counts.packets[a][first] += count
      }
    }

    weights[tail] =
      matrix.sum(weights[tail], matrix.product(matrix.transposed(steps[first]), weights[pattern]))
  }

  (counts, log_likelihood)
}

// Returns the span of a single slot, whose bit is 1 if its packet arrived.
fn step(chances: Events, bit: Int) -> Matrix {
  [
    matrix.scaled(chances.moves[0], chances.packets[0][bit]),
    matrix.scaled(chances.moves[1], chances.packets[1][bit]),
  ]
}

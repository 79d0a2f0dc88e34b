// Made-up practices for tests, which remember how long each rate was held.
import random

// Each stroke is long or short by up to `unevenness` of its length. The paddle is under for `dip`
// of it. The losses are each packet's chance of being lost.
pub data Style { unevenness: F64, dip: F64, loss_under: F64, loss_in_air: F64 }

pub const clean = Style { unevenness: 0.0, dip: 0.4, loss_under: 1.0, loss_in_air: 0.0 }
pub const uneven = Style { unevenness: 0.05, dip: 0.3, loss_under: 0.9, loss_in_air: 0.02 }

// Both are in slots.
pub data Held { period: F64, time: Int }

pub data Practice { rng: random.Rng, slots: List<Bool> = [], held: List<Held> = [] }

pub fn Practice.new(seed: Int) -> Practice { Practice { rng: random.new(seed) } }

// Adds whole strokes of `period` slots, until `time` slots have gone by.
pub fn Practice.paddle(edit self, period: F64, time: Int, style: Style) {
  first = @slots.size
  var start = F64(first)
  while @slots.size < first + time {
    length = period * (1.0 + style.unevenness * (2.0 * @rng.float() - 1.0))
    while F64(@slots.size) < start + length {
      is_under = F64(@slots.size) - start < style.dip * length
      @slots.push(not @rng.chance(if is_under { style.loss_under } else { style.loss_in_air }))
    }

    start += length
  }

  @held.push(Held { period, time: @slots.size - first })
}

pub fn Practice.rest(edit self, time: Int, loss: F64) {
  for _ in 0..time { @slots.push(not @rng.chance(loss)) }
}

// Adds a rest in which each `length` slots are lost together, or not, by their own throw of the
// dice. The style says how many packets get through a dropout, and how many others stray.
pub fn Practice.drop_out(edit self, time: Int, length: Int, chance: F64, style: Style = clean) {
  for _ in 0..time / length {
    @rest(length, if @rng.chance(chance) { style.loss_under } else { style.loss_in_air })
  }
}

// Adds two to seven pieces of 30 to 90 seconds, each at one of the periods. After some there's a
// rest, in or out of the water. `second` is in slots.
pub fn Practice.paddle_pieces(edit self, periods: [F64], second: Int, style: Style) {
  for _ in 0..2 + @rng.below(6) {
    @paddle(periods[@rng.below(periods.size)], (30 + @rng.below(61)) * second, style)
    if @rng.chance(0.4) {
      loss = if @rng.chance(0.7) { style.loss_in_air } else { style.loss_under }
      @rest(@rng.below(60 * second), loss)
    }
  }
}

// Returns the periods whose total time is within a fifth of the longest.
pub fn Practice.leading_periods(self) -> List<F64> {
  totals = @held.map(piece => Held {
    period: piece.period,
    time: @held.sum(other => if other.period == piece.period { other.time } else { 0 }),
  })

  most = totals.map(total => total.time).max() else return []
  totals.filter(total => 6 * total.time >= 5 * most).map(total => total.period)
}

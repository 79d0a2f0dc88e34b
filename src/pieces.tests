// Each period is one stroke, or a rest of that many slots if it's negative.
fn timings_of(periods: [Int], is_exact: Bool = true) -> List<Timing> {
  var timings = List<Timing>(), start = 0
  for period in periods {
    end = start + period.abs()
    if period > 0 {
      timings.push(Timing { start, end, period: F64(period), is_exact })
    }

    start = end
  }

  timings
}

fn outline(timings: [Timing]) -> List<(F64, F64)> {
  find(timings).map(piece => (piece.period, piece.time))
}

fn piece(period: F64, time: F64, is_exact: Bool = false) -> Piece {
  Piece { start: 0, end: 0, period, error: 0.2, time, is_exact, timings: 30, evidence: 50.0 }
}

test "a piece ends at a change of rate, however small" {
  expect outline(timings_of(List.filled(30, 50) + List.filled(20, 51)))
    == [(50.0, 1550.0), (51.0, 1071.0)]
}

test "a piece ends at a rest, but not at a missed stroke" {
  half = List.filled(20, 50)
  expect outline(timings_of(half + [-500] + half)) == [(50.0, 1050.0), (50.0, 1050.0)]
  expect outline(timings_of(half + [-100] + half)) == [(50.0, 2150.0)]
}

test "a short rest doesn't end a piece, but isn't counted in its time" {
  half = List.filled(20, 50)
  expect outline(timings_of(half + [-200] + half)) == [(50.0, 2100.0)]
}

test "an uneven piece has its mean period" {
  periods = List.filled_by(30, at => [48, 52, 53][at % 3])
  expect find(timings_of(periods, false)) is [only] and only.period == 51.0 and not only.is_exact
}

test "scattered timings, or a few, aren't clear pieces" {
  expect find(timings_of(List.filled_by(200, at => [40, 57, -50, 48, 61, -100][at % 6]))) == []
  expect not are_clear(find(timings_of(List.filled(each(0..6), 50))))
  expect are_clear(find(timings_of(List.filled(10, 50))))
}

test "uneven pieces at about the same rate add up, weighted by time" {
  expect held_longest([piece(50.0, 300.0), piece(40.0, 350.0), piece(51.0, 100.0)])
    == Held { period: 50.25, is_exact: false }
  expect held_longest([piece(50.0, 300.0), piece(40.0, 350.0), piece(52.5, 100.0)])
    == Held { period: 40.0, is_exact: false }
}

test "exact pieces add up only if they're equal" {
  (second, winner) = each((50.0, 50.0), (51.0, 40.0))
  pieces = [piece(50.0, 300.0, true), piece(40.0, 350.0, true), piece(second, 100.0, true)]
  expect held_longest(pieces) == Held { period: winner, is_exact: true }
}

test "no pieces have no rate" { expect held_longest([]) is none }

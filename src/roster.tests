import ./samples { named_log }

fn stays_in(learning: Str, max_loss: LossLimit) -> Bool {
  Roster.make([named_log("a", learning + learning)], max_loss, 50).left_out.is_empty()
}

test "a log right at the limit stays in" {
  expect stays_in("xx..", 50) and not stays_in("xx..", 49.99)

  // As floats, 7 / 100 * 100 is more than 7.
  seven = "xxxxxxx".pad_end(100, '.')
  expect stays_in(seven, 7) and not stays_in(seven, 6.99)
}

test "one packet in three is over 33.33" {
  expect stays_in("x..", 33.34) and not stays_in("x..", 33.33)
}

test "any loss is over 0, and none is over 100" {
  expect stays_in("....", 0) and not stays_in("x".pad_end(30_000, '.'), 0)
  expect stays_in("xxxx", 100) and not stays_in("xxxx", 99.99)
}

test "each log keeps its name and its place in the order" {
  logs = [
    named_log("d", "xxx."),
    named_log("c", "x..."),
    named_log("b", "xxxxxxxx"),
    named_log("a", "...."),
  ]
  expect Roster.make(logs, 50, 25) == Roster {
    counted: [logs[1], logs[3]],
    left_out: [
      LeftOut { name: "d", packets: 3, lost: 3 },
      LeftOut { name: "b", packets: 6, lost: 6 },
    ],
  }
}

test "a withheld stretch neither gets a log left out nor keeps it in" {
  roster = Roster.make([named_log("dies", "x...xxxx"), named_log("recovers", "xxx.....")], 50, 50)
  expect roster.counted.map(named => named.name) == ["dies"]
  expect roster.left_out == [LeftOut { name: "recovers", packets: 4, lost: 3 }]
}

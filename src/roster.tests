import ./samples { log_of }

fn stays_in(learning: Str, max_loss: LossLimit) -> Bool {
  Roster.make([log_of(learning + learning)], ["a"], max_loss, 50).left_out.is_empty()
}

test "a log right at the limit stays in" {
  expect stays_in("xx..", 50) and not stays_in("xx..", 49.99)

  // As floats, 7 / 100 * 100 is more than 7.
  seven = "xxxxxxx".pad_end(100, '.')
  expect stays_in(seven, 7) and not stays_in(seven, 6.99)
}

test "one packet in three is over 33.33" {
  expect stays_in("x..", 33.34) and not stays_in("x..", 33.33)
}

test "any loss is over 0, and none is over 100" {
  expect stays_in("....", 0) and not stays_in("x".pad_end(30_000, '.'), 0)
  expect stays_in("xxxx", 100) and not stays_in("xxxx", 99.99)
}

test "each log keeps its name and its place in the order" {
  logs = ["xxx.", "x...", "xxxxxxxx", "...."].map(text => log_of(text))
  expect Roster.make(logs, ["d", "c", "b", "a"], 50, 25) == Roster {
    logs: [logs[1], logs[3]],
    names: ["c", "a"],
    left_out: [
      LeftOut { name: "d", packets: 3, lost: 3 },
      LeftOut { name: "b", packets: 6, lost: 6 },
    ],
  }
}

test "a withheld stretch neither gets a log left out nor keeps it in" {
  roster = Roster.make([log_of("x...xxxx"), log_of("xxx.....")], ["dies", "recovers"], 50, 50)
  expect roster.names == ["dies"]
  expect roster.left_out == [LeftOut { name: "recovers", packets: 4, lost: 3 }]
}

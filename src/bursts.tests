import ./samples { Recipe, log_of, pack, text_of }

fn lengths(log: PacketLog) -> List<Int> {
  Bursts.measure(log).tallies.flat_map(tally => List.filled(tally.count, tally.length))
}

test "bursts at the ends count, and so do those that cross words" {
  expect lengths(log_of("xx..x.xxx")) == [1, 2, 3]
  expect lengths(log_of("." + "x".repeat(200) + ".")) == [200]
}

test "a log with one kind of packet, ending at or near a word's edge" {
  size = each(1, 63, 64, 65, 128)
  expect lengths(log_of("x".repeat(size))) == [size]
  expect lengths(log_of(".".repeat(size))).is_empty()
}

test "the lengths are those of the runs in the text" (recipe: Recipe) {
  slots = recipe.slots()
  runs = text_of(slots).split('.').map(run => run.size).filter(size => size > 0)
  expect lengths(pack(slots)) == runs.sorted()
}

test "the figures for a few bursts" {
  bursts = Bursts.measure(log_of("x.x.xx.xxxxx"))
  expect bursts.count() == 4 and bursts.lost_packets() == 9 and bursts.count_between(2, 5) == 2
  expect [50, 51, 75, 76, 100].map(percent => bursts.percentile(percent)) == [1, 2, 2, 5, 5]
}

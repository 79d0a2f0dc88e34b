import ./samples { Recipe, pack }

test "the masks find the same loss as a loop" (recipe: Recipe, cut: (u16, u16)) {
  slots = recipe.slots() + [false]
  start = Int(cut.0) % slots.size
  size = 1 + Int(cut.1) % (slots.size - start)
  lost = slots[start..start + size].count(arrived => not arrived)
  expect pack(slots).loss_in(start, size) == F64(lost) / F64(size)
}

import ./plain_radio { transmit }
import ./samples { Recipe, log_of, pack, strokes }

fn saved_in(text: Str, group: Positive, spacing: Positive) -> Int {
  saved(log_of(text), Layout { group, spacing })
}

test "one loss in a group is mended, and two aren't" {
  expect saved_in(".x..", 3, 1) == 1
  expect saved_in("xx..", 3, 1) == 0
  expect saved_in("xxx.", 3, 1) == 0
  expect saved_in("....", 3, 1) == 0
}

test "a parity packet that was lost, or due after the end, saves nothing" {
  expect saved_in(".x.x", 3, 1) == 0
  expect saved_in(".x.", 3, 1) == 0
}

test "spacing spreads a burst over several groups" {
  expect saved_in("..xx....", 3, 2) == 2
  expect saved_in("..xx..x.", 3, 2) == 1
}

test "a spacing equal to the stroke loses the parity with the reading" {
  text = strokes(2, 6, 10)
  expect saved_in(text, 1, 8) == 0
  expect saved_in(text, 1, 4) == 20
}

test "every log of ten slots, with every layout that fits" {
  for bits in 0..1 << 10 {
    slots = List.filled_by(10, slot => (bits >> slot) & 1 == 1)
    log = pack(slots)
    for spacing in 1..=10 {
      for at, count in saved_by_group(log, spacing, 1, 10 / spacing) {
        expect count == transmit(slots, at + 1, spacing).saved
      }
    }
  }
}

type Small = Int where 1 <= it <= 12
type Spacing = Int where 1 <= it <= 200
type TileWords = Int where 1 <= it <= 4

test "the counts are what a real receiver rebuilds" (
  recipe: Recipe,
  spacing: Spacing,
  smallest: Small,
  sizes: Small,
  tile_words: TileWords,
) {
  slots = recipe.slots()
  expect saved_by_group(pack(slots), spacing, smallest, smallest + sizes - 1, tile_words)
    == List.filled_by(sizes, at => transmit(slots, smallest + at, spacing).saved)
}

test "blocks that end at or near a word's edge" {
  slots = List.filled_by(each(639, 640, 641), slot => slot * slot % 97 > 5)
  log = pack(slots)
  for (group, spacing) in [
    (63, 1),
    (64, 1),
    (65, 1),
    (1, 63),
    (1, 64),
    (2, 32),
    (2, 65),
    (2, 128),
  ] {
    expected = transmit(slots, group, spacing).saved
    for tile_words in [1, 3, default_tile_words] {
      expect saved_by_group(log, spacing, group, group, tile_words) == [expected]
    }
  }
}

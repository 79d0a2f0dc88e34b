// The lemmas behind recovery.stet's claims.
part of recovery

// The first slot of the group that this slot's reading is in.
spec fn first_of(layout: Layout, slot: Int) -> Int {
  layout.parity_slot(slot) - layout.group * layout.spacing
}

// Which of its group's readings this is.
spec fn place_of(layout: Layout, slot: Int) -> Int {
  slot % (layout.group * layout.spacing) / layout.spacing
}

proof fn slot_is_in_its_group(layout: Layout, slot: Int) {
  require slot >= 0
  claim first_of(layout, slot) >= 0 and layout.starts_group(first_of(layout, slot))
  claim 0 <= place_of(layout, slot) < layout.group
  claim slot == first_of(layout, slot) + place_of(layout, slot) * layout.spacing

  (spacing, block) = (layout.spacing, layout.group * layout.spacing)
  lane = slot % block % spacing
  division_is_unique(slot, spacing, slot / block * layout.group + place_of(layout, slot), lane)
}

proof fn group_has_its_slots(layout: Layout, first: Int, place: Int) {
  require first >= 0, layout.starts_group(first), 0 <= place < layout.group

  spec slot = first + place * layout.spacing
  claim first <= slot < first + layout.group * layout.spacing
  claim first_of(layout, slot) == first and place_of(layout, slot) == place
}

proof fn count_is_one(size: Int, at: Int, passes: fn(Int) -> Bool) {
  require 0 <= at < size, passes(at)
  claim (range_list(0, size).count(passes) == 1) == every i in 0..size { i == at or not passes(i) }

  count_is_zero(0, at, passes)
  count_is_zero(at + 1, size, passes)
}

proof fn only_one_passes(size: Int, a: Int, b: Int, passes: fn(Int) -> Bool) {
  require 0 <= a < size, 0 <= b < size, passes(a), passes(b), range_list(0, size).count(passes) == 1
  claim a == b

  count_is_one(size, a, passes)
}

proof fn count_is_zero(from: Int, to: Int, passes: fn(Int) -> Bool) {
  decreases to - from
  claim (range_list(from, to).count(passes) == 0) == every i in from..to { not passes(i) }

  if from < to { count_is_zero(from, to - 1, passes) }
}

proof fn lost_reading_is_rebuilt_if_mended(log: PacketLog, layout: Layout, slot: Int) {
  require slot >= 0, not log.has_packet(slot)
  claim is_rebuilt(log, layout, slot) == is_mended(log, layout, first_of(layout, slot))

  (first, place) = (first_of(layout, slot), place_of(layout, slot))
  slot_is_in_its_group(layout, slot)
  count_is_one(layout.group, place, i => not log.has_packet(first + i * layout.spacing))
  if is_rebuilt(log, layout, slot) {
    prove every i in 0..layout.group {
      i == place or log.has_packet(first + i * layout.spacing)
    } by {
      group_has_its_slots(layout, first, i)
    }
  }

  if is_mended(log, layout, first) {
    prove every other in 0..log.size {
      if other != slot and layout.parity_slot(other) == layout.parity_slot(slot) {
        log.has_packet(other)
      }
    } by {
      slot_is_in_its_group(layout, other)
      if first_of(layout, other) == first and not log.has_packet(other) {
        only_one_passes(
          layout.group,
          place,
          place_of(layout, other),
          i => not log.has_packet(first + i * layout.spacing),
        )
      }
    }
  }
}

// The reading is rebuilt, and its group starts before slot `end`.
spec fn is_rebuilt_before(log: PacketLog, layout: Layout, slot: Int, end: Int) -> Bool {
  is_rebuilt(log, layout, slot) and first_of(layout, slot) < end
}

spec fn rebuilt_before(log: PacketLog, layout: Layout, end: Int) -> Int {
  range_list(0, log.size).count(slot => is_rebuilt_before(log, layout, slot, end))
}

proof fn mended_group_adds_one(log: PacketLog, layout: Layout, first: Int) {
  require first >= 0, is_mended(log, layout, first)
  claim rebuilt_before(log, layout, first + 1) == rebuilt_before(log, layout, first) + 1

  if range_list(0, layout.group).find_where(i => not log.has_packet(first + i * layout.spacing))
      is some(place) {
    lost = first + place * layout.spacing
    group_has_its_slots(layout, first, place)
    lost_reading_is_rebuilt_if_mended(log, layout, lost)
    count_differs_at(
      range_list(0, log.size),
      lost,
      slot => is_rebuilt_before(log, layout, slot, first + 1),
      slot => is_rebuilt_before(log, layout, slot, first),
    )
  }
}

proof fn other_group_adds_none(log: PacketLog, layout: Layout, first: Int) {
  require not is_mended(log, layout, first)
  claim rebuilt_before(log, layout, first + 1) == rebuilt_before(log, layout, first)

  prove every slot in 0..log.size {
    if is_rebuilt(log, layout, slot) { first_of(layout, slot) != first }
  } by {
    lost_reading_is_rebuilt_if_mended(log, layout, slot)
  }
}

proof fn groups_match_readings(log: PacketLog, layout: Layout, end: Int) {
  require end >= 0
  claim range_list(0, end).count(first => is_mended(log, layout, first))
    == rebuilt_before(log, layout, end)

  if end == 0 {
    prove every slot in 0..log.size { first_of(layout, slot) >= 0 }
  } else {
    groups_match_readings(log, layout, end - 1)
    if is_mended(log, layout, end - 1) {
      mended_group_adds_one(log, layout, end - 1)
    } else {
      other_group_adds_none(log, layout, end - 1)
    }
  }
}

proof fn parity_follows_group_starts(layout: Layout, slots: Int) {
  require slots >= 0

  spec block = layout.group * layout.spacing
  claim range_list(0, slots).count(slot => carries_parity(layout, slot))
    == range_list(0, max(slots - block, 0)).count(first => layout.starts_group(first))

  if slots > 0 {
    parity_follows_group_starts(layout, slots - 1)
    first = slots - 1 - block
    if first >= 0 and layout.starts_group(first) {
      group_has_its_slots(layout, first, 0)
    } else {
      prove not carries_parity(layout, slots - 1)
    }
  }
}

proof fn group_starts_are_counted(layout: Layout, slots: Int) {
  require slots >= 0

  spec block = layout.group * layout.spacing
  claim range_list(0, slots).count(first => layout.starts_group(first))
    == slots / block * layout.spacing + min(slots % block, layout.spacing)

  if slots > 0 {
    last = slots - 1
    group_starts_are_counted(layout, last)
    if last % block + 1 == block { division_is_unique(slots, block, last / block + 1, 0) }
  }
}

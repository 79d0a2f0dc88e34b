// A parity layout, which says which readings share a parity packet, and when that is sent.
//
// One reading is sent in every slot. The slots are divided into blocks of `group * spacing`, and
// each of a block's first `spacing` slots starts a group, whose readings are `spacing` slots apart.
// The group's parity packet is their XOR. It goes out as an extra packet, `spacing` slots after the
// last of them. With groups of 3, spaced 2 apart:
//
//   slot      0  1  2  3  4  5  6  7  8  9  10  11  12  13
//   reading   a  b  a  b  a  b  c  d  c  d  c   d   e   f
//   parity                      A  B                C   D
//
// A reading is saved if it's the only one that its group lost, and the parity packet arrived.

pub type Positive = Int where it >= 1

pub data Layout { group: Positive, spacing: Positive }

// How many slots the first reading of a group has to wait for its parity packet.
pub fn Layout.delay_slots(self) -> Positive { @group * @spacing }

// Whether this slot's reading is the first of its group.
pub spec fn Layout.starts_group(self, slot: Int) -> Bool { slot % (@group * @spacing) < @spacing }

// The slot that carries the parity packet for this slot's reading, which is in the next block.
pub spec fn Layout.parity_slot(self, slot: Int) -> Int {
  block = @group * @spacing
  slot - slot % block + block + slot % @spacing
}

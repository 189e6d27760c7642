// The order in which a tree keeps its entries. It interleaves the bits of position and clearance,
// so entries that are near each other in the order tend to be alike in both. In order of position
// alone, wide and narrow entries would share each node, and its bounds would rule nothing out.

import ./entry { Entry }

pub fn precedes<K: Key + Ordered + Copy + Owned>(a: Entry<K>, b: Entry<K>) -> Bool {
  (first, second) = (z_value(a.position, a.clearance), z_value(b.position, b.clearance))
  first < second or (first == second and a < b)
}

// Whether the entries are in that order, with none of them twice.
pub spec fn is_z_ordered<K: Key + Ordered + Copy + Owned>(entries: [Entry<K>]) -> Bool {
  every j in 0..entries.size {
    every i in 0..j { precedes(entries[i], entries[j]) }
  }
}

// Only the speed depends on this, since any values would give an order.
fn z_value(position: Int, clearance: Int) -> (u64, u64) {
  // Flipping the sign bit puts the negative positions first.
  (x, y) = (u64.wrap(position) ^ (1 << 63), u64.wrap(clearance))
  (interleave(u32.wrap(x >> 32), u32.wrap(y >> 32)), interleave(u32.wrap(x), u32.wrap(y)))
}

fn interleave(odd_bits: u32, even_bits: u32) -> u64 { (spread(odd_bits) <<% 1) | spread(even_bits) }

// Moves bit n to bit 2n.
fn spread(number: u32) -> u64 {
  var bits = u64(number)
  bits = (bits | (bits <<% 16)) & 0x0000_ffff_0000_ffff
  bits = (bits | (bits <<% 8)) & 0x00ff_00ff_00ff_00ff
  bits = (bits | (bits <<% 4)) & 0x0f0f_0f0f_0f0f_0f0f
  bits = (bits | (bits <<% 2)) & 0x3333_3333_3333_3333
  (bits | (bits <<% 1)) & 0x5555_5555_5555_5555
}

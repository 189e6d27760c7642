// The order in which a tree keeps its entries. It interleaves the bits of position and clearance,
// so entries that are near each other in the order tend to be alike in both. In order of position
// alone, wide and narrow entries would share each node, and its bounds would rule nothing out.

import ./order { is_less }
import ./pinnable { Pinnable }
import ./zoom { Zoom }

pub fn precedes<K: Key + Ordered + Copy + Owned>(
  a: Pinnable<K>,
  b: Pinnable<K>,
  zoom: Zoom,
) -> Bool {
  spec first = z_value(a.without_pin.position, a.without_pin.clearance, zoom)
  spec second = z_value(b.without_pin.position, b.without_pin.clearance, zoom)

  claim result == (first < second or (first == second and is_less(a, b)))

  (here, there) = (
    Cell.of(a.without_pin.position, a.without_pin.clearance, zoom),
    Cell.of(b.without_pin.position, b.without_pin.clearance, zoom),
  )
  proof cells_are_in_order(here, there)
  if here != there { return here.precedes(there) }

  // Rounding can put wide and narrow entries in one cell, and they still mustn't be mixed.
  if a.without_pin.clearance != b.without_pin.clearance {
    a.without_pin.clearance < b.without_pin.clearance
  } else {
    a < b
  }
}

// Whether the entries are in that order, with none of them twice.
pub spec fn is_z_ordered<K: Key + Ordered + Copy + Owned>(
  entries: [Pinnable<K>],
  zoom: Zoom,
) -> Bool {
  every j in 0..entries.size {
    every i in 0..j { precedes(entries[i], entries[j], zoom) }
  }
}

pub proof fn precedes_is_transitive<K: Key + Ordered + Copy + Owned>(
  a: Pinnable<K>,
  b: Pinnable<K>,
  zoom: Zoom,
) {
  require precedes(a, b, zoom)
  claim every entry: Pinnable<K> {
    if precedes(entry, a, zoom) { precedes(entry, b, zoom) }
  }
}

pub proof fn precedes_across<K: Key + Ordered + Copy + Owned>(
  a: Pinnable<K>,
  middle: Pinnable<K>,
  b: Pinnable<K>,
  zoom: Zoom,
) {
  require not precedes(middle, a, zoom), precedes(middle, b, zoom)
  claim precedes(a, b, zoom)
}

// The entries that precede this one all come before those that don't.
pub proof fn any_entry_partitions<K: Key + Ordered + Copy + Owned>(
  entries: [Pinnable<K>],
  entry: Pinnable<K>,
  zoom: Zoom,
) {
  require is_z_ordered(entries, zoom)
  claim entries.is_partitioned(other => precedes(other, entry, zoom))
}

pub proof fn first_is_least<K: Key + Ordered + Copy + Owned>(entries: [Pinnable<K>], zoom: Zoom) {
  require entries.size > 0, is_z_ordered(entries, zoom)
  claim every entry: Pinnable<K> {
    if entries.has(entry) { not precedes(entry, entries[0], zoom) }
  }
}

pub proof fn entries_can_be_z_ordered<K: Key + Ordered + Copy + Owned>(
  entries: [Pinnable<K>],
  zoom: Zoom,
) {
  claim is_strict_weak_order(entries, (a, b) => precedes(a, b, zoom))
}

// Only the speed depends on this, since any values would give an order.
spec fn z_value(position: Int, clearance: Int, zoom: Zoom) -> ((u64, u64), Int) {
  opaque
  (Cell.of(position, clearance, zoom).interleaved(), clearance)
}

// A position and a clearance, in the same unit.
type Cell { x: u64, y: u64 }

fn Cell.of(position: Int, clearance: Int, zoom: Zoom) -> Cell {
  // This is the clearance in positions, to within a factor of two. Dividing would be slower.
  reach = (i128(clearance) * zoom.span) >> (zoom.width - 1).bit_width()

  // Flipping the sign bit puts the negative positions first. No distance is more than a u64 holds.
  Cell { x: u64.wrap(position) ^ (1 << 63), y: u64.wrap(min(reach, u64.max_value())) }
}

// The highest bit that differs decides, so there's no need to interleave them.
fn Cell.precedes(self, other: Cell) -> Bool {
  (x_bits, y_bits) = (@x ^ other.x, @y ^ other.y)
  if x_bits < (y_bits & ~x_bits) { @y < other.y } else { @x < other.x }
}

proof fn cells_are_in_order(a: Cell, b: Cell) {
  claim a.precedes(b) == (a.interleaved() < b.interleaved()) by bits
  claim (a == b) == (a.interleaved() == b.interleaved()) by bits
}

fn Cell.interleaved(self) -> (u64, u64) {
  (interleave(u32.wrap(@x >> 32), u32.wrap(@y >> 32)), interleave(u32.wrap(@x), u32.wrap(@y)))
}

fn interleave(odd_bits: u32, even_bits: u32) -> u64 { (spread(odd_bits) <<% 1) | spread(even_bits) }

// Moves bit n to bit 2n.
fn spread(number: u32) -> u64 {
  var bits = u64(number)
  bits = (bits | (bits <<% 16)) & 0x0000_ffff_0000_ffff
  bits = (bits | (bits <<% 8)) & 0x00ff_00ff_00ff_00ff
  bits = (bits | (bits <<% 4)) & 0x0f0f_0f0f_0f0f_0f0f
  bits = (bits | (bits <<% 2)) & 0x3333_3333_3333_3333
  (bits | (bits <<% 1)) & 0x5555_5555_5555_5555
}

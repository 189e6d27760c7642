// Where a group of entries stand. Unlike their Bounds, it's the same at every zoom.

import ./entry { Entry }

pub data Footprint { first: Int, last: Int }

pub fn Footprint.of<K: Key + Ordered + Copy + Owned>(entry: Entry<K>) -> Footprint {
  Footprint { first: entry.position, last: entry.position }
}

pub spec fn Footprint.has<K: Key + Ordered + Copy + Owned>(self, entry: Entry<K>) -> Bool {
  @first <= entry.position <= @last
}

// The smallest footprint that has all the entries of both.
pub fn Footprint.hull(self, other: Footprint) -> Footprint {
  Footprint { first: min(@first, other.first), last: max(@last, other.last) }
}

// None of the entries stands nearer to the position than this.
pub fn Footprint.distance_to(self, position: Int) -> i128 {
  max(0, max(i128(@first) - position, i128(position) - @last))
}

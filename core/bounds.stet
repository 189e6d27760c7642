// Limits on where a group of entries stand, and on how far their clearances reach.

import ./entry { Entry }

// A clearance can reach past the ends of Int's range, but only by one more bit.
const first_point: i128 = -(1 << 64)
const last_point: i128 = (1 << 64) - 1

pub type Point = i128 where first_point <= it <= last_point

// The points from `low` to `high`, inclusive.
pub data Interval { low: Point, high: Point }

fn Interval.of(point: Point) -> Interval { Interval { low: point, high: point } }

fn Interval.is_empty(self) -> Bool { @high < @low }

fn Interval.has(self, point: i128) -> Bool { @low <= point <= @high }

fn Interval.hull(self, other: Interval) -> Interval {
  Interval { low: min(@low, other.low), high: max(@high, other.high) }
}

fn Interval.overlap(self, other: Interval) -> Interval {
  Interval { low: max(@low, other.low), high: min(@high, other.high) }
}

pub data Bounds { positions: Interval, starts: Interval, ends: Interval }

// The bounds that have every entry.
pub fn Bounds.widest() -> Bounds {
  anywhere = Interval { low: first_point, high: last_point }
  positions = Interval { low: Int.min_value(), high: Int.max_value() }
  Bounds { positions, starts: anywhere, ends: anywhere }
}

// The tightest bounds that have this entry.
pub fn Bounds.of<K: Key + Ordered + Copy + Owned>(entry: Entry<K>) -> Bounds {
  Bounds {
    positions: Interval.of(entry.position),
    starts: Interval.of(entry.start()),
    ends: Interval.of(entry.end()),
  }
}

pub fn Bounds.is_empty(self) -> Bool {
  @positions.is_empty() or @starts.is_empty() or @ends.is_empty()
}

pub fn Bounds.has<K: Key + Ordered + Copy + Owned>(self, entry: Entry<K>) -> Bool {
  @positions.has(entry.position) and @starts.has(entry.start()) and @ends.has(entry.end())
}

// If this is false, none of the entries is too close to this one.
pub fn Bounds.may_be_too_close_to<K: Key + Ordered + Copy + Owned>(self, entry: Entry<K>) -> Bool {
  it_reaches_them = @positions.low < entry.end() and entry.start() < @positions.high
  they_reach_it = @starts.low < entry.position < @ends.high
  it_reaches_them or they_reach_it
}

// None of the entries stands nearer to the position than this.
pub fn Bounds.distance_to(self, position: Int) -> i128 {
  max(0, max(@positions.low - position, i128(position) - @positions.high))
}

// The tightest bounds that have all the entries of both.
pub fn Bounds.hull(self, other: Bounds) -> Bounds {
  Bounds {
    positions: @positions.hull(other.positions),
    starts: @starts.hull(other.starts),
    ends: @ends.hull(other.ends),
  }
}

// The bounds that have just the entries that are in both.
pub fn Bounds.overlap(self, other: Bounds) -> Bounds {
  Bounds {
    positions: @positions.overlap(other.positions),
    starts: @starts.overlap(other.starts),
    ends: @ends.overlap(other.ends),
  }
}

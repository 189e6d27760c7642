// Limits on where a group of entries stand, and on how far their clearances reach.

import ./entry { Entry }

// The numbers from `low` to `high`, inclusive. A clearance can reach past the ends of Int's range.
pub data Span { low: i128, high: i128 }

fn Span.of(point: i128) -> Span { Span { low: point, high: point } }

fn Span.is_empty(self) -> Bool { @high < @low }

fn Span.has(self, point: i128) -> Bool { @low <= point <= @high }

fn Span.hull(self, other: Span) -> Span {
  Span { low: min(@low, other.low), high: max(@high, other.high) }
}

fn Span.overlap(self, other: Span) -> Span {
  Span { low: max(@low, other.low), high: min(@high, other.high) }
}

pub data Bounds { positions: Span, starts: Span, ends: Span }

// The bounds that have every entry.
pub fn Bounds.widest() -> Bounds {
  anywhere = Span { low: i128.min_value(), high: i128.max_value() }
  positions = Span { low: Int.min_value(), high: Int.max_value() }
  Bounds { positions, starts: anywhere, ends: anywhere }
}

// The tightest bounds that have this entry.
pub fn Bounds.of<K: Key + Ordered + Copy + Owned>(entry: Entry<K>) -> Bounds {
  Bounds {
    positions: Span.of(entry.position),
    starts: Span.of(entry.start()),
    ends: Span.of(entry.end()),
  }
}

pub fn Bounds.is_empty(self) -> Bool {
  @positions.is_empty() or @starts.is_empty() or @ends.is_empty()
}

pub fn Bounds.has<K: Key + Ordered + Copy + Owned>(self, entry: Entry<K>) -> Bool {
  @positions.has(entry.position) and @starts.has(entry.start()) and @ends.has(entry.end())
}

// The tightest bounds that have all the entries of both.
pub fn Bounds.hull(self, other: Bounds) -> Bounds {
  Bounds {
    positions: @positions.hull(other.positions),
    starts: @starts.hull(other.starts),
    ends: @ends.hull(other.ends),
  }
}

// The bounds that have just the entries that are in both.
pub fn Bounds.overlap(self, other: Bounds) -> Bounds {
  Bounds {
    positions: @positions.overlap(other.positions),
    starts: @starts.overlap(other.starts),
    ends: @ends.overlap(other.ends),
  }
}

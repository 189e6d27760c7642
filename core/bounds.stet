// Limits on where a group of entries stand, and on how far their clearances reach at some zoom.

import ./entry { Entry }
import ./zoom { Zoom }

// The points from `low` to `high`, inclusive.
pub data Interval { low: i128, high: i128 }

fn Interval.of(point: i128) -> Interval { Interval { low: point, high: point } }

fn Interval.is_empty(self) -> Bool { @high < @low }

fn Interval.has(self, point: i128) -> Bool { @low <= point <= @high }

fn Interval.hull(self, other: Interval) -> Interval {
  Interval { low: min(@low, other.low), high: max(@high, other.high) }
}

fn Interval.overlap(self, other: Interval) -> Interval {
  Interval { low: max(@low, other.low), high: min(@high, other.high) }
}

// These are all in the scaled unit of `Entry.point`, and so aren't positions.
pub data Bounds { points: Interval, starts: Interval, ends: Interval }

// The bounds that have every entry.
pub fn Bounds.widest() -> Bounds {
  anywhere = Interval { low: i128.min_value(), high: i128.max_value() }
  Bounds { points: anywhere, starts: anywhere, ends: anywhere }
}

// The tightest bounds that have this entry.
pub fn Bounds.of<K: Key + Ordered + Copy + Owned>(entry: Entry<K>, zoom: Zoom) -> Bounds {
  Bounds {
    points: Interval.of(entry.point(zoom)),
    starts: Interval.of(entry.start(zoom)),
    ends: Interval.of(entry.end(zoom)),
  }
}

pub fn Bounds.is_empty(self) -> Bool {
  @points.is_empty() or @starts.is_empty() or @ends.is_empty()
}

pub fn Bounds.has<K: Key + Ordered + Copy + Owned>(self, entry: Entry<K>, zoom: Zoom) -> Bool {
  @points.has(entry.point(zoom)) and @starts.has(entry.start(zoom)) and @ends.has(entry.end(zoom))
}

// If this is false, none of the entries is too close to this one.
pub fn Bounds.may_be_too_close_to<K: Key + Ordered + Copy + Owned>(
  self,
  entry: Entry<K>,
  zoom: Zoom,
) -> Bool {
  it_reaches_them = @points.low < entry.end(zoom) and entry.start(zoom) < @points.high
  they_reach_it = @starts.low < entry.point(zoom) < @ends.high
  it_reaches_them or they_reach_it
}

// The tightest bounds that have all the entries of both.
pub fn Bounds.hull(self, other: Bounds) -> Bounds {
  Bounds {
    points: @points.hull(other.points),
    starts: @starts.hull(other.starts),
    ends: @ends.hull(other.ends),
  }
}

// The bounds that have just the entries that are in both.
pub fn Bounds.overlap(self, other: Bounds) -> Bounds {
  Bounds {
    points: @points.overlap(other.points),
    starts: @starts.overlap(other.starts),
    ends: @ends.overlap(other.ends),
  }
}

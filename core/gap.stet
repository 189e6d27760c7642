// The room that an entry leaves when it disappears, and what remains of it as others move in. A
// plain range of positions is a gap with no center.

import ./bounds { Bounds, Interval }
import ./entry { Entry }
import ./zoom { Zoom }

// A gap has the entries that are within `bounds`, and are too close to `center` if it has one.
pub data Gap<K: Key + Ordered + Copy + Owned> { center: Entry<K>?, bounds: Bounds }

// The gap that has every entry that's too close to this one.
pub fn Gap.around(center: Entry<K>) -> Gap<K> { Gap { center, bounds: Bounds.widest() } }

// The gap that has every entry whose position is from `low` to `high` inclusive.
pub fn Gap.between(low: Int, high: Int, zoom: Zoom) -> Gap<K> {
  claim every entry: Entry<K> { result.has(entry, zoom) == (low <= entry.position <= high) }

  points = Interval { low: i128(low) * zoom.width, high: i128(high) * zoom.width }
  Gap { center: none, bounds: Bounds { ..Bounds.widest(), points } }
}

pub fn Gap.has(self, entry: Entry<K>, zoom: Zoom) -> Bool {
  @bounds.has(entry, zoom) and (@center?.is_too_close_to(entry, zoom) else true)
}

// If this is false, the gap has none of the group's entries, so a search can skip them all.
pub fn Gap.may_have_any(self, group: Bounds, zoom: Zoom) -> Bool {
  both = @bounds.overlap(group)
  if @center is some(center) and not both.may_be_too_close_to(center, zoom) { return false }
  not both.is_empty()
}

// The parts of the gap on either side of `wall`. Between them they have each of its entries once,
// apart from those that are too close to the wall.
pub fn Gap.split_at(self, wall: Entry<K>, zoom: Zoom) -> (Gap<K>, Gap<K>) {
  var before = @bounds, after = @bounds
  before.points.high = min(before.points.high, wall.start(zoom))
  before.ends.high = min(before.ends.high, wall.point(zoom))

  // An entry that can share the wall's own position goes before it, and so not after it too.
  after.points.low = max(after.points.low, max(wall.end(zoom), wall.point(zoom) + 1))
  after.starts.low = max(after.starts.low, wall.point(zoom))

  (Gap { center: @center, bounds: before }, Gap { center: @center, bounds: after })
}

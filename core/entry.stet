// An entry, and the rules that say when one entry hides another.

import ./order { is_less }
import ./zoom { Zoom, unzoomed }

pub type Clearance = Int where it >= 0

// Entries sort by position and then by key, which is why those fields come first.
pub data Entry<K: Key + Ordered + Copy + Owned> {
  position: Int,
  key: K,
  priority: Int,
  clearance: Clearance,
}

Entry is Ordered

// The entry's position and its clearance in one unit, which is a pixel divided by the span. Both
// are whole numbers of those, so nothing is rounded.
internal fn Entry.point(self, zoom: Zoom) -> i128 { i128(@position) * zoom.width }
internal fn Entry.reach(self, zoom: Zoom) -> i128 { i128(@clearance) * zoom.span }

// Where the entry's own clearance starts and ends. A neighbor may stand exactly there.
internal fn Entry.start(self, zoom: Zoom) -> i128 { @point(zoom) - @reach(zoom) }
internal fn Entry.end(self, zoom: Zoom) -> i128 { @point(zoom) + @reach(zoom) }

// The higher priority wins, and in a tie the smaller key does. This knows nothing of a map's pins.
pub fn Entry.outranks(self, other: Entry<K>) -> Bool {
  claim if @priority == other.priority {
    result == (@key < other.key)
  } else {
    result == (@priority > other.priority)
  }

  // This gives other proofs the laws of the keys' order.
  claim if @priority == other.priority { result == is_less(@key, other.key) }

  @priority > other.priority or (@priority == other.priority and @key < other.key)
}

// Whether the two are drawn closer than the larger of their clearances.
pub fn Entry.is_too_close_to(self, other: Entry<K>, zoom: Zoom = unzoomed) -> Bool {
  spec distance = max(@position, other.position) - min(@position, other.position)

  claim result == (distance * zoom.width < max(@clearance, other.clearance) * zoom.span)

  offset = @point(zoom) - other.point(zoom)
  needed = max(@reach(zoom), other.reach(zoom))
  offset.abs() < needed
}

// Whether `other` has to be hidden for as long as this entry is visible, if neither is pinned.
pub fn Entry.hides(self, other: Entry<K>, zoom: Zoom = unzoomed) -> Bool {
  @is_too_close_to(other, zoom) and @outranks(other)
}

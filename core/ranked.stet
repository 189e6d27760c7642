// An entry as a map ranks it. The pin is kept beside the entry and not in its priority, since a
// caller can use every priority, and has to get each entry back unchanged.

import ./entry { Entry }
import ./zoom { Zoom }

// `plain` is the entry as it was inserted. It comes first so that these sort as entries do.
pub data Ranked<K: Key + Ordered + Copy + Owned> { plain: Entry<K>, is_pinned: Bool = false }

Ranked is Ordered

// A pinned entry outranks one that isn't. If both are pinned or neither is, the entries decide.
pub fn Ranked.outranks(self, other: Ranked<K>) -> Bool {
  if @is_pinned == other.is_pinned { @plain.outranks(other.plain) } else { @is_pinned }
}

pub fn Ranked.is_too_close_to(self, other: Ranked<K>, zoom: Zoom) -> Bool {
  @plain.is_too_close_to(other.plain, zoom)
}

// Whether `other` has to be hidden for as long as this entry is visible.
pub fn Ranked.hides(self, other: Ranked<K>, zoom: Zoom) -> Bool {
  @is_too_close_to(other, zoom) and @outranks(other)
}

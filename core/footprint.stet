// Where a group of entries stand, and their widest clearance. Unlike their Bounds, it's the same at
// every zoom.

import ./entry { Clearance, Entry }
import ./pinnable { Pinnable }
import ./zoom { Extent, Zoom }

pub data Footprint { first: Int, last: Int, widest: Clearance }

pub fn Footprint.of<K: Key + Ordered + Copy + Owned>(entry: Entry<K>) -> Footprint {
  Footprint { first: entry.position, last: entry.position, widest: entry.clearance }
}

pub spec fn Footprint.has<K: Key + Ordered + Copy + Owned>(self, entry: Entry<K>) -> Bool {
  @first <= entry.position <= @last and entry.clearance <= @widest
}

// The smallest footprint that has all the entries of both.
pub fn Footprint.hull(self, other: Footprint) -> Footprint {
  Footprint {
    first: min(@first, other.first),
    last: max(@last, other.last),
    widest: max(@widest, other.widest),
  }
}

// None of the entries stands nearer to the position than this.
pub fn Footprint.distance_to(self, position: Int) -> i128 {
  max(0, max(i128(@first) - position, i128(position) - @last))
}

// The largest span, up to the zoom's, at which none of the entries can be too close to this one.
// It's 0 if there's no such span.
pub fn Footprint.clear_span<K: Key + Ordered + Copy + Owned>(
  self,
  entry: Entry<K>,
  zoom: Zoom,
) -> Int {
  needed = max(@widest, entry.clearance)
  if needed == 0 { return zoom.span }
  Int(min(@distance_to(entry.position) * zoom.width / needed, zoom.span))
}

// The largest span, up to the zoom's, at which `rival` couldn't hide the entry, or else 0.
pub spec fn safe_span<K: Key + Ordered + Copy + Owned>(
  entry: Pinnable<K>,
  rival: Pinnable<K>,
  zoom: Zoom,
) -> Int {
  if rival.outranks(entry) {
    Footprint.of(rival.without_pin).clear_span(entry.without_pin, zoom)
  } else {
    zoom.span
  }
}

pub proof fn clear_span_suits_each<K: Key + Ordered + Copy + Owned>(
  group: Footprint,
  entry: Pinnable<K>,
  zoom: Zoom,
) {
  claim every rival: Pinnable<K> {
    if group.has(rival.without_pin) {
      group.clear_span(entry.without_pin, zoom) <= safe_span(entry, rival, zoom)
    }
  }
}

pub proof fn safe_span_is_exact<K: Key + Ordered + Copy + Owned>(entry: Pinnable<K>, zoom: Zoom) {
  claim every rival: Pinnable<K> {
    every span: Extent {
      (span <= safe_span(entry, rival, zoom))
        == (span <= zoom.span and not rival.hides(entry, Zoom { width: zoom.width, span }))
    }
  }
}

// Where a group of entries stand, and their widest clearance. Unlike their Bounds, it's the same at
// every zoom.

import ./entry { Clearance, Entry }
import ./pinnable { Pinnable }
import ./zoom { Extent, Zoom }

pub data Footprint { first: Int, last: Int, widest: Clearance }

pub fn Footprint.of<K: Key + Ordered + Copy + Owned>(entry: Entry<K>) -> Footprint {
  Footprint { first: entry.position, last: entry.position, widest: entry.clearance }
}

pub spec fn Footprint.has<K: Key + Ordered + Copy + Owned>(self, entry: Entry<K>) -> Bool {
  @first <= entry.position <= @last and entry.clearance <= @widest
}

// The smallest footprint that has all the entries of both.
pub fn Footprint.hull(self, other: Footprint) -> Footprint {
  Footprint {
    first: min(@first, other.first),
    last: max(@last, other.last),
    widest: max(@widest, other.widest),
  }
}

// None of the entries stands nearer to the position than this.
pub fn Footprint.distance_to(self, position: Int) -> i128 {
  max(0, max(i128(@first) - position, i128(position) - @last))
}

// The largest span, up to the zoom's, at which none of the entries can be too close to this one.
// It's 0 if there's no such span. It goes by distance alone, whoever outranks whom.
pub fn Footprint.span_apart_from<K: Key + Ordered + Copy + Owned>(
  self,
  entry: Entry<K>,
  zoom: Zoom,
) -> Int {
  needed = max(@widest, entry.clearance)
  if needed == 0 { return zoom.span }
  Int(min(@distance_to(entry.position) * zoom.width / needed, zoom.span))
}

// The largest span, up to the zoom's, at which `rival` couldn't hide the entry, or else 0. This
// counts rank too, so a weaker rival sets no limit.
pub spec fn span_unhidden_by<K: Key + Ordered + Copy + Owned>(
  entry: Pinnable<K>,
  rival: Pinnable<K>,
  zoom: Zoom,
) -> Int {
  if rival.outranks(entry) {
    Footprint.of(rival.without_pin).span_apart_from(entry.without_pin, zoom)
  } else {
    zoom.span
  }
}

// Where an entry stands apart from a whole group, no member of it can hide the entry.
pub proof fn span_apart_suits_each<K: Key + Ordered + Copy + Owned>(
  group: Footprint,
  entry: Pinnable<K>,
  zoom: Zoom,
) {
  claim every rival: Pinnable<K> {
    if group.has(rival.without_pin) {
      group.span_apart_from(entry.without_pin, zoom) <= span_unhidden_by(entry, rival, zoom)
    }
  }
}

pub proof fn span_unhidden_by_is_exact<K: Key + Ordered + Copy + Owned>(
  entry: Pinnable<K>,
  zoom: Zoom,
) {
  claim every rival: Pinnable<K> {
    every span: Extent {
      (span <= span_unhidden_by(entry, rival, zoom))
        == (span <= zoom.span and not rival.hides(entry, Zoom { width: zoom.width, span }))
    }
  }
}

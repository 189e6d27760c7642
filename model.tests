// A slow version of the rules, written from SPEC.md and NOTES.md. It calls none of the package's
// functions.

import ./core/entry { Entry }
import ./core/zoom { Zoom }

fn are_too_close<K: Key + Ordered + Copy + Owned>(a: Entry<K>, b: Entry<K>, zoom: Zoom) -> Bool {
  distance = (i128(a.position) - i128(b.position)).abs()
  distance * zoom.width < i128(max(a.clearance, b.clearance)) * zoom.span
}

fn strongest_first<K: Key + Ordered + Copy + Owned>(
  entries: [Entry<K>],
  pins: Set<K>,
) -> List<Entry<K>> {
  entries.sorted_by(entry => (not pins.has(entry.key), -i128(entry.priority), entry.key))
}

pub fn by_position<K: Key + Ordered + Copy + Owned>(entries: [Entry<K>]) -> List<Entry<K>> {
  entries.sorted_by(entry => (entry.position, entry.key))
}

// Admits the pinned entries in priority order, and then the rest.
pub fn visible<K: Key + Ordered + Copy + Owned>(
  entries: [Entry<K>],
  pins: Set<K>,
  zoom: Zoom,
) -> List<Entry<K>> {
  var admitted = List<Entry<K>>()
  for entry in strongest_first(entries, pins) {
    if not admitted.any(other => are_too_close(entry, other, zoom)) { admitted.push(entry) }
  }

  by_position(admitted)
}

pub fn hider<K: Key + Ordered + Copy + Owned>(
  shown: [Entry<K>],
  pins: Set<K>,
  entry: Entry<K>,
  zoom: Zoom,
) -> Entry<K>? {
  if shown.has(entry) { return none }
  strongest_first(shown.filter(other => are_too_close(entry, other, zoom)), pins)[0]
}

// Finds the span by trial and error, so that it shares no division with the package.
pub fn clear_span<K: Key + Ordered + Copy + Owned>(
  entries: [Entry<K>],
  pins: Set<K>,
  entry: Entry<K>,
  zoom: Zoom,
) -> Int? {
  ranked = strongest_first(entries, pins)
  stronger = ranked[..try ranked.find(entry)]
  var largest = 0
  for bit in reverse 0..63 {
    span = largest + (1 << bit)
    trial = Zoom { width: zoom.width, span }
    if span <= zoom.span and not stronger.any(other => are_too_close(entry, other, trial)) {
      largest = span
    }
  }

  if largest == 0 { none } else { largest }
}

pub fn difference<T: Equal + Copy>(these: [T], those: [T]) -> List<T> {
  these.filter(entry => not those.has(entry))
}

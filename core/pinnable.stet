// An entry together with its pin, which is how a map holds it. The pin is kept beside the entry and
// not in its priority, since a caller can use every priority, and has to get each entry back
// unchanged.

import ./entry { Entry }
import ./order { is_ascending }
import ./zoom { Zoom }

// `without_pin` is the entry as it was inserted. It comes first so that these sort as entries do.
pub data Pinnable<K: Key + Ordered + Copy + Owned> {
  without_pin: Entry<K>,
  is_pinned: Bool = false,
}

Pinnable is Ordered

// A pinned entry outranks one that isn't. If both are pinned or neither is, the entries decide.
pub fn Pinnable.outranks(self, other: Pinnable<K>) -> Bool {
  if @is_pinned == other.is_pinned { @without_pin.outranks(other.without_pin) } else { @is_pinned }
}

pub fn Pinnable.is_too_close_to(self, other: Pinnable<K>, zoom: Zoom) -> Bool {
  @without_pin.is_too_close_to(other.without_pin, zoom)
}

// Whether `other` has to be hidden for as long as this entry is visible.
pub fn Pinnable.hides(self, other: Pinnable<K>, zoom: Zoom) -> Bool {
  @is_too_close_to(other, zoom) and @outranks(other)
}

// Whether the entry is among these, pinned or not.
pub spec fn has_pinned_or_not<K: Key + Ordered + Copy + Owned>(
  entries: [Pinnable<K>],
  without_pin: Entry<K>,
) -> Bool {
  entries.has(Pinnable { without_pin, is_pinned: false })
    or entries.has(Pinnable { without_pin, is_pinned: true })
}

// Whether no entry is among these both pinned and not.
pub spec fn has_no_twins<K: Key + Ordered + Copy + Owned>(entries: [Pinnable<K>]) -> Bool {
  every a in entries {
    every b in entries {
      if a.without_pin == b.without_pin { a.is_pinned == b.is_pinned }
    }
  }
}

// Returns the entries as they were inserted. Unlike `map`, it doesn't copy their keys.
pub fn without_pins<K: Key + Ordered + Copy + Owned>(
  take entries: List<Pinnable<K>>,
) -> List<Entry<K>> {
  claim every entry: Entry<K> { result.has(entry) == has_pinned_or_not(old entries, entry) }
  claim if is_ascending(old entries) and has_no_twins(old entries) { is_ascending(result) }

  var stripped = List<Entry<K>>()
  stripped.reserve(entries.size)
  for entry in take entries { stripped.push(take entry.without_pin) }
  prove every at in 0..stripped.size { identical(stripped[at], (old entries)[at].without_pin) }
  stripped
}

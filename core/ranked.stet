// An entry as a map ranks it. The pin is kept beside the entry and not in its priority, since a
// caller can use every priority, and has to get each entry back unchanged.

import ./entry { Entry, is_ascending }
import ./zoom { Zoom }

// `plain` is the entry as it was inserted. It comes first so that these sort as entries do.
pub data Ranked<K: Key + Ordered + Copy + Owned> { plain: Entry<K>, is_pinned: Bool = false }

Ranked is Ordered

// A pinned entry outranks one that isn't. If both are pinned or neither is, the entries decide.
pub fn Ranked.outranks(self, other: Ranked<K>) -> Bool {
  if @is_pinned == other.is_pinned { @plain.outranks(other.plain) } else { @is_pinned }
}

pub fn Ranked.is_too_close_to(self, other: Ranked<K>, zoom: Zoom) -> Bool {
  @plain.is_too_close_to(other.plain, zoom)
}

// Whether `other` has to be hidden for as long as this entry is visible.
pub fn Ranked.hides(self, other: Ranked<K>, zoom: Zoom) -> Bool {
  @is_too_close_to(other, zoom) and @outranks(other)
}

// Whether the entry is among these, pinned or not.
pub spec fn has_plain<K: Key + Ordered + Copy + Owned>(
  entries: [Ranked<K>],
  plain: Entry<K>,
) -> Bool {
  entries.has(Ranked { plain, is_pinned: false }) or entries.has(Ranked { plain, is_pinned: true })
}

// Whether no entry is among these both pinned and not.
pub spec fn has_no_twins<K: Key + Ordered + Copy + Owned>(entries: [Ranked<K>]) -> Bool {
  every a in entries {
    every b in entries {
      if a.plain == b.plain { a.is_pinned == b.is_pinned }
    }
  }
}

// Returns the entries as they were inserted. Unlike `map`, it doesn't copy their keys.
pub fn into_plain<K: Key + Ordered + Copy + Owned>(
  take entries: List<Ranked<K>>,
) -> List<Entry<K>> {
  claim every entry: Entry<K> { result.has(entry) == has_plain(old entries, entry) }
  claim if is_ascending(old entries) and has_no_twins(old entries) { is_ascending(result) }

  var plain = List<Entry<K>>()
  plain.reserve(entries.size)
  for entry in take entries { plain.push(take entry.plain) }
  prove every at in 0..plain.size { identical(plain[at], (old entries)[at].plain) }
  plain
}

pub spec fn has_no_repeats<K: Key + Ordered + Copy + Owned>(entries: [Ranked<K>]) -> Bool {
  every j in 0..entries.size {
    every i in 0..j { entries[i] != entries[j] }
  }
}

// The prover needs these facts spelled out if the key holds a list.
pub proof fn equal_entries_are_identical<K: Key + Ordered + Copy + Owned>() {
  claim every a: Ranked<K> {
    every b: Ranked<K> { (a == b) == identical(a, b) }
  }
}

pub proof fn outranks_is_transitive<K: Key + Ordered + Copy + Owned>(middle: Ranked<K>) {
  claim every a: Ranked<K> {
    every b: Ranked<K> {
      if a.outranks(middle) and middle.outranks(b) { a.outranks(b) }
    }
  }
}

// Whatever outranks the stronger of two entries outranks the other too.
pub proof fn beating_the_stronger_beats_both<K: Key + Ordered + Copy + Owned>(
  a: Ranked<K>,
  b: Ranked<K>,
) {
  claim every entry: Ranked<K> {
    if b.outranks(a) and entry.outranks(b) { entry.outranks(a) }
  }

  claim every entry: Ranked<K> {
    if not b.outranks(a) and entry.outranks(a) { entry.outranks(b) }
  }
}

pub proof fn entries_can_be_sorted<K: Key + Ordered + Copy + Owned>(entries: [Ranked<K>]) {
  claim is_strict_weak_order(entries, (a, b) => a < b)
  claim is_strict_weak_order(entries, (a, b) => a.outranks(b))
}

pub proof fn sorted_entries_ascend<K: Key + Ordered + Copy + Owned>(entries: [Ranked<K>]) {
  require has_no_repeats(entries)
  require every j in 0..entries.size {
    every i in 0..j { not (entries[j] < entries[i]) }
  }

  claim is_ascending(entries)
}

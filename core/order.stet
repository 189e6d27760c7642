// The laws of equality, order and rank that the other proofs use. Z-order's are in z_order.stet.
//
// An importer's release proves the map again for its own type of key, with none of the saved
// proofs. A step that's marked "Only for importers" is there to keep that search short enough for a
// large key. The package's own proofs pass without it, so only slow/keys.sh would miss it.

import ./pinnable { Pinnable }

// Whether the entries are in order, with none of them twice.
pub spec fn is_ascending<T: Ordered>(entries: [T]) -> Bool {
  every j in 0..entries.size {
    every i in 0..j { entries[i] < entries[j] }
  }
}

pub spec fn has_no_repeats<K: Key + Ordered + Copy + Owned>(entries: [Pinnable<K>]) -> Bool {
  every j in 0..entries.size {
    every i in 0..j { entries[i] != entries[j] }
  }
}

// This is `<`, with two laws that the prover applies by itself. Without them, each proof would work
// the laws out from the key's parts, and fail if it had too many.
pub spec fn is_less<T: Key + Ordered + Copy + Owned>(a: T, b: T) -> Bool {
  opaque
  a < b
}

proof fn less_is_total<T: Key + Ordered + Copy + Owned>(a: T, b: T) {
  about is_less(a, b)
  claim is_less(a, b) == not (is_less(b, a) or identical(a, b))
}

proof fn less_is_transitive<T: Key + Ordered + Copy + Owned>(a: T, b: T, c: T) {
  about is_less(a, b), is_less(b, c)
  claim if is_less(a, b) and is_less(b, c) { is_less(a, c) }
}

// Lets a proof use one entry in place of an equal one. If the key holds a list, the prover would
// otherwise have to show that item by item, wherever it's needed. That's the one reason to cite it.
pub proof fn equal_entries_are_identical<K: Key + Ordered + Copy + Owned>() {
  claim every a: Pinnable<K> {
    every b: Pinnable<K> { (a == b) == identical(a, b) }
  }
}

pub proof fn outranks_is_transitive<K: Key + Ordered + Copy + Owned>(middle: Pinnable<K>) {
  claim every a: Pinnable<K> {
    every b: Pinnable<K> {
      if a.outranks(middle) and middle.outranks(b) { a.outranks(b) }
    }
  }
}

// Whatever outranks the stronger of two entries outranks the other too.
pub proof fn beating_the_stronger_beats_both<K: Key + Ordered + Copy + Owned>(
  a: Pinnable<K>,
  b: Pinnable<K>,
) {
  claim every entry: Pinnable<K> {
    if b.outranks(a) and entry.outranks(b) { entry.outranks(a) }
  }

  claim every entry: Pinnable<K> {
    if not b.outranks(a) and entry.outranks(a) { entry.outranks(b) }
  }
}

pub proof fn entries_can_be_sorted<K: Key + Ordered + Copy + Owned>(entries: [Pinnable<K>]) {
  claim is_strict_weak_order(entries, (a, b) => a < b)
  claim is_strict_weak_order(entries, (a, b) => a.outranks(b))
}

pub proof fn sorted_entries_ascend<K: Key + Ordered + Copy + Owned>(entries: [Pinnable<K>]) {
  require has_no_repeats(entries)
  require every j in 0..entries.size {
    every i in 0..j { not (entries[j] < entries[i]) }
  }

  claim is_ascending(entries)
}

// The three orders in which entries are sorted. Each sort's proof is here, so that its callers need
// no steps of their own.

import ./order {
  entries_can_be_sorted, equal_entries_are_identical, has_no_repeats, is_ascending,
  sorted_entries_ascend,
}
import ./pinnable { Pinnable }
import ./z_order { entries_can_be_z_ordered, is_z_ordered, precedes }
import ./zoom { Zoom }

// Whether the lists have the same entries, as often as each other. Callers ask that by `has`.
spec fn is_reordering_of<K: Key + Ordered + Copy + Owned>(
  a: [Pinnable<K>],
  b: [Pinnable<K>],
) -> Bool {
  is_permutation(a, b) and every entry: Pinnable<K> { a.has(entry) == b.has(entry) }
}

// Sorts by position, and then by key.
pub fn sort_by_position<K: Key + Ordered + Copy + Owned>(edit entries: List<Pinnable<K>>) {
  claim is_reordering_of(entries, old entries)
  claim if has_no_repeats(old entries) { is_ascending(entries) }

  proof equal_entries_are_identical<K>()
  proof entries_can_be_sorted(entries)
  entries.sort()
  prove if has_no_repeats(old entries) { has_no_repeats(entries) }
  proof if has_no_repeats(entries) { sorted_entries_ascend(entries) }
}

pub fn sort_strongest_first<K: Key + Ordered + Copy + Owned>(edit entries: List<Pinnable<K>>) {
  claim is_reordering_of(entries, old entries)
  claim every j in 0..entries.size {
    every i in 0..j { not entries[j].outranks(entries[i]) }
  }

  // Only entries with the same key can tie.
  claim if (old entries).all_distinct(entry => entry.without_pin.key) {
    entries.all_distinct(entry => entry.without_pin.key) and every j in 0..entries.size {
      every i in 0..j { entries[i].outranks(entries[j]) }
    }
  }

  // Only for importers.
  proof {
    equal_entries_are_identical<K>()
    entries_can_be_sorted(entries)
  }

  entries.sort_with((a, b) => a.outranks(b))
}

// Sorts into the order in which a tree at this zoom keeps its entries.
pub fn sort_in_z_order<K: Key + Ordered + Copy + Owned>(
  edit entries: List<Pinnable<K>>,
  zoom: Zoom,
) {
  claim is_reordering_of(entries, old entries)
  claim if has_no_repeats(old entries) { is_z_ordered(entries, zoom) }

  // Only for importers.
  proof {
    equal_entries_are_identical<K>()
    entries_can_be_z_ordered(entries, zoom)
  }

  entries.sort_with((a, b) => precedes(a, b, zoom))
}

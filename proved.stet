// SPEC.md's three rules, and laws about zooming, pins, order, `get` and an edit's work, proved of
// every map. This file is only here for its proofs. A law about an edit is a plain `fn` that makes
// the edit, and claims what follows.

// These cover the whole package. In spaced.stet, `must not panic` would make each importer's
// release prove the claims again for its own keys, which can fail.
must not panic
must terminate

import ./core/order { is_ascending }
import ./spaced { Entry, Extent, SpacedMap, Zoom }
import ./tree { Tree }

// No two visible entries are drawn closer than the larger of their clearances.
pub proof fn visible_entries_keep_their_distance<K: Key + Ordered + Copy + Owned, V: Owned>(
  map: SpacedMap<K, V>,
) {
  claim if map.visible() returns shown {
    every j in 0..shown.size {
      every i in 0..j {
        (shown[j].position - shown[i].position) * map.zoom().width
          >= max(shown[i].clearance, shown[j].clearance) * map.zoom().span
      }
    }
  }
}

// An entry is hidden if it's too close to a visible one that outranks it, and for no other reason.
pub proof fn only_a_visible_entry_hides_another<K: Key + Ordered + Copy + Owned, V: Owned>(
  map: SpacedMap<K, V>,
) {
  claim every entry: Entry<K> {
    map.shows(entry)
      == (map.holds(entry) and not any other: Entry<K> {
        map.shows(other) and other.is_too_close_to(entry, map.zoom()) and map.outranks(other, entry)
      })
  }
}

spec fn have_same_pins<K: Key + Ordered + Copy + Owned, V: Owned>(
  a: SpacedMap<K, V>,
  b: SpacedMap<K, V>,
) -> Bool {
  every key: K { a.is_pinned(key) == b.is_pinned(key) }
}

// Two maps with the same entries, pins and zoom show the same ones, whatever edits led to them.
pub proof fn history_is_ignored<K: Key + Ordered + Copy + Owned, V: Owned>(
  a: SpacedMap<K, V>,
  b: SpacedMap<K, V>,
) {
  claim if a.entries() == b.entries() and have_same_pins(a, b) and a.zoom() == b.zoom() {
    a.visible() == b.visible()
  } by {
    prove every entry: Entry<K> { a.shows(entry) == b.shows(entry) } by {
      agree_on(a, b, a.entries(), entry)
    }

    prove is_ascending(a.visible()) and is_ascending(b.visible())
    same_members_sorted(a.visible(), b.visible(), (x, y) => x < y)
  }
}

// By induction on rank: the maps agree on whatever could hide this entry, and so on the entry too.
proof fn agree_on<K: Key + Ordered + Copy + Owned, V: Owned>(
  a: SpacedMap<K, V>,
  b: SpacedMap<K, V>,
  all: [Entry<K>],
  entry: Entry<K>,
) {
  require have_same_pins(a, b) and a.zoom() == b.zoom()
  require every other: Entry<K> {
    a.holds(other) == all.has(other) and b.holds(other) == all.has(other)
  }

  decreases all.count(other => a.outranks(other, entry))
  claim a.shows(entry) == b.shows(entry)

  // Each map follows the same rule, and only looks at stronger entries to apply it.
  only_a_visible_entry_hides_another(a)
  only_a_visible_entry_hides_another(b)
  prove every rival in all {
    if a.outranks(rival, entry) { a.shows(rival) == b.shows(rival) }
  } by {
    fewer_outrank(a, all, rival, entry)
    agree_on(a, b, all, rival)
  }
}

proof fn fewer_outrank<K: Key + Ordered + Copy + Owned, V: Owned>(
  map: SpacedMap<K, V>,
  all: [Entry<K>],
  stronger: Entry<K>,
  weaker: Entry<K>,
) {
  require map.outranks(stronger, weaker)
  claim all.count(other => map.outranks(other, stronger)) + Int(all.has(stronger))
    <= all.count(other => map.outranks(other, weaker))
}

// Zooming away and back shows exactly what was there before.
fn zooming_back_restores_the_view<K: Key + Ordered + Copy + Owned, V: Owned>(
  edit map: SpacedMap<K, V>,
  away: Zoom,
) {
  claim every entry: Entry<K> { map.shows(entry) == (old map).shows(entry) }

  (home, all) = (map.zoom(), map.entries())
  map.set_zoom(away)
  map.set_zoom(home)
  prove every entry: Entry<K> { map.shows(entry) == (old map).shows(entry) } by {
    agree_on(map, old map, all, entry)
  }
}

// At the same width, an entry is visible at its clear span and at every smaller span.
fn a_clear_span_shows_its_entry<K: Key + Ordered + Copy + Owned, V: Owned>(
  edit map: SpacedMap<K, V>,
  key: K,
  span: Extent,
) {
  claim if (old map).clear_span(key) is some(clear) and span <= clear { map.is_visible(key) }

  map.set_zoom(Zoom { ..map.zoom(), span })
}

// A pinned entry is visible, unless it's too close to a visible one that's pinned too, and has a
// higher priority or wins the tie.
pub proof fn only_a_pin_hides_a_pin<K: Key + Ordered + Copy + Owned, V: Owned>(
  map: SpacedMap<K, V>,
  key: K,
) {
  claim if map.is_pinned(key) and not map.is_visible(key) {
    map.entry(key) is some(entry)
      and map.hidden_by(key) is some(hider)
      and map.is_pinned(hider.key)
      and hider.hides(entry, map.zoom())
  }
}

// Once no key is pinned, a map shows what one with the same entries and zoom that never had a pin
// does, and the entries alone say which hides which.
pub proof fn pins_leave_no_trace<K: Key + Ordered + Copy + Owned, V: Owned>(
  a: SpacedMap<K, V>,
  b: SpacedMap<K, V>,
) {
  spec has_no_pins = every key: K { not a.is_pinned(key) and not b.is_pinned(key) }

  claim if has_no_pins and a.entries() == b.entries() and a.zoom() == b.zoom() {
    a.visible() == b.visible()
  }

  claim if has_no_pins {
    every entry: Entry<K> {
      a.shows(entry)
        == (a.holds(entry)
          and not any other: Entry<K> { a.shows(other) and other.hides(entry, a.zoom()) })
    }
  }

  history_is_ignored(a, b)
  only_a_visible_entry_hides_another(a)
}

// What the other claims mean by a list's being in order: by position, and then by key.
pub proof fn order_is_by_position_and_key<K: Key + Ordered + Copy + Owned>(
  a: Entry<K>,
  b: Entry<K>,
) {
  claim if a.position != b.position { (a < b) == (a.position < b.position) }
  claim if a.position == b.position and a.key != b.key { (a < b) == (a.key < b.key) }
}

// An edit through `get` changes that key's value and nothing else. `get` lends a place, and so
// can't have claims of its own. Whatever a caller does there comes to leaving some value in it.
fn get_changes_only_the_value<K: Key + Ordered + Copy + Owned, V: Owned>(
  edit map: SpacedMap<K, V>,
  key: K,
  take value: V,
) {
  claim if map.entry(key) is none {
    map.get(key) is none
  } else {
    identical(map.get(key), some(old value))
  }

  claim map.differs_only_at(key, old map)
  claim map.entry(key) == (old map).entry(key) and map.size() == (old map).size()
  claim map.zoom() == (old map).zoom() and map.is_pinned(key) == (old map).is_pinned(key)
  claim every entry: Entry<K> { map.shows(entry) == (old map).shows(entry) }

  if edit map.get(key) is some(place) { place = value }
}

// Whatever a map's shape, an edit looks for a hider at most twice as often as there are entries,
// counting the one that it may add.
fn insert_and_remove_limit_hider_searches<K: Key + Ordered + Copy + Owned, V: Owned>(
  edit map: SpacedMap<K, V>,
  entry: Entry<K>,
  take value: V,
  is_removal: Bool,
) {
  claim Tree.nearest_hider.calls.size <= 2 * ((old map).size() + 1)

  if is_removal { map.remove(entry.key) } else { map.insert(entry, value) }
}

// Pinning and unpinning have the same limit.
fn pin_and_unpin_limit_hider_searches<K: Key + Ordered + Copy + Owned, V: Owned>(
  edit map: SpacedMap<K, V>,
  key: K,
  is_unpinning: Bool,
) {
  claim Tree.nearest_hider.calls.size <= 2 * ((old map).size() + 1)

  if is_unpinning { map.unpin(key) } else { map.pin(key) }
}

// Setting the zoom looks for a hider at most once for each entry.
fn set_zoom_limits_hider_searches<K: Key + Ordered + Copy + Owned, V: Owned>(
  edit map: SpacedMap<K, V>,
  zoom: Zoom,
) {
  claim Tree.nearest_hider.calls.size <= (old map).size()

  map.set_zoom(zoom)
}

pub data RecordKey { name: Text, number: Int }

RecordKey is Ordered

pub data ListKey { name: Text, numbers: List<Int> }

ListKey is Ordered

// Generic code is proved for the types that it's used with, so this uses all of it with each.
pub fn prove_for_six_types_of_key(
  edit numbers: KeyTypeToProve<Int, Int>,
  edit names: KeyTypeToProve<Text, Int>,
  edit tuples: KeyTypeToProve<(Int, Text), ()>,
  edit records: KeyTypeToProve<RecordKey, Text>,
  edit lists: KeyTypeToProve<ListKey, Int>,
  edit paths: KeyTypeToProve<List<Text>, Int>,
) {
  numbers.prove_every_call_and_law()
  names.prove_every_call_and_law()
  tuples.prove_every_call_and_law()
  records.prove_every_call_and_law()
  lists.prove_every_call_and_law()
  paths.prove_every_call_and_law()
}

// Stands for any map with this type of key, and any arguments for its calls. None is ever built.
pub data KeyTypeToProve<K: Key + Ordered + Copy + Owned, V: Copy + Owned> {
  map: SpacedMap<K, V>,
  entry: Entry<K>,
  value: V,
  key: K,
  low: Int,
  high: Int,
  is_removal: Bool,
  is_unpinning: Bool,
  zoom: Zoom,
}

fn KeyTypeToProve.prove_every_call_and_law(edit self) {
  _ = SpacedMap<K, V>.new()
  @map.insert(@entry, @value)
  get_changes_only_the_value(edit @map, @key, @value)
  _ = (@map.size(), @map.entry(@key), @map.is_visible(@key), @map.hidden_by(@key))
  _ = (@map.visible(), @map.visible_between(@low, @high))
  _ = (@map.entries(), @map.entries_between(@low, @high))
  @map.remove(@key)
  insert_and_remove_limit_hider_searches(edit @map, @entry, @value, @is_removal)
  _ = @map.clear_span(@key)
  zooming_back_restores_the_view(edit @map, @zoom)
  a_clear_span_shows_its_entry(edit @map, @key, @zoom.span)
  set_zoom_limits_hider_searches(edit @map, @zoom)
  pin_and_unpin_limit_hider_searches(edit @map, @key, @is_unpinning)

  // Citing the rules has them proved for this type of key.
  proof {
    visible_entries_keep_their_distance(@map)
    only_a_visible_entry_hides_another(@map)
    history_is_ignored(@map, @map)
    only_a_pin_hides_a_pin(@map, @key)
    pins_leave_no_trace(@map, @map)
    order_is_by_position_and_key(@entry, @entry)
  }
}

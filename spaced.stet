// An ordered map that shows only the entries that are spaced far enough apart, such as the markers
// on a timeline or the labels along an axis.
//
// The map keeps every entry. The visible ones are those that you'd get by admitting them in order
// of rank, and passing over each that's too close to one that was admitted already. Pinned
// entries rank above all the others.

pub module

import ./core/budget { Budget }
import ./core/entry as entries
import ./core/order { is_ascending }
import ./core/pinnable { Pinnable, without_pins }
import ./core/zoom as zooms { unzoomed }
import ./layout { Layout, PinnableChanges }

// A `key`, with its `position`, `priority` and `clearance`. The higher priority outranks the lower,
// and in a tie the smaller key wins.
pub type Entry<K: Key + Ordered + Copy + Owned> = entries.Entry<K>

// How far an entry's visible neighbors have to be from it, in pixels. It's zero or more.
pub type Clearance = entries.Clearance

// A `span` of positions is drawn across a `width` of pixels.
pub type Zoom = zooms.Zoom

// A zoom's width or span. It's one or more.
pub type Extent = zooms.Extent

// The entries that `appeared` and `disappeared` in an edit, each in the map's order.
pub data Changes<K: Key + Ordered + Copy + Owned> {
  appeared: List<Entry<K>> = [],
  disappeared: List<Entry<K>> = [],
}

type Slot<K: Key + Ordered + Copy + Owned, V: Owned> { pinnable: Pinnable<K>, value: V }

// Holds an entry and a value for each key. Its order is by position, and then by key.
pub type SpacedMap<K: Key + Ordered + Copy + Owned, V: Owned> {
  slots: Map<K, Slot<K, V>>,
  layout: Layout<K>,
}
  // The visible entries keep their distance, and each hidden one is hidden by one of them.
  claim @layout.is_settled()
  // The slots and the layout have the same entries.
  claim @layout.size() == @slots.size
  claim every key, slot in @slots { slot.pinnable.without_pin.key == key }
  claim every entry: Pinnable<K> {
    @layout.holds(entry) == (@slots.get(entry.without_pin.key)?.pinnable == entry)
  }

// Whether this very entry is in the map.
pub spec fn SpacedMap.holds(self, entry: Entry<K>) -> Bool { @entry(entry.key) == entry }

// Whether this very entry is in the map, and is visible.
pub spec fn SpacedMap.shows(self, entry: Entry<K>) -> Bool {
  @layout.visible.holds(Pinnable { without_pin: entry, is_pinned: false })
    or @layout.visible.holds(Pinnable { without_pin: entry, is_pinned: true })
}

// Whether `a` outranks `b`, given the map's pins.
pub spec fn SpacedMap.outranks(self, a: Entry<K>, b: Entry<K>) -> Bool {
  (@is_pinned(a.key) and not @is_pinned(b.key))
    or (@is_pinned(a.key) == @is_pinned(b.key) and a.outranks(b))
}

// Whether `b` has to be hidden at this zoom for as long as `a` is visible, given the map's pins.
pub spec fn SpacedMap.hides(self, a: Entry<K>, b: Entry<K>, zoom: Zoom) -> Bool {
  a.is_too_close_to(b, zoom) and @outranks(a, b)
}

// Whether the key has an entry that no stronger one would be too close to, at the current width and
// this span.
pub spec fn SpacedMap.is_clear_at(self, key: K, span: Extent) -> Bool {
  @entry(key) is some(entry) and every other: Entry<K> {
    if @holds(other) {
      not @hides(other, entry, Zoom { width: @zoom().width, span })
    }
  }
}

// Whether every key but this one has the entry, the value and the pin that it had before.
pub spec fn SpacedMap.differs_only_at(self, key: K, before: SpacedMap<K, V>) -> Bool {
  every other: K {
    other == key
      or (@entry(other) == before.entry(other)
        and @is_pinned(other) == before.is_pinned(other)
        and identical(@get(other), before.get(other)))
  }
}

// Whether nothing but this key's pin differs from `before`.
pub spec fn SpacedMap.differs_only_in_pin(self, key: K, before: SpacedMap<K, V>) -> Bool {
  @differs_only_at(key, before)
    and @entry(key) == before.entry(key)
    and identical(@get(key), before.get(key))
    and @zoom() == before.zoom()
}

// Whether the changes list just what has appeared and disappeared since `before`, each in order.
pub spec fn SpacedMap.changed_by(self, changes: Changes<K>, before: SpacedMap<K, V>) -> Bool {
  is_ascending(changes.appeared) and is_ascending(changes.disappeared) and every entry: Entry<K> {
    changes.appeared.has(entry) == (@shows(entry) and not before.shows(entry))
      and changes.disappeared.has(entry) == (before.shows(entry) and not @shows(entry))
  }
}

// Whether the list has just the entries that this map shows and `other` doesn't, in order.
spec fn SpacedMap.shows_beyond(self, other: SpacedMap<K, V>, list: [Entry<K>]) -> Bool {
  is_ascending(list) and every entry: Entry<K> {
    list.has(entry) == (@shows(entry) and not other.shows(entry))
  }
}

// The same, for a list whose entries have the pins that they have in this map.
spec fn SpacedMap.shows_beyond_with_pins(
  self,
  other: SpacedMap<K, V>,
  list: [Pinnable<K>],
) -> Bool {
  is_ascending(list) and every entry: Pinnable<K> {
    list.has(entry) == (@layout.visible.holds(entry) and not other.shows(entry.without_pin))
  }
}

// Turns the layout's changes since `before` into what an edit returns, which has no pins.
fn SpacedMap.report(
  self,
  take changes: PinnableChanges<K>,
  before: ProofOnly<SpacedMap<K, V>>,
) -> Changes<K> {
  // As one claim about both lists, this would make each edit's proof several times slower.
  claim if @shows_beyond_with_pins(before, changes.appeared) {
    @shows_beyond(before, result.appeared)
  }

  claim if before.shows_beyond_with_pins(self, changes.disappeared) {
    before.shows_beyond(self, result.disappeared)
  }

  Changes {
    appeared: without_pins(take changes.appeared),
    disappeared: without_pins(take changes.disappeared),
  }
}

pub fn SpacedMap.new() -> SpacedMap<K, V> {
  claim every key: K { result.entry(key) is none }
  claim result.size() == 0 and result.zoom() == Zoom { width: 1, span: 1 }

  SpacedMap { slots: Map(), layout: Layout.new(unzoomed) }
}

// Adds an entry and its value, in place of any that has the same key. If a visible entry is
// replaced by a different one, the old one disappears, and the new one appears if there's room.
// A key that's pinned stays pinned.
pub fn SpacedMap.insert(edit self, entry: Entry<K>, take value: V) -> ignorable Changes<K> {
  claim @entry(entry.key) == entry and identical(@get(entry.key), some(old value))
  claim @is_pinned(entry.key) == (old self).is_pinned(entry.key)
  claim @differs_only_at(entry.key, old self) and @zoom() == (old self).zoom()
  claim @size() == (old self).size() + Int((old self).entry(entry.key) is none)
  claim @changed_by(result, old self)

  arriving = Pinnable { without_pin: entry, is_pinned: @is_pinned(entry.key) }
  replaced = @slots.put(entry.key, Slot { pinnable: arriving, value })?.pinnable
  if replaced == arriving { return Changes<K> {} }
  changes = @layout.exchange(replaced, arriving, Budget.for_entries(@slots.size))
  @report(changes, proof_only(old self))
}

// Removes the key's entry, value and pin. If the key isn't in the map, nothing changes.
pub fn SpacedMap.remove(edit self, key: K) -> ignorable Changes<K> {
  claim @entry(key) is none and @get(key) is none and not @is_pinned(key)
  claim @differs_only_at(key, old self) and @zoom() == (old self).zoom()
  claim @size() == (old self).size() - Int((old self).entry(key) is not none)
  claim @changed_by(result, old self)

  removed = @slots.swap_remove(key)?.pinnable
  changes = @layout.exchange(removed, none, Budget.for_entries(@slots.size))
  @report(changes, proof_only(old self))
}

// Pins the key, as one edit. Its entry then outranks all that aren't pinned, so it's visible unless
// it's too close to a stronger pinned one. If the key is absent or already pinned, nothing changes.
pub fn SpacedMap.pin(edit self, key: K) -> ignorable Changes<K> {
  claim @is_pinned(key) == (@entry(key) is not none)
  claim @differs_only_in_pin(key, old self) and @size() == (old self).size()
  claim @changed_by(result, old self)

  @set_pinned(key, true)
}

// Ends the key's pin, as one edit. If the key isn't pinned, nothing changes.
pub fn SpacedMap.unpin(edit self, key: K) -> ignorable Changes<K> {
  claim not @is_pinned(key)
  claim @differs_only_in_pin(key, old self) and @size() == (old self).size()
  claim @changed_by(result, old self)

  @set_pinned(key, false)
}

fn SpacedMap.set_pinned(edit self, key: K, is_pinned: Bool) -> Changes<K> {
  claim @is_pinned(key) == (is_pinned and @entry(key) is not none)
  claim @differs_only_in_pin(key, old self) and @size() == (old self).size()
  claim @changed_by(result, old self)

  edit slot = @slots.get(key) else return Changes<K> {}
  if slot.pinnable.is_pinned == is_pinned { return Changes<K> {} }
  arriving = Pinnable { ..slot.pinnable, is_pinned }
  leaving = replace(edit slot.pinnable, arriving)
  var changes = @layout.exchange(leaving, arriving, Budget.for_entries(@slots.size))

  // The layout takes these for two entries, but on the screen they're one that stayed.
  if changes.disappeared.has(leaving) and changes.appeared.has(arriving) {
    changes.disappeared.retain(entry => entry != leaving)
    changes.appeared.retain(entry => entry != arriving)
  }

  prove not @layout.visible.holds(leaving) and not (old @layout).visible.holds(arriving)
  prove @shows_beyond_with_pins(old self, changes.appeared)
  prove (old self).shows_beyond_with_pins(self, changes.disappeared)
  @report(changes, proof_only(old self))
}

// Returns false if the key isn't pinned, or isn't in the map.
pub fn SpacedMap.is_pinned(self, key: K) -> Bool {
  claim if result { @entry(key) is not none }

  @slots.get(key) is some(slot) and slot.pinnable.is_pinned
}

// Sets the zoom, as one edit. Zooming in can hide an entry too, since a stronger one may come back
// beside it.
pub fn SpacedMap.set_zoom(edit self, zoom: Zoom) -> ignorable Changes<K> {
  claim @zoom() == zoom
  claim every key: K {
    @entry(key) == (old self).entry(key) and identical(@get(key), (old self).get(key))
  }

  claim every key: K { @is_pinned(key) == (old self).is_pinned(key) }
  claim @size() == (old self).size()
  claim @changed_by(result, old self)

  if zoom == @zoom() { return Changes<K> {} }
  before = replace(edit @layout, Layout.of(@slots.map((_, slot) => slot.pinnable), zoom))
  changes = @layout.changes_since(before)
  prove every entry: Pinnable<K> { @layout.holds(entry) == before.holds(entry) }
  @report(changes, proof_only(old self))
}

// Returns the zoom. A new map's has a width of 1 and a span of 1.
pub fn SpacedMap.zoom(self) -> Zoom { @layout.zoom() }

// The number of entries, whether they're visible or hidden.
pub fn SpacedMap.size(self) -> Size {
  // Each entry has a key of its own, and each key an entry of its own.
  claim result == @entries().size by {
    pigeonhole(@entries(), entry => entry.key, @slots.keys())
    pigeonhole(@slots.keys(), key => key, @entries().map(entry => entry.key))
  }

  @slots.size
}

// Returns the key's value, to read or to edit in place.
pub fn SpacedMap.get(self, key: K) -> edit V? {
  edit slot = try @slots.get(key)
  slot.value
}

// Returns the key's entry, whether it's visible or hidden.
pub fn SpacedMap.entry(self, key: K) -> Entry<K>? { @slots.get(key)?.pinnable.without_pin }

fn SpacedMap.pinnable(self, key: K) -> Pinnable<K>? { @slots.get(key)?.pinnable }

// Returns false if the key's entry is hidden, or if the key isn't in the map.
pub fn SpacedMap.is_visible(self, key: K) -> Bool {
  claim result == (@entry(key) is some(entry) and @shows(entry))

  @pinnable(key) is some(entry) and @layout.visible.has(entry)
}

// Returns the visible entry that hides the key's entry, or the strongest of them if several do.
// Returns none if the key's entry is visible, or if the key isn't in the map.
pub fn SpacedMap.hidden_by(self, key: K) -> Entry<K>? {
  claim (result is not none) == (@entry(key) is some(entry) and not @shows(entry))
  claim if result is some(hider) and @entry(key) is some(entry) {
    @shows(hider) and @hides(hider, entry, @zoom()) and every other: Entry<K> {
      if @shows(other) and @hides(other, entry, @zoom()) { not @outranks(other, hider) }
    }
  }

  @layout.hider_of(try @pinnable(key))?.without_pin
}

// Says how far to zoom in to be sure of seeing the key's entry. That's the largest span, up to the
// current one, at which no stronger entry is too close to it at the current width. Hidden entries
// count too, since zooming in may bring them back.
//
// Returns none if the key isn't in the map, or if even a span of 1 won't do.
pub fn SpacedMap.clear_span(self, key: K) -> Extent? {
  claim every span: Extent {
    (result is some(clear) and span <= clear) == (span <= @zoom().span and @is_clear_at(key, span))
  }

  @layout.clear_span(try @pinnable(key))
}

// Returns the visible entries, in order.
pub fn SpacedMap.visible(self) -> List<Entry<K>> {
  claim is_ascending(result)
  claim every entry: Entry<K> { result.has(entry) == @shows(entry) }

  @visible_between(Int.min_value(), Int.max_value())
}

// Returns the visible entries whose positions are from `low` to `high` inclusive, in order.
pub fn SpacedMap.visible_between(self, low: Int, high: Int) -> List<Entry<K>> {
  claim is_ascending(result)
  claim every entry: Entry<K> {
    result.has(entry) == (@shows(entry) and low <= entry.position <= high)
  }

  without_pins(@layout.visible.between(low, high))
}

// Returns all the entries, whether they're visible or hidden, in order.
pub fn SpacedMap.entries(self) -> List<Entry<K>> {
  claim is_ascending(result)
  claim every entry: Entry<K> { result.has(entry) == @holds(entry) }

  @entries_between(Int.min_value(), Int.max_value())
}

// Returns all the entries whose positions are from `low` to `high` inclusive, in order.
pub fn SpacedMap.entries_between(self, low: Int, high: Int) -> List<Entry<K>> {
  claim is_ascending(result)
  claim every entry: Entry<K> {
    result.has(entry) == (@holds(entry) and low <= entry.position <= high)
  }

  without_pins(@layout.between(low, high))
}

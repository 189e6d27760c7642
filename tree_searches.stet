// The searches that a map makes of a Tree.
//
// Each node knows its entries' bounds and the strongest of them. So a search for the strongest
// entry in a gap can pass over a whole crowd, or answer for it, without looking inside.

part of tree

// Returns the entries whose positions are from `low` to `high` inclusive, in order.
pub fn Tree.between(self, low: Int, high: Int) -> List<Pinnable<K>> {
  claim every entry: Pinnable<K> {
    result.has(entry) == (@holds(entry) and low <= entry.without_pin.position <= high)
  }

  claim is_ascending(result)

  @all_in(Gap<K>.between(low, high, @zoom))
}

// Returns the entries that the other tree doesn't have, in order.
pub fn Tree.difference(self, other: Tree<K>) -> List<Pinnable<K>> {
  claim every entry: Pinnable<K> {
    result.has(entry) == (@holds(entry) and not other.holds(entry))
  }

  claim is_ascending(result)

  @between(Int.min_value(), Int.max_value()).filter(entry => not other.has(entry))
}

// Returns the entries that are in the gap, in order.
pub fn Tree.all_in(self, gap: Gap<K>) -> List<Pinnable<K>> {
  claim every entry: Pinnable<K> {
    result.has(entry) == (@holds(entry) and gap.has(entry.without_pin, @zoom))
  }

  claim is_ascending(result)

  var found = List<Pinnable<K>>()
  if @root is some(root) { root.collect_all_in(gap, edit found, max_height) }
  sort_by_position(edit found)
  found
}

// Adds this node's entries that are in the gap to `found`.
fn Node.collect_all_in(self, gap: Gap<K>, edit found: List<Pinnable<K>>, levels: Height) {
  proved require @height <= levels
  decreases levels
  proved require has_no_repeats(found)
  proved require every earlier in found { not @holds(earlier) }
  claim has_no_repeats(found)
  claim every entry: Pinnable<K> {
    found.has(entry)
      == ((old found).has(entry) or (@holds(entry) and gap.has(entry.without_pin, @zoom)))
  }

  if not gap.may_have_any(@bounds, @zoom) { return }

  prove if @content is :leaf(entries) { has_no_repeats(entries) }
  match @content {
    :leaf(entries) => for entry in entries {
      if gap.has(entry.without_pin, @zoom) { found.push(entry) }
    }
    :fork(left, _, right) => {
      left.collect_all_in(gap, edit found, below(levels))
      right.collect_all_in(gap, edit found, below(levels))
    }
  }
}

// What a search of a gap found, and how many nodes it looked at. That's usually a few dozen, but
// can be all of them.
pub data GapSearch<K: Key + Ordered + Copy + Owned> { entry: Pinnable<K>? = none, visits: Int = 0 }

// Finds the entry that outranks all the others in the gap, or none if the gap has none.
pub fn Tree.strongest_in(self, gap: Gap<K>) -> GapSearch<K> {
  claim if result.entry is some(found) { @holds(found) and gap.has(found.without_pin, @zoom) }
  claim every entry: Pinnable<K> {
    if @holds(entry) and gap.has(entry.without_pin, @zoom) {
      result.entry is some(found) and not entry.outranks(found)
    }
  }

  var search = GapSearch<K> {}
  if @root is some(root) {
    root.find_strongest_in(gap, edit search.entry, edit search.visits, max_height)
  }

  search
}

// Replaces `best` with this node's strongest entry in the gap, if that's stronger.
fn Node.find_strongest_in(
  self,
  gap: Gap<K>,
  edit best: Pinnable<K>?,
  edit visits: Int,
  levels: Height,
) {
  proved require @height <= levels
  decreases levels
  claim best == old best
    or (best is some(found) and @holds(found) and gap.has(found.without_pin, @zoom))
  claim if (old best) is some(rival) { best is some(found) and not rival.outranks(found) }
  claim every entry: Pinnable<K> {
    if @holds(entry) and gap.has(entry.without_pin, @zoom) {
      best is some(found) and not entry.outranks(found)
    }
  }

  visits = visits.saturating_add(1)
  if best is some(rival) and not @strongest.outranks(rival) { return }
  if not gap.may_have_any(@bounds, @zoom) { return }
  if gap.has(@strongest.without_pin, @zoom) {
    best = @strongest
    return
  }

  match @content {
    :leaf(entries) => find_strongest_in_leaf(entries, gap, @zoom, edit best)
    // The stronger side goes first, since what's found there often rules out the other.
    :fork(left, _, right) => if right.strongest.outranks(left.strongest) {
      right.find_strongest_in(gap, edit best, edit visits, below(levels))
      left.find_strongest_in(gap, edit best, edit visits, below(levels))
    } else {
      left.find_strongest_in(gap, edit best, edit visits, below(levels))
      right.find_strongest_in(gap, edit best, edit visits, below(levels))
    }
  }
}

fn find_strongest_in_leaf<K: Key + Ordered + Copy + Owned>(
  entries: [Pinnable<K>],
  gap: Gap<K>,
  zoom: Zoom,
  edit best: Pinnable<K>?,
) {
  claim best == old best
    or (best is some(found) and entries.has(found) and gap.has(found.without_pin, zoom))
  claim if (old best) is some(rival) { best is some(found) and not rival.outranks(found) }
  claim every entry: Pinnable<K> {
    if entries.has(entry) and gap.has(entry.without_pin, zoom) {
      best is some(found) and not entry.outranks(found)
    }
  }

  for entry in entries {
    if best is some(rival) and not entry.outranks(rival) { continue }
    if gap.has(entry.without_pin, zoom) { best = entry }
  }
}

// Of the entries that would hide this one, returns one of those that stand nearest to `target`.
pub fn Tree.nearest_hider(self, entry: Pinnable<K>, target: Int) -> Pinnable<K>? {
  claim if result is some(found) { @holds(found) and found.hides(entry, @zoom) }
  claim every other: Pinnable<K> {
    if @holds(other) and other.hides(entry, @zoom) { result is not none }
  }

  var best: Pinnable<K>? = none
  if @root is some(root) {
    root.find_nearest_hider(entry, target, edit best, max_height)
  }

  best
}

// Replaces `best` with this node's nearest hider of the entry, if that's nearer.
fn Node.find_nearest_hider(
  self,
  entry: Pinnable<K>,
  target: Int,
  edit best: Pinnable<K>?,
  levels: Height,
) {
  proved require @height <= levels
  decreases levels
  claim best == old best or (best is some(found) and @holds(found) and found.hides(entry, @zoom))
  claim every other: Pinnable<K> {
    if @holds(other) and other.hides(entry, @zoom) { best is not none }
  }

  if not (@strongest.outranks(entry) and is_nearer(@footprint, best, target)) { return }
  if not @bounds.may_be_too_close_to(entry.without_pin, @zoom) { return }

  match @content {
    :leaf(entries) => for other in entries {
      if other.hides(entry, @zoom) and is_nearer(Footprint.of(other.without_pin), best, target) {
        best = other
      }
    }
    :fork(left, _, right) => if right.footprint.distance_to(target)
        < left.footprint.distance_to(target) {
      right.find_nearest_hider(entry, target, edit best, below(levels))
      left.find_nearest_hider(entry, target, edit best, below(levels))
    } else {
      left.find_nearest_hider(entry, target, edit best, below(levels))
      right.find_nearest_hider(entry, target, edit best, below(levels))
    }
  }
}

fn is_nearer<K: Key + Ordered + Copy + Owned>(
  group: Footprint,
  best: Pinnable<K>?,
  target: Int,
) -> Bool {
  rival = best else return true
  group.distance_to(target) < Footprint.of(rival.without_pin).distance_to(target)
}

// Lowers `span` just until none of the entries could hide this one, or to 0 if that's impossible.
pub fn Tree.lower_until_unhidden(self, entry: Pinnable<K>, edit span: Int) {
  claim span <= old span
  claim span == old span or any rival: Pinnable<K> {
    @holds(rival) and span == span_unhidden_by(entry, rival, @zoom)
  }

  claim every rival: Pinnable<K> {
    if @holds(rival) and rival.outranks(entry) { span <= span_unhidden_by(entry, rival, @zoom) }
  }

  if @root is some(root) { root.lower_until_unhidden(entry, edit span, max_height) }
}

fn Node.lower_until_unhidden(self, entry: Pinnable<K>, edit span: Int, levels: Height) {
  proved require @height <= levels
  decreases levels
  claim span <= old span
  claim span == old span or any rival: Pinnable<K> {
    @holds(rival) and span == span_unhidden_by(entry, rival, @zoom)
  }

  claim every rival: Pinnable<K> {
    if @holds(rival) and rival.outranks(entry) { span <= span_unhidden_by(entry, rival, @zoom) }
  }

  proof span_apart_suits_each(@footprint, entry, @zoom)
  if not @strongest.outranks(entry)
      or @footprint.span_apart_from(entry.without_pin, @zoom) >= span {
    return
  }

  match @content {
    :leaf(entries) => for rival in entries {
      if rival.outranks(entry) {
        span = min(span, Footprint.of(rival.without_pin).span_apart_from(entry.without_pin, @zoom))
      }
    }
    // The side that may need the smaller span goes first, since that often rules out the other.
    :fork(left, _, right) => if right.footprint.span_apart_from(entry.without_pin, @zoom)
        < left.footprint.span_apart_from(entry.without_pin, @zoom) {
      right.lower_until_unhidden(entry, edit span, below(levels))
      left.lower_until_unhidden(entry, edit span, below(levels))
    } else {
      left.lower_until_unhidden(entry, edit span, below(levels))
      right.lower_until_unhidden(entry, edit span, below(levels))
    }
  }
}

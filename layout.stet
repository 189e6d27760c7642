// Divides a set of entries into the visible and the hidden, and keeps that right as it's edited.
//
// Call a hidden entry *free* if no visible one hides it. Between edits, none is free. An edit can
// free only the new entry, and those in the gap that another leaves by disappearing. So it queues
// the strongest entry of each gap, and takes them strongest first. That order means that each
// decision is final: nothing appears and then disappears in the same edit.
//
// An edit that runs out of its Budget finishes with a *sweep* instead, which goes through all the
// entries once. A sweep only searches the visible tree. Its entries keep their distance, and so are
// in order of position, which keeps a search short.

import ./core/budget { Budget }
import ./core/footprint { span_unhidden_by_is_exact }
import ./core/gap { Gap }
import ./core/order {
  equal_entries_are_identical, has_no_repeats, is_ascending, outranks_is_transitive,
}
import ./core/pinnable { Pinnable }
import ./core/queue { Candidate, Queue }
import ./core/sorting { sort_by_position, sort_strongest_first }
import ./core/zoom { Extent, Zoom }
import ./tree { Tree }

// What an edit did to the visible entries, with their pins. So an entry whose pin changed can be in
// both lists. Each list is in order of position, and then of key.
pub data PinnableChanges<K: Key + Ordered + Copy + Owned> {
  appeared: List<Pinnable<K>> = [],
  disappeared: List<Pinnable<K>> = [],
}

pub type Layout<K: Key + Ordered + Copy + Owned> {
  pub readonly visible: Tree<K>,
  pub readonly hidden: Tree<K>,
}

pub fn Layout.zoom(self) -> Zoom { @visible.zoom }

pub spec fn Layout.holds(self, entry: Pinnable<K>) -> Bool {
  @visible.holds(entry) or @hidden.holds(entry)
}

pub spec fn Layout.size(self) -> Int { @visible.size() + @hidden.size() }

spec fn is_spaced<K: Key + Ordered + Copy + Owned>(tree: Tree<K>) -> Bool {
  every a: Pinnable<K> {
    every b: Pinnable<K> {
      if tree.holds(a) and tree.holds(b) and a != b { not a.is_too_close_to(b, tree.zoom) }
    }
  }
}

// What's true even in the middle of an edit.
spec fn Layout.is_sound(self) -> Bool {
  is_divided = every entry: Pinnable<K> { not (@visible.holds(entry) and @hidden.holds(entry)) }
  has_distinct_keys = every a: Pinnable<K> {
    every b: Pinnable<K> {
      if @holds(a) and @holds(b) and a.without_pin.key == b.without_pin.key { a == b }
    }
  }

  @hidden.zoom == @zoom() and is_divided and has_distinct_keys and is_spaced(@visible)
}

spec fn Layout.is_free(self, entry: Pinnable<K>) -> Bool {
  @hidden.holds(entry)
    and not any other: Pinnable<K> { @visible.holds(other) and other.hides(entry, @zoom()) }
}

// What's true between edits.
pub spec fn Layout.is_settled(self) -> Bool {
  @is_sound() and every entry: Pinnable<K> { not @is_free(entry) }
}

// Whether all the work that remains is in the queue.
spec fn Layout.is_settled_but_for(self, queue: Queue<K>) -> Bool {
  @is_sound()
    and queue.zoom == @zoom()
    and (every entry: Pinnable<K> {
      if @is_free(entry) { queue.covers(entry) }
    })
    and every entry: Pinnable<K> {
      if queue.offers(entry) { @holds(entry) }
    }
}

// Whether the entry was visible before these changes.
spec fn Layout.was_visible(self, entry: Pinnable<K>, changes: PinnableChanges<K>) -> Bool {
  changes.disappeared.has(entry) or (@visible.holds(entry) and not changes.appeared.has(entry))
}

// Whether each of the changes is listed once, and is still in effect.
spec fn Layout.reflects(self, changes: PinnableChanges<K>) -> Bool {
  has_no_repeats(changes.appeared)
    and has_no_repeats(changes.disappeared)
    and (every entry in changes.appeared { @visible.holds(entry) })
    and every entry in changes.disappeared { not @visible.holds(entry) }
}

// Why the rest of the edit can't undo these changes. What has appeared outranks all that's still
// free, and hides what has disappeared.
spec fn Layout.will_keep(self, changes: PinnableChanges<K>) -> Bool {
  (every shown in changes.appeared {
    every entry: Pinnable<K> {
      if @is_free(entry) { shown.outranks(entry) }
    }
  })
    and every entry in changes.disappeared {
      if @holds(entry) {
        any shown in changes.appeared { shown.hides(entry, @zoom()) }
      }
    }
}

pub fn Layout.new(zoom: Zoom) -> Layout<K> {
  claim result.is_settled() and result.size() == 0 and result.zoom() == zoom
  claim every entry: Pinnable<K> { not result.holds(entry) }

  Layout { visible: Tree.new(zoom), hidden: Tree.new(zoom) }
}

// Lays the entries out all at once. They're admitted strongest first, so none is ever displaced.
internal fn Layout.of(take entries: List<Pinnable<K>>, zoom: Zoom) -> Layout<K> {
  proved require entries.all_distinct(entry => entry.without_pin.key)
  claim result.is_settled() and result.size() == entries.size and result.zoom() == zoom
  claim every entry: Pinnable<K> { result.holds(entry) == entries.has(entry) }
  claim Tree.nearest_hider.calls.size <= entries.size

  sort_strongest_first(edit entries)
  var visible = Tree<K>.new(zoom), hidden = List<Pinnable<K>>()
  for at, entry in entries {
    invariant visible.zoom == zoom and visible.size() + hidden.size == at
    invariant every other: Pinnable<K> {
      entries[..at].has(other) == (visible.holds(other) or hidden.has(other))
    }

    invariant has_no_repeats(hidden) and is_spaced(visible)
    invariant every other in hidden {
      any hider: Pinnable<K> { visible.holds(hider) and hider.hides(other, zoom) }
    }

    invariant Tree.nearest_hider.calls.size <= at

    prove every other in entries[..at] { other.outranks(entry) }
    if visible.nearest_hider(entry, entry.without_pin.position) is none {
      visible.add(entry)
    } else {
      hidden.push(entry)
    }
  }

  Layout { visible, hidden: Tree.of(hidden, zoom) }
}

// Returns what's visible here and wasn't `before`, and the reverse.
pub fn Layout.changes_since(self, before: Layout<K>) -> PinnableChanges<K> {
  PinnableChanges {
    appeared: @visible.difference(before.visible),
    disappeared: before.visible.difference(@visible),
  }
}

// Returns all the entries whose positions are from `low` to `high` inclusive, in order.
pub fn Layout.between(self, low: Int, high: Int) -> List<Pinnable<K>> {
  claim if @is_sound() { is_ascending(result) }
  claim every entry: Pinnable<K> {
    result.has(entry) == (@holds(entry) and low <= entry.without_pin.position <= high)
  }

  var found = @visible.between(low, high) + @hidden.between(low, high)
  prove if @is_sound() { has_no_repeats(found) }
  sort_by_position(edit found)
  found
}

// Returns the strongest of the visible entries that hide this one.
pub fn Layout.hider_of(self, entry: Pinnable<K>) -> Pinnable<K>? {
  claim if result is some(hider) { @visible.holds(hider) and hider.hides(entry, @zoom()) }
  claim every other: Pinnable<K> {
    if @visible.holds(other) and other.hides(entry, @zoom()) {
      result is some(hider) and not other.outranks(hider)
    }
  }

  neighbor = try @visible.strongest_in(Gap.around(entry.without_pin)).entry
  if neighbor.outranks(entry) { neighbor } else { none }
}

// Returns the largest span, up to the current one, at which no entry could hide this one.
pub fn Layout.clear_span(self, entry: Pinnable<K>) -> Extent? {
  claim if @is_sound() {
    every trial: Extent {
      (result is some(clear) and trial <= clear)
        == (trial <= @zoom().span and every other: Pinnable<K> {
          if @holds(other) {
            not other.hides(entry, Zoom { width: @zoom().width, span: trial })
          }
        })
    }
  }

  proof span_unhidden_by_is_exact(entry, @zoom())
  var span: Int = @zoom().span
  @visible.lower_until_unhidden(entry, edit span)
  @hidden.lower_until_unhidden(entry, edit span)
  Extent.of(span)
}

// Takes one entry out and puts another in, as a single edit. No entry that stays may have the
// arriving one's key, and the two must differ. The budget only affects how long it takes.
//
// This mustn't be `pub`. Every importer would then have to prove its preconditions again, and with
// an unusual type of key that proof can fail and stop their release.
internal fn Layout.exchange(
  edit self,
  leaving: Pinnable<K>?,
  arriving: Pinnable<K>?,
  budget: Budget,
) -> PinnableChanges<K> {
  proved require @is_settled() and @size() < Size.max_items()
  proved require if arriving is some(entry) {
    leaving != entry and every other: Pinnable<K> {
      if @holds(other) and other.without_pin.key == entry.without_pin.key { leaving == other }
    }
  }

  claim @is_settled() and @zoom() == (old self).zoom()
  claim @size()
    == (old self).size()
      + Int(arriving is not none)
      - Int(leaving is some(entry) and (old self).holds(entry))
  claim every entry: Pinnable<K> {
    @holds(entry) == (arriving == entry or ((old self).holds(entry) and leaving != entry))
  }

  claim every entry: Pinnable<K> {
    result.appeared.has(entry) == (@visible.holds(entry) and not (old @visible).holds(entry))
  }

  claim every entry: Pinnable<K> {
    result.disappeared.has(entry) == ((old @visible).holds(entry) and not @visible.holds(entry))
  }

  claim is_ascending(result.appeared) and is_ascending(result.disappeared)
  claim Tree.nearest_hider.calls.size <= budget.max_candidates + (old self).size() + 1

  var queue = Queue<K>.new(@zoom(), budget), changes = PinnableChanges<K> {}
  if leaving is some(entry) { @withdraw(entry, edit queue, edit changes) }
  if arriving is some(entry) {
    @hidden.add(entry)
    queue.push(Candidate { entry, gap: none })
  }

  spec start = self
  for taken in 0..budget.max_candidates {
    invariant @is_settled_but_for(queue) and @size() == start.size() and @zoom() == start.zoom()
    invariant every entry: Pinnable<K> { @holds(entry) == start.holds(entry) }
    invariant @reflects(changes) and @will_keep(changes)
    invariant every entry: Pinnable<K> {
      @was_visible(entry, changes) == (old @visible).holds(entry)
    }

    invariant Tree.nearest_hider.calls.size <= taken

    if queue.is_out_of_budget() { break }
    candidate = queue.pop() else break
    @decide(candidate, edit queue, edit changes)
  }

  if queue.is_out_of_budget() or not queue.is_empty() { @sweep(edit changes) }

  sort_by_position(edit changes.appeared)
  sort_by_position(edit changes.disappeared)
  changes
}

fn Layout.withdraw(
  edit self,
  entry: Pinnable<K>,
  edit queue: Queue<K>,
  edit changes: PinnableChanges<K>,
) {
  proved require @is_settled() and queue.zoom == @zoom()
  proved require every other: Pinnable<K> { not queue.offers(other) }
  claim @is_settled_but_for(queue) and @zoom() == (old self).zoom()
  claim every other: Pinnable<K> {
    @holds(other) == ((old self).holds(other) and other != entry)
  }

  claim @size() == (old self).size() - Int((old self).holds(entry))
  claim changes.appeared == old changes.appeared
  claim changes.disappeared
    == old changes.disappeared + if (old @visible).holds(entry) { [entry] } else { [] }
  claim every other: Pinnable<K> {
    @visible.holds(other) == ((old @visible).holds(other) and other != entry)
  }

  if @visible.has(entry) {
    @visible.remove(entry)
    changes.disappeared.push(entry)
    queue.add_gap(@hidden, Gap.around(entry.without_pin))
  } else {
    @hidden.remove(entry)
  }
}

// Shows the candidate if it's free. Either it or its hider then rules out part of its gap.
fn Layout.decide(
  edit self,
  candidate: Candidate<K>,
  edit queue: Queue<K>,
  edit changes: PinnableChanges<K>,
) {
  proved require @is_sound() and @holds(candidate.entry) and @size() <= Size.max_items()
  proved require queue.zoom == @zoom()
  proved require @reflects(changes) and @will_keep(changes)
  proved require every entry: Pinnable<K> {
    if @is_free(entry) { not entry.outranks(candidate.entry) }
  }

  proved require every entry: Pinnable<K> {
    if queue.offers(entry) { @holds(entry) }
  }

  proved require every entry: Pinnable<K> {
    if @is_free(entry) { candidate.covers(entry, @zoom()) or queue.covers(entry) }
  }

  claim @is_settled_but_for(queue) and @size() == (old self).size() and @zoom() == (old self).zoom()
  claim every entry: Pinnable<K> { @holds(entry) == (old self).holds(entry) }
  claim @reflects(changes) and @will_keep(changes)
  claim every entry: Pinnable<K> {
    @was_visible(entry, changes) == (old self).was_visible(entry, old changes)
  }

  claim Tree.nearest_hider.calls.size <= 1

  // The gap's entries all crowd its center, so the hider that's nearest to it rules out the most.
  // The strongest hider may rule out just this one.
  target = candidate.gap?.center?.position else candidate.entry.without_pin.position
  hider = @visible.nearest_hider(candidate.entry, target)

  // Gaps can overlap, so another of them may have shown this entry already.
  if hider is none and @hidden.has(candidate.entry) {
    displaced = @show(candidate.entry, edit changes)
    for at, weaker in displaced {
      invariant queue.grew_from(old queue, @hidden)
      invariant every entry: Pinnable<K> {
        if @is_free(entry) and any done in displaced[..at] { done.hides(entry, @zoom()) } {
          queue.covers(entry)
        }
      }

      queue.add_remainder(@hidden, Gap.around(weaker.without_pin), candidate.entry)
    }
  }

  if candidate.gap is some(gap) {
    wall = hider else candidate.entry

    // The wall outranks what's still free behind the candidate, so none of that is too close to it.
    prove @visible.holds(wall) and (wall == candidate.entry or wall.outranks(candidate.entry))
    prove every entry: Pinnable<K> {
      if @is_free(entry) and not entry.outranks(candidate.entry) { wall.outranks(entry) }
    } by {
      equal_entries_are_identical<K>()
      outranks_is_transitive(candidate.entry)
    }

    prove every entry: Pinnable<K> {
      if @is_free(entry) and not queue.covers(entry) {
        gap.has(entry.without_pin, @zoom()) and not wall.is_too_close_to(entry, @zoom())
      }
    }

    queue.add_remainder(@hidden, gap, wall)
  }
}

// Shows each entry that's free, strongest first.
fn Layout.sweep(edit self, edit changes: PinnableChanges<K>) {
  proved require @is_sound() and @size() <= Size.max_items()
  proved require @reflects(changes) and @will_keep(changes)
  claim @is_settled() and @size() == (old self).size() and @zoom() == (old self).zoom()
  claim every entry: Pinnable<K> { @holds(entry) == (old self).holds(entry) }
  claim @reflects(changes)
  claim every entry: Pinnable<K> {
    @was_visible(entry, changes) == (old self).was_visible(entry, old changes)
  }

  claim Tree.nearest_hider.calls.size <= (old self).size()

  var ranked = @between(Int.min_value(), Int.max_value())
  prove ranked.size <= @size() by {
    pigeonhole(ranked, entry => entry, @visible.entries() + @hidden.entries())
  }

  sort_strongest_first(edit ranked)
  for at, candidate in ranked {
    invariant @is_sound() and @size() == (old self).size() and @zoom() == (old self).zoom()
    invariant every entry: Pinnable<K> { @holds(entry) == (old self).holds(entry) }
    invariant @reflects(changes) and @will_keep(changes)
    invariant every entry: Pinnable<K> {
      @was_visible(entry, changes) == (old self).was_visible(entry, old changes)
    }

    invariant every done in 0..at { not @is_free(ranked[done]) }
    invariant Tree.nearest_hider.calls.size <= at

    if @hidden.has(candidate)
        and @visible.nearest_hider(candidate, candidate.without_pin.position) is none {
      _ = @show(candidate, edit changes)
    }
  }
}

// Shows a free entry. Hides the weaker ones that are in its way, and returns them.
fn Layout.show(
  edit self,
  entry: Pinnable<K>,
  edit changes: PinnableChanges<K>,
) -> List<Pinnable<K>> {
  proved require @is_sound() and @is_free(entry) and @size() <= Size.max_items()
  proved require every other: Pinnable<K> {
    if @is_free(other) { not other.outranks(entry) }
  }

  proved require @reflects(changes) and @will_keep(changes)
  claim @is_sound()
    and @visible.holds(entry)
    and @size() == (old self).size()
    and @zoom() == (old self).zoom()
  claim changes.appeared == old changes.appeared + [entry]
  claim @reflects(changes) and @will_keep(changes)
  claim every other: Pinnable<K> {
    @was_visible(other, changes) == (old self).was_visible(other, old changes)
  }

  claim every other: Pinnable<K> { @holds(other) == (old self).holds(other) }
  claim every other: Pinnable<K> {
    if @is_free(other) {
      (old self).is_free(other) or any weaker in result { weaker.hides(other, @zoom()) }
    }
  }

  proof equal_entries_are_identical<K>()
  displaced = @visible.all_in(Gap.around(entry.without_pin))
  prove every weaker in displaced { entry.hides(weaker, @zoom()) }

  // So whatever they were hiding is weaker than this entry too.
  prove every weaker in displaced {
    every other: Pinnable<K> {
      if weaker.outranks(other) { entry.outranks(other) }
    }
  }

  for at, weaker in displaced {
    invariant @size() == (old self).size()
    invariant @zoom() == (old self).zoom() and @hidden.zoom == @zoom()
    invariant every other: Pinnable<K> {
      @visible.holds(other) == ((old @visible).holds(other) and not displaced[..at].has(other))
    }

    invariant every other: Pinnable<K> {
      @hidden.holds(other) == ((old @hidden).holds(other) or displaced[..at].has(other))
    }

    @visible.remove(weaker)
    @hidden.add(weaker)
  }

  @hidden.remove(entry)
  @visible.add(entry)
  changes.appeared.push(entry)
  changes.disappeared.extend(displaced)
  prove every other: Pinnable<K> {
    if @is_free(other) {
      (old self).is_free(other) or any weaker in displaced { weaker.hides(other, @zoom()) }
    }
  }

  prove every other: Pinnable<K> {
    if @is_free(other) { entry.outranks(other) }
  }

  prove every shown in old changes.appeared { shown.outranks(entry) }
  prove every shown in changes.appeared {
    every other: Pinnable<K> {
      if @is_free(other) { shown.outranks(other) }
    }
  } by {
    outranks_is_transitive(entry)
  }

  displaced
}

// The hidden entries that an edit has yet to consider, strongest first. A whole gap takes one place
// in the queue, however many entries are in it.
//
// Its searches are charged to the edit's Budget, and it makes no more once that's spent.

import ./budget { Budget }
import ./gap { Gap }
import ./pinnable { Pinnable }
import ./zoom { Zoom }
import ../tree { Tree }

// An entry that may have to appear. If it's the strongest in a gap, the others wait behind it.
pub data Candidate<K: Key + Ordered + Copy + Owned> { entry: Pinnable<K>, gap: Gap<K>? }

fn Candidate.goes_before(self, other: Candidate<K>) -> Bool { @entry.outranks(other.entry) }

pub type Queue<K: Key + Ordered + Copy + Owned> {
  pub readonly zoom: Zoom,
  heap: Heap<Candidate<K>>,
  budget: Budget,
}
  claim is_heap(@heap.items(), (a, b) => a.goes_before(b))

// Whether it has stopped searching. If so, any entry may be missing from it, and only a sweep can
// finish the edit.
pub fn Queue.is_out_of_budget(self) -> Bool { not @budget.allows_search() }

// Whether the entry is this candidate, or waits behind it.
pub spec fn Candidate.covers(self, entry: Pinnable<K>, zoom: Zoom) -> Bool {
  entry == @entry
    or (@gap is some(gap) and gap.has(entry.without_pin, zoom) and not entry.outranks(@entry))
}

// Whether the edit is still going to consider the entry, by a candidate or by sweeping.
pub spec fn Queue.covers(self, entry: Pinnable<K>) -> Bool {
  opaque
  @is_out_of_budget() or any candidate in @heap.items() { candidate.covers(entry, @zoom) }
}

// Whether the entry is itself one of the candidates.
pub spec fn Queue.offers(self, entry: Pinnable<K>) -> Bool {
  opaque
  any candidate in @heap.items() { candidate.entry == entry }
}

// Whether the queue has lost nothing since `before`, and has gained only entries of `hidden`.
pub spec fn Queue.grew_from(self, before: Queue<K>, hidden: Tree<K>) -> Bool {
  @zoom == before.zoom
    and (every entry: Pinnable<K> {
      if before.covers(entry) { @covers(entry) }
    })
    and every entry: Pinnable<K> {
      if @offers(entry) { before.offers(entry) or hidden.holds(entry) }
    }
}

pub fn Queue.new(zoom: Zoom, budget: Budget) -> Queue<K> {
  claim result.zoom == zoom
  claim every entry: Pinnable<K> { not result.offers(entry) }

  Queue { zoom, heap: Heap(), budget }
}

pub fn Queue.is_empty(self) -> Bool {
  claim if result and not @is_out_of_budget() {
    every entry: Pinnable<K> { not @covers(entry) }
  }

  @heap.peek() is none
}

pub fn Queue.push(edit self, take candidate: Candidate<K>) {
  claim every entry: Pinnable<K> {
    if (old self).covers(entry) or candidate.covers(entry, @zoom) { @covers(entry) }
  }

  claim every entry: Pinnable<K> {
    if @offers(entry) { (old self).offers(entry) or entry == candidate.entry }
  }

  @heap.push(candidate, (a, b) => a.goes_before(b))
}

pub fn Queue.pop(edit self) -> Candidate<K>? {
  claim if result is some(first) { (old self).offers(first.entry) }
  claim every entry: Pinnable<K> {
    if (old self).covers(entry) and not @is_out_of_budget() {
      result is some(first)
        and not entry.outranks(first.entry)
        and (first.covers(entry, @zoom) or @covers(entry))
    }
  }

  claim every entry: Pinnable<K> {
    if @offers(entry) { (old self).offers(entry) }
  }

  @heap.pop((a, b) => a.goes_before(b))
}

// Queues the hidden entries that are in the gap.
pub fn Queue.add_gap(edit self, hidden: Tree<K>, take gap: Gap<K>) {
  claim @grew_from(old self, hidden)
  claim every entry: Pinnable<K> {
    if hidden.zoom == @zoom and hidden.holds(entry) and gap.has(entry.without_pin, @zoom) {
      @covers(entry)
    }
  }

  if @is_out_of_budget() { return }

  search = hidden.strongest_in(gap)
  @budget.pay_for_search(search.visits)
  if search.entry is some(entry) { @push(Candidate { entry, gap }) }
}

// Queues the hidden entries that are in the gap, apart from those that are too close to `wall`.
pub fn Queue.add_remainder(edit self, hidden: Tree<K>, gap: Gap<K>, wall: Pinnable<K>) {
  claim @grew_from(old self, hidden)
  claim every entry: Pinnable<K> {
    if hidden.zoom == @zoom
        and hidden.holds(entry)
        and gap.has(entry.without_pin, @zoom)
        and not wall.is_too_close_to(entry, @zoom) {
      @covers(entry)
    }
  }

  (before, after) = gap.split_at(wall.without_pin, @zoom)
  @add_gap(hidden, before)
  @add_gap(hidden, after)
}

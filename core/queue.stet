// The hidden entries that an edit has yet to consider, strongest first. A whole gap takes one place
// in the queue, however many entries are in it.

import ./entry { Entry }
import ./gap { Gap }
import ./tree { Tree }

// An entry that may have to appear. If it's the strongest in a gap, the others wait behind it.
pub data Candidate<K: Key + Ordered + Copy + Owned> { entry: Entry<K>, gap: Gap<K>? }

fn Candidate.goes_before(self, other: Candidate<K>) -> Bool { @entry.outranks(other.entry) }

pub type Queue<K: Key + Ordered + Copy + Owned> { heap: Heap<Candidate<K>> }

pub fn Queue.new() -> Queue<K> { Queue { heap: Heap() } }

pub fn Queue.push(edit self, take candidate: Candidate<K>) {
  @heap.push(candidate, (a, b) => a.goes_before(b))
}

pub fn Queue.pop(edit self) -> Candidate<K>? { @heap.pop((a, b) => a.goes_before(b)) }

// Queues the hidden entries that are in the gap.
pub fn Queue.add_gap(edit self, hidden: Tree<K>, take gap: Gap<K>) {
  if hidden.strongest_in(gap) is some(entry) { @push(Candidate { entry, gap }) }
}

// Queues the hidden entries that are in the gap, apart from those that are too close to `wall`.
pub fn Queue.add_remainder(edit self, hidden: Tree<K>, gap: Gap<K>, wall: Entry<K>) {
  (before, after) = gap.split_at(wall)
  @add_in_halves(hidden, before)
  @add_in_halves(hidden, after)
}

// A search may have to look at every entry between a gap's ends. If each wall took only a sliver
// off the gap, that would make an edit quadratic. Halving limits how often an entry is looked at.
fn Queue.add_in_halves(edit self, hidden: Tree<K>, gap: Gap<K>) {
  (lower, upper) = gap.halves()
  @add_gap(hidden, lower)
  @add_gap(hidden, upper)
}

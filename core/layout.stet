// Divides a set of entries into the visible and the hidden, and keeps that right as it's edited.
//
// Call a hidden entry *free* if no visible one hides it. Between edits, none is free. An edit can
// free only the new entry, and those in the gap that another leaves by disappearing. So it queues
// the strongest entry of each gap, and takes them strongest first. That order means that each
// decision is final: nothing appears and then disappears in the same edit.

import ./entry { Entry }
import ./gap { Gap }
import ./queue { Candidate, Queue }
import ./tree { Tree }

// What an edit did to the visible entries. Each list is in order of position, and then of key.
pub data Changes<K: Key + Ordered + Copy + Owned> {
  appeared: List<Entry<K>> = [],
  disappeared: List<Entry<K>> = [],
}

pub type Layout<K: Key + Ordered + Copy + Owned> {
  pub readonly visible: Tree<K>,
  pub readonly hidden: Tree<K>,
}

pub fn Layout.new() -> Layout<K> { Layout { visible: Tree.new(), hidden: Tree.new() } }

// Returns the strongest of the visible entries that hide this one.
pub fn Layout.hider_of(self, entry: Entry<K>) -> Entry<K>? {
  neighbor = try @visible.strongest_in(Gap.around(entry))
  if neighbor.outranks(entry) { neighbor } else { none }
}

// Takes one entry out and puts another in, as a single edit. No entry that stays may have the
// arriving one's key, and the two must differ.
pub fn Layout.exchange(edit self, leaving: Entry<K>?, arriving: Entry<K>?) -> Changes<K> {
  var queue = Queue<K>.new(), changes = Changes<K> {}
  if leaving is some(entry) { @withdraw(entry, edit queue, edit changes) }
  if arriving is some(entry) {
    @hidden.add(entry)
    queue.push(Candidate { entry, gap: none })
  }

  while queue.pop() is some(candidate) { @decide(candidate, edit queue, edit changes) }

  changes.appeared.sort()
  changes.disappeared.sort()
  changes
}

fn Layout.withdraw(edit self, entry: Entry<K>, edit queue: Queue<K>, edit changes: Changes<K>) {
  if @visible.has(entry) {
    @visible.remove(entry)
    changes.disappeared.push(entry)
    queue.add_gap(@hidden, Gap.around(entry))
  } else {
    @hidden.remove(entry)
  }
}

// Shows the candidate if it's free. Either it or its hider then rules out part of its gap.
fn Layout.decide(
  edit self,
  candidate: Candidate<K>,
  edit queue: Queue<K>,
  edit changes: Changes<K>,
) {
  hider = @hider_of(candidate.entry)

  // Gaps can overlap, so another of them may have shown this entry already.
  if hider is none and @hidden.has(candidate.entry) {
    @show(candidate.entry, edit queue, edit changes)
  }

  if candidate.gap is some(gap) {
    queue.add_remainder(@hidden, gap, hider else candidate.entry)
  }
}

// Shows a free entry, and hides the weaker ones that are in its way.
fn Layout.show(edit self, entry: Entry<K>, edit queue: Queue<K>, edit changes: Changes<K>) {
  while @visible.strongest_in(Gap.around(entry)) is some(weaker) {
    @visible.remove(weaker)
    @hidden.add(weaker)
    changes.disappeared.push(weaker)
    queue.add_remainder(@hidden, Gap.around(weaker), entry)
  }

  @hidden.remove(entry)
  @visible.add(entry)
  changes.appeared.push(entry)
}

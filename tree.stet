// A set of entries, in Z-order at one zoom. It's an AVL tree whose leaves each hold a short sorted
// list.
//
// Each node knows its entries' bounds and the strongest of them. So a search for the strongest
// entry in a gap can pass over a whole crowd, or answer for it, without looking inside.

import ./core/bounds { Bounds }
import ./core/entry { is_ascending }
import ./core/footprint { Footprint, clear_span_suits_each, safe_span }
import ./core/gap { Gap }
import ./core/pinnable {
  Pinnable, beating_the_stronger_beats_both, entries_can_be_sorted, equal_entries_are_identical,
  has_no_repeats, sorted_entries_ascend,
}
import ./core/z_order {
  any_entry_partitions, entries_can_be_z_ordered, first_is_least, is_z_ordered, precedes,
  precedes_across, precedes_is_transitive,
}
import ./core/zoom { Zoom }

// A leaf is split when it grows to this size.
const full_leaf = 16

pub type Tree<K: Key + Ordered + Copy + Owned> { pub readonly zoom: Zoom, root: Node<K>? }
  claim if @root is some(root) { root.zoom == @zoom }

// A balanced tree this tall would have more than `Size.max_items()` entries.
const max_height = 98

type Height = Int where 0 <= it <= max_height

// Each recursion counts down its `levels`, since the proof that it fits on the stack can't use a
// Node's claims. A `where` on Node would do instead, but made edits a fifth slower.
fn below(levels: Height) -> Height {
  proved require levels > 0

  levels - 1
}

// A node is never empty.
type Node<K: Key + Ordered + Copy + Owned> {
  height: Height,
  zoom: Zoom,
  bounds: Bounds,
  footprint: Footprint,
  strongest: Pinnable<K>,
  content: Content<K>,
}
  // The node is in order, and balanced.
  claim match @content {
    :leaf(entries) => @height == 0 and is_z_ordered(entries, @zoom)
    :fork(left, divider, right) => @height == max(left.height, right.height) + 1
      and -1 <= left.height - right.height <= 1
      and left.zoom == @zoom
      and divides(left, divider, right)
  }
  // What it knows about its entries is never out of date.
  claim @content.holds(@strongest)
  claim every entry: Pinnable<K> {
    if @content.holds(entry) {
      @bounds.has(entry.without_pin, @zoom)
        and @footprint.has(entry.without_pin)
        and not entry.outranks(@strongest)
    }
  }

// A fork's left node has the entries that precede its divider, and its right node has the rest.
type Content<K: Key + Ordered + Copy + Owned> =
  | leaf(List<Pinnable<K>>)
  | fork(Node<K>, Pinnable<K>, Node<K>)

pub spec fn Tree.holds(self, entry: Pinnable<K>) -> Bool {
  @root is some(root) and root.holds(entry)
}

spec fn Node.holds(self, entry: Pinnable<K>) -> Bool { @content.holds(entry) }

spec fn Content.holds(self, entry: Pinnable<K>) -> Bool {
  match self {
    :leaf(entries) => entries.has(entry)
    :fork(left, _, right) => left.content.holds(entry) or right.content.holds(entry)
  }
}

pub spec fn Tree.size(self) -> Int {
  claim result >= 0

  if @root is some(root) { root.size() } else { 0 }
}

spec fn Node.size(self) -> Int { @content.size() }

spec fn Content.size(self) -> Int {
  claim result >= 0

  match self {
    :leaf(entries) => entries.size
    :fork(left, _, right) => left.content.size() + right.content.size()
  }
}

pub spec fn Tree.entries(self) -> [Pinnable<K>] {
  claim every entry: Pinnable<K> { result.has(entry) == @holds(entry) }
  claim result.size == @size()

  if @root is some(root) { root.content.entries() } else { [] }
}

spec fn Content.entries(self) -> [Pinnable<K>] {
  claim every entry: Pinnable<K> { result.has(entry) == @holds(entry) }
  claim result.size == @size()

  match self {
    :leaf(entries) => entries
    :fork(left, _, right) => left.content.entries() + right.content.entries()
  }
}

// Both sides of a fork are at most two levels shorter, so every two levels double the entries.
proof fn height_needs_entries<K: Key + Ordered + Copy + Owned>(node: Node<K>) {
  claim node.size() >= 1 << (node.height / 2)

  if node.content is :fork(left, _, right) {
    height_needs_entries(left)
    height_needs_entries(right)
  }
}

spec fn divides<K: Key + Ordered + Copy + Owned>(
  left: Node<K>,
  divider: Pinnable<K>,
  right: Node<K>,
) -> Bool {
  left.zoom == right.zoom
    and (every entry: Pinnable<K> {
      if left.holds(entry) { precedes(entry, divider, left.zoom) }
    })
    and every entry: Pinnable<K> {
      if right.holds(entry) { not precedes(entry, divider, left.zoom) }
    }
}

// Of three nodes in a row, either divider parts the first from the last.
proof fn dividers_are_in_order<K: Key + Ordered + Copy + Owned>(
  left: Node<K>,
  first: Pinnable<K>,
  middle: Node<K>,
  second: Pinnable<K>,
  right: Node<K>,
) {
  require divides(left, first, middle), divides(middle, second, right)
  claim divides(left, first, right) and divides(left, second, right)

  // The middle node has an entry, so the first divider precedes the second.
  precedes_across(first, middle.strongest, second, middle.zoom)

  // A key that holds a list needs this spelled out.
  equal_entries_are_identical<K>()

  // So whatever precedes the first divider precedes the second too.
  precedes_is_transitive(first, second, middle.zoom)
}

pub fn Tree.new(zoom: Zoom) -> Tree<K> {
  claim every entry: Pinnable<K> { not result.holds(entry) }
  claim result.size() == 0 and result.zoom == zoom

  Tree { zoom, root: none }
}

// Builds a tree all at once, which is much faster than adding its entries one at a time.
internal fn Tree.of(take entries: List<Pinnable<K>>, zoom: Zoom) -> Tree<K> {
  proved require has_no_repeats(entries)
  claim every entry: Pinnable<K> { result.holds(entry) == entries.has(entry) }
  claim result.size() == entries.size and result.zoom == zoom

  if entries.is_empty() { return Tree.new(zoom) }

  // Without this, an importer's proof fails for some keys that hold a list.
  proof {
    equal_entries_are_identical<K>()
    entries_can_be_z_ordered(entries, zoom)
  }

  entries.sort_with((a, b) => precedes(a, b, zoom))
  Tree { zoom, root: Node.of(entries, zoom, max_height) }
}

// Adds the entry, unless it's in the tree already. Like Layout.exchange, this mustn't be `pub`.
internal fn Tree.add(edit self, entry: Pinnable<K>) {
  proved require @size() <= Size.max_items()
  claim every other: Pinnable<K> { @holds(other) == ((old self).holds(other) or other == entry) }
  claim @size() == (old self).size() + Int(not (old self).holds(entry))

  proof if @root is some(root) { height_needs_entries(root) }
  @root = match @root.take() {
    some(root) => root.with_entry(entry, max_height)
    none => Node.leaf([entry], @zoom)
  }
}

// Removes the entry, if it's in the tree.
pub fn Tree.remove(edit self, entry: Pinnable<K>) {
  claim every other: Pinnable<K> {
    @holds(other) == ((old self).holds(other) and other != entry)
  }

  claim @size() == (old self).size() - Int((old self).holds(entry))

  if @root.take() is some(root) { @root = root.without(entry, max_height) }
}

pub fn Tree.has(self, entry: Pinnable<K>) -> Bool {
  claim result == @holds(entry)

  @root is some(root) and root.has(entry, max_height)
}

// Returns the entries whose positions are from `low` to `high` inclusive, in order.
pub fn Tree.between(self, low: Int, high: Int) -> List<Pinnable<K>> {
  claim every entry: Pinnable<K> {
    result.has(entry) == (@holds(entry) and low <= entry.without_pin.position <= high)
  }

  claim is_ascending(result)

  @all_in(Gap<K>.between(low, high, @zoom))
}

// Returns the entries that the other tree doesn't have, in order.
pub fn Tree.difference(self, other: Tree<K>) -> List<Pinnable<K>> {
  claim every entry: Pinnable<K> {
    result.has(entry) == (@holds(entry) and not other.holds(entry))
  }

  claim is_ascending(result)

  @between(Int.min_value(), Int.max_value()).filter(entry => not other.has(entry))
}

// Returns the entries that are in the gap, in order.
pub fn Tree.all_in(self, gap: Gap<K>) -> List<Pinnable<K>> {
  claim every entry: Pinnable<K> {
    result.has(entry) == (@holds(entry) and gap.has(entry.without_pin, @zoom))
  }

  claim is_ascending(result)

  var found = List<Pinnable<K>>()
  if @root is some(root) { root.collect(gap, edit found, max_height) }
  proof entries_can_be_sorted(found)
  found.sort()

  // Without this, an importer's proof fails for some keys that hold a list.
  proof {
    equal_entries_are_identical<K>()
    sorted_entries_ascend(found)
  }

  found
}

// Returns the entry that outranks all the others in the gap, or none if the gap has none. It
// counts each node that it looks at in `visits`. That's usually a few dozen, but can be all of
// them.
pub fn Tree.strongest_in(self, gap: Gap<K>, edit visits: Int) -> Pinnable<K>? {
  claim if result is some(found) { @holds(found) and gap.has(found.without_pin, @zoom) }
  claim every entry: Pinnable<K> {
    if @holds(entry) and gap.has(entry.without_pin, @zoom) {
      result is some(found) and not entry.outranks(found)
    }
  }

  var best: Pinnable<K>? = none
  if @root is some(root) { root.search(gap, edit best, edit visits, max_height) }
  best
}

// Of the entries that would hide this one, returns one of those that stand nearest to `target`.
pub fn Tree.nearest_hider(self, entry: Pinnable<K>, target: Int) -> Pinnable<K>? {
  claim if result is some(found) { @holds(found) and found.hides(entry, @zoom) }
  claim every other: Pinnable<K> {
    if @holds(other) and other.hides(entry, @zoom) { result is not none }
  }

  var best: Pinnable<K>? = none
  if @root is some(root) { root.search_hiders(entry, target, edit best, max_height) }
  best
}

// Lowers `span` just until none of the entries could hide this one, or to 0 if that's impossible.
pub fn Tree.narrow_span(self, entry: Pinnable<K>, edit span: Int) {
  claim span <= old span
  claim span == old span
    or any rival: Pinnable<K> { @holds(rival) and span == safe_span(entry, rival, @zoom) }
  claim every rival: Pinnable<K> {
    if @holds(rival) and rival.outranks(entry) { span <= safe_span(entry, rival, @zoom) }
  }

  if @root is some(root) { root.narrow_span(entry, edit span, max_height) }
}

// The most entries that fit in a node of this height.
spec fn capacity(height: Int) -> Int {
  if height <= 0 { full_leaf - 1 } else { (full_leaf - 1) * (1 << height) }
}

// Halves the entries until they fit in leaves, so the node is as short as it can be.
fn Node.of(entries: [Pinnable<K>], zoom: Zoom, levels: Height) -> Node<K> {
  require entries.size > 0
  proved require is_z_ordered(entries, zoom) and entries.size <= capacity(levels)
  decreases levels
  claim every entry: Pinnable<K> { result.holds(entry) == entries.has(entry) }
  claim result.height <= levels and result.size() == entries.size and result.zoom == zoom
  claim entries.size <= capacity(result.height)
  claim result.height == 0 or entries.size > capacity(result.height - 1)

  if entries.size < full_leaf { return Node.leaf(entries, zoom) }
  half = entries.size / 2
  left = Node.of(entries[..half], zoom, below(levels))
  right = Node.of(entries[half..], zoom, below(levels))
  proof first_is_least(entries[half..], zoom)
  Node.fork(left, entries[half], right)
}

fn Node.leaf(take entries: List<Pinnable<K>>, zoom: Zoom) -> Node<K> {
  require entries.size > 0
  proved require is_z_ordered(entries, zoom)
  claim every entry: Pinnable<K> { result.holds(entry) == entries.has(entry) }
  claim result.height == 0 and result.size() == entries.size and result.zoom == zoom

  // This keeps the search short for an importer, who has none of the saved proofs.
  proof equal_entries_are_identical<K>()
  var bounds = Bounds.of(entries[0].without_pin, zoom)
  var footprint = Footprint.of(entries[0].without_pin)
  var strongest = 0
  for at, entry in entries {
    // What the node will claim of all its entries is true of those so far.
    invariant every done in 0..at {
      bounds.has(entries[done].without_pin, zoom)
        and footprint.has(entries[done].without_pin)
        and not entries[done].outranks(entries[strongest])
    }

    bounds = bounds.hull(Bounds.of(entry.without_pin, zoom))
    footprint = footprint.hull(Footprint.of(entry.without_pin))
    if entry.outranks(entries[strongest]) { strongest = at }
  }

  // The node's claim goes by entry, and not by index.
  prove every entry: Pinnable<K> {
    if entries.has(entry) { not entry.outranks(entries[strongest]) }
  }

  Node {
    height: 0,
    zoom,
    bounds,
    footprint,
    strongest: entries[strongest],
    content: :leaf(entries),
  }
}

fn Node.fork(take left: Node<K>, take divider: Pinnable<K>, take right: Node<K>) -> Node<K> {
  proved require divides(left, divider, right) and -1 <= left.height - right.height <= 1
  proved require max(left.height, right.height) < max_height
  claim every entry: Pinnable<K> {
    result.holds(entry) == (left.holds(entry) or right.holds(entry))
  }

  claim result.size() == left.size() + right.size() and result.zoom == left.zoom
  claim result.height == max(left.height, right.height) + 1

  // Without this, the node's claims need a long search for some keys.
  proof beating_the_stronger_beats_both(left.strongest, right.strongest)
  Node {
    height: max(left.height, right.height) + 1,
    zoom: left.zoom,
    bounds: left.bounds.hull(right.bounds),
    footprint: left.footprint.hull(right.footprint),
    strongest: if right.strongest.outranks(left.strongest) {
      right.strongest
    } else {
      left.strongest
    },
    content: :fork(left, divider, right),
  }
}

// Makes a fork, and rotates it if one side is two levels taller than the other.
fn Node.balanced(take left: Node<K>, take divider: Pinnable<K>, take right: Node<K>) -> Node<K> {
  spec taller = max(old left.height, old right.height)

  proved require divides(left, divider, right) and -2 <= left.height - right.height <= 2
  proved require max(left.height, right.height) < max_height
  claim every entry: Pinnable<K> {
    result.holds(entry) == (left.holds(entry) or right.holds(entry))
  }

  claim result.size() == left.size() + right.size() and result.zoom == left.zoom
  claim taller <= result.height <= taller + 1
  claim if -1 <= left.height - right.height <= 1 { result.height == taller + 1 }

  if left.height > right.height + 1 { return Node.rotated_right(left, divider, right) }
  if right.height > left.height + 1 { return Node.rotated_left(left, divider, right) }
  Node.fork(left, divider, right)
}

fn Node.rotated_right(
  take left: Node<K>,
  take divider: Pinnable<K>,
  take right: Node<K>,
) -> Node<K> {
  proved require divides(left, divider, right) and left.height == right.height + 2
  proved require left.height < max_height
  claim every entry: Pinnable<K> {
    result.holds(entry) == (left.holds(entry) or right.holds(entry))
  }

  claim result.size() == left.size() + right.size() and result.zoom == left.zoom
  claim left.height <= result.height <= left.height + 1

  (outer, first, inner) = left.into_parts()
  if outer.height >= inner.height {
    return Node.fork(outer, first, Node.fork(inner, divider, right))
  }

  (inner_left, middle, inner_right) = inner.into_parts()
  proof dividers_are_in_order(outer, first, inner_left, middle, inner_right)
  proof dividers_are_in_order(inner_left, middle, inner_right, divider, right)
  Node.fork(Node.fork(outer, first, inner_left), middle, Node.fork(inner_right, divider, right))
}

fn Node.rotated_left(
  take left: Node<K>,
  take divider: Pinnable<K>,
  take right: Node<K>,
) -> Node<K> {
  proved require divides(left, divider, right) and right.height == left.height + 2
  proved require right.height < max_height
  claim every entry: Pinnable<K> {
    result.holds(entry) == (left.holds(entry) or right.holds(entry))
  }

  claim result.size() == left.size() + right.size() and result.zoom == left.zoom
  claim right.height <= result.height <= right.height + 1

  (inner, last, outer) = right.into_parts()
  if outer.height >= inner.height {
    return Node.fork(Node.fork(left, divider, inner), last, outer)
  }

  (inner_left, middle, inner_right) = inner.into_parts()
  proof dividers_are_in_order(left, divider, inner_left, middle, inner_right)

  // The middle divider goes to the top, so it has to part the outer node from the left too.
  proof dividers_are_in_order(inner_left, middle, inner_right, last, outer)
  Node.fork(Node.fork(left, divider, inner_left), middle, Node.fork(inner_right, last, outer))
}

fn Node.into_parts(take self) -> (Node<K>, Pinnable<K>, Node<K>) {
  proved require @height > 0

  :fork(left, divider, right) = take @content else panic("only a fork has any height")
  (left, divider, right)
}

fn Node.with_entry(take self, entry: Pinnable<K>, levels: Height) -> Node<K> {
  proved require @height <= levels and @height < max_height
  decreases levels
  claim every other: Pinnable<K> { result.holds(other) == (@holds(other) or other == entry) }
  claim result.size() == @size() + Int(not @holds(entry)) and result.zoom == @zoom
  claim @height <= result.height <= @height + 1

  match take @content {
    :leaf(entries) => Node.leaf_with(entries, entry, @zoom)
    :fork(left, divider, right) => if precedes(entry, divider, @zoom) {
      Node.balanced(left.with_entry(entry, below(levels)), divider, right)
    } else {
      Node.balanced(left, divider, right.with_entry(entry, below(levels)))
    }
  }
}

fn Node.leaf_with(take entries: List<Pinnable<K>>, entry: Pinnable<K>, zoom: Zoom) -> Node<K> {
  proved require is_z_ordered(entries, zoom)
  claim every other: Pinnable<K> {
    result.holds(other) == (entries.has(other) or other == entry)
  }

  claim result.size() == entries.size + Int(not entries.has(entry))
  claim result.height <= 1 and result.zoom == zoom

  // This keeps the search short for an importer, who has none of the saved proofs.
  proof equal_entries_are_identical<K>()
  proof any_entry_partitions(entries, entry, zoom)
  at = entries.partition_point(other => precedes(other, entry, zoom))
  prove every i in at..entries.size { not precedes(entries[i], entry, zoom) }
  prove every i in at + 1..entries.size { precedes(entry, entries[i], zoom) }
  if at == entries.size or entries[at] != entry { entries.insert(at, entry) }
  if entries.size < full_leaf { return Node.leaf(entries, zoom) }

  upper = entries.split_off(full_leaf / 2)
  divider = upper[0]

  // The divider precedes the rest of its half.
  proof first_is_least(upper, zoom)
  Node.fork(Node.leaf(entries, zoom), divider, Node.leaf(upper, zoom))
}

// Returns none if that was the node's only entry.
fn Node.without(take self, entry: Pinnable<K>, levels: Height) -> Node<K>? {
  proved require @height <= levels
  decreases levels
  claim every other: Pinnable<K> {
    (result is some(node) and node.holds(other)) == (@holds(other) and other != entry)
  }

  claim (result?.size() else 0) == @size() - Int(@holds(entry))
  claim if result is some(node) { @height - 1 <= node.height <= @height } else { @height == 0 }
  claim if result is some(node) { node.zoom == @zoom }

  match take @content {
    :leaf(entries) => Node.leaf_without(entries, entry, @zoom)
    :fork(left, divider, right) => if precedes(entry, divider, @zoom) {
      rest = left.without(entry, below(levels)) else return right
      Node.balanced(rest, divider, right)
    } else {
      rest = right.without(entry, below(levels)) else return left
      Node.balanced(left, divider, rest)
    }
  }
}

fn Node.leaf_without(take entries: List<Pinnable<K>>, entry: Pinnable<K>, zoom: Zoom) -> Node<K>? {
  proved require is_z_ordered(entries, zoom)
  claim every other: Pinnable<K> {
    (result is some(node) and node.holds(other)) == (entries.has(other) and other != entry)
  }

  claim (result?.size() else 0) == entries.size - Int(entries.has(entry))
  claim if result is some(node) { node.height == 0 and node.zoom == zoom }

  if entries.find(entry) is some(at) { _ = entries.remove(at) }
  if entries.is_empty() { none } else { Node.leaf(entries, zoom) }
}

fn Node.has(self, entry: Pinnable<K>, levels: Height) -> Bool {
  proved require @height <= levels
  decreases levels
  claim result == @holds(entry)

  match @content {
    :leaf(entries) => entries.has(entry)
    :fork(left, divider, right) => if precedes(entry, divider, @zoom) {
      left.has(entry, below(levels))
    } else {
      right.has(entry, below(levels))
    }
  }
}

fn Node.collect(self, gap: Gap<K>, edit found: List<Pinnable<K>>, levels: Height) {
  proved require @height <= levels
  decreases levels
  proved require has_no_repeats(found)
  proved require every earlier in found { not @holds(earlier) }
  claim has_no_repeats(found)
  claim every entry: Pinnable<K> {
    found.has(entry)
      == ((old found).has(entry) or (@holds(entry) and gap.has(entry.without_pin, @zoom)))
  }

  if not gap.may_have_any(@bounds, @zoom) { return }

  prove if @content is :leaf(entries) { has_no_repeats(entries) }
  match @content {
    :leaf(entries) => for entry in entries {
      if gap.has(entry.without_pin, @zoom) { found.push(entry) }
    }
    :fork(left, _, right) => {
      left.collect(gap, edit found, below(levels))
      right.collect(gap, edit found, below(levels))
    }
  }
}

// Replaces `best` with this node's strongest entry in the gap, if that's stronger.
fn Node.search(self, gap: Gap<K>, edit best: Pinnable<K>?, edit visits: Int, levels: Height) {
  proved require @height <= levels
  decreases levels
  claim best == old best
    or (best is some(found) and @holds(found) and gap.has(found.without_pin, @zoom))
  claim if (old best) is some(rival) { best is some(found) and not rival.outranks(found) }
  claim every entry: Pinnable<K> {
    if @holds(entry) and gap.has(entry.without_pin, @zoom) {
      best is some(found) and not entry.outranks(found)
    }
  }

  visits = visits.saturating_add(1)
  if best is some(rival) and not @strongest.outranks(rival) { return }
  if not gap.may_have_any(@bounds, @zoom) { return }
  if gap.has(@strongest.without_pin, @zoom) {
    best = @strongest
    return
  }

  match @content {
    :leaf(entries) => search_list(entries, gap, @zoom, edit best)
    // The stronger side goes first, since what's found there often rules out the other.
    :fork(left, _, right) => if right.strongest.outranks(left.strongest) {
      right.search(gap, edit best, edit visits, below(levels))
      left.search(gap, edit best, edit visits, below(levels))
    } else {
      left.search(gap, edit best, edit visits, below(levels))
      right.search(gap, edit best, edit visits, below(levels))
    }
  }
}

fn search_list<K: Key + Ordered + Copy + Owned>(
  entries: [Pinnable<K>],
  gap: Gap<K>,
  zoom: Zoom,
  edit best: Pinnable<K>?,
) {
  claim best == old best
    or (best is some(found) and entries.has(found) and gap.has(found.without_pin, zoom))
  claim if (old best) is some(rival) { best is some(found) and not rival.outranks(found) }
  claim every entry: Pinnable<K> {
    if entries.has(entry) and gap.has(entry.without_pin, zoom) {
      best is some(found) and not entry.outranks(found)
    }
  }

  for entry in entries {
    if best is some(rival) and not entry.outranks(rival) { continue }
    if gap.has(entry.without_pin, zoom) { best = entry }
  }
}

// Replaces `best` with this node's nearest hider of the entry, if that's nearer.
fn Node.search_hiders(
  self,
  entry: Pinnable<K>,
  target: Int,
  edit best: Pinnable<K>?,
  levels: Height,
) {
  proved require @height <= levels
  decreases levels
  claim best == old best or (best is some(found) and @holds(found) and found.hides(entry, @zoom))
  claim every other: Pinnable<K> {
    if @holds(other) and other.hides(entry, @zoom) { best is not none }
  }

  if not (@strongest.outranks(entry) and is_nearer(@footprint, best, target)) { return }
  if not @bounds.may_be_too_close_to(entry.without_pin, @zoom) { return }

  match @content {
    :leaf(entries) => for other in entries {
      if other.hides(entry, @zoom) and is_nearer(Footprint.of(other.without_pin), best, target) {
        best = other
      }
    }
    :fork(left, _, right) => if right.footprint.distance_to(target)
        < left.footprint.distance_to(target) {
      right.search_hiders(entry, target, edit best, below(levels))
      left.search_hiders(entry, target, edit best, below(levels))
    } else {
      left.search_hiders(entry, target, edit best, below(levels))
      right.search_hiders(entry, target, edit best, below(levels))
    }
  }
}

fn is_nearer<K: Key + Ordered + Copy + Owned>(
  group: Footprint,
  best: Pinnable<K>?,
  target: Int,
) -> Bool {
  rival = best else return true
  group.distance_to(target) < Footprint.of(rival.without_pin).distance_to(target)
}

fn Node.narrow_span(self, entry: Pinnable<K>, edit span: Int, levels: Height) {
  proved require @height <= levels
  decreases levels
  claim span <= old span
  claim span == old span
    or any rival: Pinnable<K> { @holds(rival) and span == safe_span(entry, rival, @zoom) }
  claim every rival: Pinnable<K> {
    if @holds(rival) and rival.outranks(entry) { span <= safe_span(entry, rival, @zoom) }
  }

  proof clear_span_suits_each(@footprint, entry, @zoom)
  if not @strongest.outranks(entry) or @footprint.clear_span(entry.without_pin, @zoom) >= span {
    return
  }

  match @content {
    :leaf(entries) => for rival in entries {
      if rival.outranks(entry) {
        span = min(span, Footprint.of(rival.without_pin).clear_span(entry.without_pin, @zoom))
      }
    }
    // The side that may need the smaller span goes first, since that often rules out the other.
    :fork(left, _, right) => if right.footprint.clear_span(entry.without_pin, @zoom)
        < left.footprint.clear_span(entry.without_pin, @zoom) {
      right.narrow_span(entry, edit span, below(levels))
      left.narrow_span(entry, edit span, below(levels))
    } else {
      left.narrow_span(entry, edit span, below(levels))
      right.narrow_span(entry, edit span, below(levels))
    }
  }
}

// A set of entries, in Z-order at one zoom. It's an AVL tree whose leaves each hold a short sorted
// list. This file keeps it in order and balanced, and tree_searches.stet searches it.

part tree_searches

import ./core/bounds { Bounds }
import ./core/footprint { Footprint, span_apart_suits_each, span_unhidden_by }
import ./core/gap { Gap }
import ./core/order {
  beating_the_stronger_beats_both, equal_entries_are_identical, has_no_repeats, is_ascending,
}
import ./core/pinnable { Pinnable }
import ./core/sorting { sort_by_position, sort_in_z_order }
import ./core/z_order {
  any_entry_partitions, first_is_least, is_z_ordered, precedes, precedes_across,
  precedes_is_transitive,
}
import ./core/zoom { Zoom }

// A leaf is split when it grows to this size.
const full_leaf = 16

pub type Tree<K: Key + Ordered + Copy + Owned> { pub readonly zoom: Zoom, root: Node<K>? }
  claim if @root is some(root) { root.zoom == @zoom }

// A balanced tree this tall would have more than `Size.max_items()` entries.
const max_height = 98

type Height = Int where 0 <= it <= max_height

// Each recursion counts down its `levels`, since the proof that it fits on the stack can't use a
// Node's claims. A `where` on Node would do instead, but made edits a fifth slower.
fn below(levels: Height) -> Height {
  proved require levels > 0

  levels - 1
}

// A node is never empty.
type Node<K: Key + Ordered + Copy + Owned> {
  height: Height,
  zoom: Zoom,
  bounds: Bounds,
  footprint: Footprint,
  strongest: Pinnable<K>,
  content: Content<K>,
}
  // The node is in order, and balanced.
  claim match @content {
    :leaf(entries) => @height == 0 and is_z_ordered(entries, @zoom)
    :fork(left, divider, right) => @height == max(left.height, right.height) + 1
      and -1 <= left.height - right.height <= 1
      and left.zoom == @zoom
      and divides(left, divider, right)
  }
  // What it knows about its entries is never out of date.
  claim @content.holds(@strongest)
  claim every entry: Pinnable<K> {
    if @content.holds(entry) {
      @bounds.has(entry.without_pin, @zoom)
        and @footprint.has(entry.without_pin)
        and not entry.outranks(@strongest)
    }
  }

// A fork's left node has the entries that precede its divider, and its right node has the rest.
type Content<K: Key + Ordered + Copy + Owned> =
  | leaf(List<Pinnable<K>>)
  | fork(Node<K>, Pinnable<K>, Node<K>)

pub spec fn Tree.holds(self, entry: Pinnable<K>) -> Bool {
  @root is some(root) and root.holds(entry)
}

spec fn Node.holds(self, entry: Pinnable<K>) -> Bool { @content.holds(entry) }

spec fn Content.holds(self, entry: Pinnable<K>) -> Bool {
  match self {
    :leaf(entries) => entries.has(entry)
    :fork(left, _, right) => left.content.holds(entry) or right.content.holds(entry)
  }
}

pub spec fn Tree.size(self) -> Int {
  claim result >= 0

  if @root is some(root) { root.size() } else { 0 }
}

spec fn Node.size(self) -> Int { @content.size() }

spec fn Content.size(self) -> Int {
  claim result >= 0

  match self {
    :leaf(entries) => entries.size
    :fork(left, _, right) => left.content.size() + right.content.size()
  }
}

pub spec fn Tree.entries(self) -> [Pinnable<K>] {
  claim every entry: Pinnable<K> { result.has(entry) == @holds(entry) }
  claim result.size == @size()

  if @root is some(root) { root.content.entries() } else { [] }
}

spec fn Content.entries(self) -> [Pinnable<K>] {
  claim every entry: Pinnable<K> { result.has(entry) == @holds(entry) }
  claim result.size == @size()

  match self {
    :leaf(entries) => entries
    :fork(left, _, right) => left.content.entries() + right.content.entries()
  }
}

// Both sides of a fork are at most two levels shorter, so every two levels double the entries.
proof fn height_needs_entries<K: Key + Ordered + Copy + Owned>(node: Node<K>) {
  claim node.size() >= 1 << (node.height / 2)

  if node.content is :fork(left, _, right) {
    height_needs_entries(left)
    height_needs_entries(right)
  }
}

spec fn divides<K: Key + Ordered + Copy + Owned>(
  left: Node<K>,
  divider: Pinnable<K>,
  right: Node<K>,
) -> Bool {
  left.zoom == right.zoom
    and (every entry: Pinnable<K> {
      if left.holds(entry) { precedes(entry, divider, left.zoom) }
    })
    and every entry: Pinnable<K> {
      if right.holds(entry) { not precedes(entry, divider, left.zoom) }
    }
}

// Of three nodes in a row, either divider parts the first from the last.
proof fn dividers_are_in_order<K: Key + Ordered + Copy + Owned>(
  left: Node<K>,
  first: Pinnable<K>,
  middle: Node<K>,
  second: Pinnable<K>,
  right: Node<K>,
) {
  require divides(left, first, middle), divides(middle, second, right)
  claim divides(left, first, right) and divides(left, second, right)

  // The middle node has an entry, so the first divider precedes the second.
  precedes_across(first, middle.strongest, second, middle.zoom)

  // Only for importers.
  equal_entries_are_identical<K>()

  // So whatever precedes the first divider precedes the second too.
  precedes_is_transitive(first, second, middle.zoom)
}

pub fn Tree.new(zoom: Zoom) -> Tree<K> {
  claim every entry: Pinnable<K> { not result.holds(entry) }
  claim result.size() == 0 and result.zoom == zoom

  Tree { zoom, root: none }
}

// Builds a tree all at once, which is much faster than adding its entries one at a time.
internal fn Tree.of(take entries: List<Pinnable<K>>, zoom: Zoom) -> Tree<K> {
  proved require has_no_repeats(entries)
  claim every entry: Pinnable<K> { result.holds(entry) == entries.has(entry) }
  claim result.size() == entries.size and result.zoom == zoom

  if entries.is_empty() { return Tree.new(zoom) }
  sort_in_z_order(edit entries, zoom)
  Tree { zoom, root: Node.of(entries, zoom, max_height) }
}

// Adds the entry, unless it's in the tree already. Like Layout.exchange, this mustn't be `pub`.
internal fn Tree.add(edit self, entry: Pinnable<K>) {
  proved require @size() <= Size.max_items()
  claim every other: Pinnable<K> { @holds(other) == ((old self).holds(other) or other == entry) }
  claim @size() == (old self).size() + Int(not (old self).holds(entry))

  proof if @root is some(root) { height_needs_entries(root) }
  @root = match @root.take() {
    some(root) => root.with_entry(entry, max_height)
    none => Node.leaf([entry], @zoom)
  }
}

// Removes the entry, if it's in the tree.
pub fn Tree.remove(edit self, entry: Pinnable<K>) {
  claim every other: Pinnable<K> {
    @holds(other) == ((old self).holds(other) and other != entry)
  }

  claim @size() == (old self).size() - Int((old self).holds(entry))

  if @root.take() is some(root) { @root = root.without(entry, max_height) }
}

pub fn Tree.has(self, entry: Pinnable<K>) -> Bool {
  claim result == @holds(entry)

  @root is some(root) and root.has(entry, max_height)
}

// The most entries that fit in a node of this height.
spec fn capacity(height: Int) -> Int {
  if height <= 0 { full_leaf - 1 } else { (full_leaf - 1) * (1 << height) }
}

// Halves the entries until they fit in leaves, so the node is as short as it can be.
fn Node.of(entries: [Pinnable<K>], zoom: Zoom, levels: Height) -> Node<K> {
  require entries.size > 0
  proved require is_z_ordered(entries, zoom) and entries.size <= capacity(levels)
  decreases levels
  claim every entry: Pinnable<K> { result.holds(entry) == entries.has(entry) }
  claim result.height <= levels and result.size() == entries.size and result.zoom == zoom
  claim entries.size <= capacity(result.height)
  claim result.height == 0 or entries.size > capacity(result.height - 1)

  if entries.size < full_leaf { return Node.leaf(entries, zoom) }
  half = entries.size / 2
  left = Node.of(entries[..half], zoom, below(levels))
  right = Node.of(entries[half..], zoom, below(levels))
  proof first_is_least(entries[half..], zoom)
  Node.fork(left, entries[half], right)
}

fn Node.leaf(take entries: List<Pinnable<K>>, zoom: Zoom) -> Node<K> {
  require entries.size > 0
  proved require is_z_ordered(entries, zoom)
  claim every entry: Pinnable<K> { result.holds(entry) == entries.has(entry) }
  claim result.height == 0 and result.size() == entries.size and result.zoom == zoom

  // Only for importers.
  proof equal_entries_are_identical<K>()

  var bounds = Bounds.of(entries[0].without_pin, zoom)
  var footprint = Footprint.of(entries[0].without_pin)
  var strongest = 0
  for at, entry in entries {
    // What the node will claim of all its entries is true of those so far.
    invariant every done in 0..at {
      bounds.has(entries[done].without_pin, zoom)
        and footprint.has(entries[done].without_pin)
        and not entries[done].outranks(entries[strongest])
    }

    bounds = bounds.hull(Bounds.of(entry.without_pin, zoom))
    footprint = footprint.hull(Footprint.of(entry.without_pin))
    if entry.outranks(entries[strongest]) { strongest = at }
  }

  // The node's claim goes by entry, and not by index.
  prove every entry: Pinnable<K> {
    if entries.has(entry) { not entry.outranks(entries[strongest]) }
  }

  Node {
    height: 0,
    zoom,
    bounds,
    footprint,
    strongest: entries[strongest],
    content: :leaf(entries),
  }
}

fn Node.fork(take left: Node<K>, take divider: Pinnable<K>, take right: Node<K>) -> Node<K> {
  proved require divides(left, divider, right) and -1 <= left.height - right.height <= 1
  proved require max(left.height, right.height) < max_height
  claim every entry: Pinnable<K> {
    result.holds(entry) == (left.holds(entry) or right.holds(entry))
  }

  claim result.size() == left.size() + right.size() and result.zoom == left.zoom
  claim result.height == max(left.height, right.height) + 1

  // Only for importers.
  proof beating_the_stronger_beats_both(left.strongest, right.strongest)

  Node {
    height: max(left.height, right.height) + 1,
    zoom: left.zoom,
    bounds: left.bounds.hull(right.bounds),
    footprint: left.footprint.hull(right.footprint),
    strongest: if right.strongest.outranks(left.strongest) {
      right.strongest
    } else {
      left.strongest
    },
    content: :fork(left, divider, right),
  }
}

// Makes a fork, and rotates it if one side is two levels taller than the other.
fn Node.balanced(take left: Node<K>, take divider: Pinnable<K>, take right: Node<K>) -> Node<K> {
  spec taller = max(old left.height, old right.height)

  proved require divides(left, divider, right) and -2 <= left.height - right.height <= 2
  proved require max(left.height, right.height) < max_height
  claim every entry: Pinnable<K> {
    result.holds(entry) == (left.holds(entry) or right.holds(entry))
  }

  claim result.size() == left.size() + right.size() and result.zoom == left.zoom
  claim taller <= result.height <= taller + 1
  claim if -1 <= left.height - right.height <= 1 { result.height == taller + 1 }

  if left.height > right.height + 1 { return Node.rotated_right(left, divider, right) }
  if right.height > left.height + 1 { return Node.rotated_left(left, divider, right) }
  Node.fork(left, divider, right)
}

fn Node.rotated_right(
  take left: Node<K>,
  take divider: Pinnable<K>,
  take right: Node<K>,
) -> Node<K> {
  proved require divides(left, divider, right) and left.height == right.height + 2
  proved require left.height < max_height
  claim every entry: Pinnable<K> {
    result.holds(entry) == (left.holds(entry) or right.holds(entry))
  }

  claim result.size() == left.size() + right.size() and result.zoom == left.zoom
  claim left.height <= result.height <= left.height + 1

  (outer, first, inner) = left.into_parts()
  if outer.height >= inner.height {
    return Node.fork(outer, first, Node.fork(inner, divider, right))
  }

  (inner_left, middle, inner_right) = inner.into_parts()
  proof dividers_are_in_order(outer, first, inner_left, middle, inner_right)
  proof dividers_are_in_order(inner_left, middle, inner_right, divider, right)
  Node.fork(Node.fork(outer, first, inner_left), middle, Node.fork(inner_right, divider, right))
}

fn Node.rotated_left(
  take left: Node<K>,
  take divider: Pinnable<K>,
  take right: Node<K>,
) -> Node<K> {
  proved require divides(left, divider, right) and right.height == left.height + 2
  proved require right.height < max_height
  claim every entry: Pinnable<K> {
    result.holds(entry) == (left.holds(entry) or right.holds(entry))
  }

  claim result.size() == left.size() + right.size() and result.zoom == left.zoom
  claim right.height <= result.height <= right.height + 1

  (inner, last, outer) = right.into_parts()
  if outer.height >= inner.height {
    return Node.fork(Node.fork(left, divider, inner), last, outer)
  }

  (inner_left, middle, inner_right) = inner.into_parts()
  proof dividers_are_in_order(left, divider, inner_left, middle, inner_right)

  // The middle divider goes to the top, so it has to part the outer node from the left too.
  proof dividers_are_in_order(inner_left, middle, inner_right, last, outer)
  Node.fork(Node.fork(left, divider, inner_left), middle, Node.fork(inner_right, last, outer))
}

fn Node.into_parts(take self) -> (Node<K>, Pinnable<K>, Node<K>) {
  proved require @height > 0

  :fork(left, divider, right) = take @content else panic("only a fork has any height")
  (left, divider, right)
}

fn Node.with_entry(take self, entry: Pinnable<K>, levels: Height) -> Node<K> {
  proved require @height <= levels and @height < max_height
  decreases levels
  claim every other: Pinnable<K> { result.holds(other) == (@holds(other) or other == entry) }
  claim result.size() == @size() + Int(not @holds(entry)) and result.zoom == @zoom
  claim @height <= result.height <= @height + 1

  match take @content {
    :leaf(entries) => Node.leaf_with(entries, entry, @zoom)
    :fork(left, divider, right) => if precedes(entry, divider, @zoom) {
      Node.balanced(left.with_entry(entry, below(levels)), divider, right)
    } else {
      Node.balanced(left, divider, right.with_entry(entry, below(levels)))
    }
  }
}

fn Node.leaf_with(take entries: List<Pinnable<K>>, entry: Pinnable<K>, zoom: Zoom) -> Node<K> {
  proved require is_z_ordered(entries, zoom)
  claim every other: Pinnable<K> {
    result.holds(other) == (entries.has(other) or other == entry)
  }

  claim result.size() == entries.size + Int(not entries.has(entry))
  claim result.height <= 1 and result.zoom == zoom

  proof equal_entries_are_identical<K>()
  proof any_entry_partitions(entries, entry, zoom)
  at = entries.partition_point(other => precedes(other, entry, zoom))
  prove every i in at..entries.size { not precedes(entries[i], entry, zoom) }
  prove every i in at + 1..entries.size { precedes(entry, entries[i], zoom) }
  if at == entries.size or entries[at] != entry { entries.insert(at, entry) }
  if entries.size < full_leaf { return Node.leaf(entries, zoom) }

  upper = entries.split_off(full_leaf / 2)
  divider = upper[0]

  // The divider precedes the rest of its half.
  proof first_is_least(upper, zoom)
  Node.fork(Node.leaf(entries, zoom), divider, Node.leaf(upper, zoom))
}

// Returns none if that was the node's only entry.
fn Node.without(take self, entry: Pinnable<K>, levels: Height) -> Node<K>? {
  proved require @height <= levels
  decreases levels
  claim every other: Pinnable<K> {
    (result is some(node) and node.holds(other)) == (@holds(other) and other != entry)
  }

  claim (result?.size() else 0) == @size() - Int(@holds(entry))
  claim if result is some(node) { @height - 1 <= node.height <= @height } else { @height == 0 }
  claim if result is some(node) { node.zoom == @zoom }

  match take @content {
    :leaf(entries) => Node.leaf_without(entries, entry, @zoom)
    :fork(left, divider, right) => if precedes(entry, divider, @zoom) {
      rest = left.without(entry, below(levels)) else return right
      Node.balanced(rest, divider, right)
    } else {
      rest = right.without(entry, below(levels)) else return left
      Node.balanced(left, divider, rest)
    }
  }
}

fn Node.leaf_without(take entries: List<Pinnable<K>>, entry: Pinnable<K>, zoom: Zoom) -> Node<K>? {
  proved require is_z_ordered(entries, zoom)
  claim every other: Pinnable<K> {
    (result is some(node) and node.holds(other)) == (entries.has(other) and other != entry)
  }

  claim (result?.size() else 0) == entries.size - Int(entries.has(entry))
  claim if result is some(node) { node.height == 0 and node.zoom == zoom }

  if entries.find(entry) is some(at) { _ = entries.remove(at) }
  if entries.is_empty() { none } else { Node.leaf(entries, zoom) }
}

fn Node.has(self, entry: Pinnable<K>, levels: Height) -> Bool {
  proved require @height <= levels
  decreases levels
  claim result == @holds(entry)

  match @content {
    :leaf(entries) => entries.has(entry)
    :fork(left, divider, right) => if precedes(entry, divider, @zoom) {
      left.has(entry, below(levels))
    } else {
      right.has(entry, below(levels))
    }
  }
}

import random
import ./core/entry { Entry }
import ./core/zoom { unzoomed }

const zooms = [unzoomed, Zoom { width: 7, span: 3 }, Zoom { width: 3, span: 7 }]

fn random_entry(edit rng: random.Rng, key: Int) -> Pinnable<Int> {
  without_pin = Entry<Int> {
    key,
    position: rng.below(200),
    priority: rng.below(9),
    clearance: rng.below(30),
  }

  Pinnable { without_pin, is_pinned: key % 5 == 0 }
}

fn Node.is_balanced(self) -> Bool {
  match @content {
    :leaf(entries) => @height == 0 and 0 < entries.size < full_leaf
    :fork(left, _, right) => @height == max(left.height, right.height) + 1
      and (left.height - right.height).abs() <= 1
      and left.is_balanced()
      and right.is_balanced()
  }
}

fn Tree.is_balanced(self) -> Bool { @root?.is_balanced() else true }

test "a tree agrees with a plain list as it grows and then empties" {
  zoom = each(zooms)
  var rng = random.new(each(1, 2, 3)), tree = Tree<Int>.new(zoom), model = List<Pinnable<Int>>()
  for step in 0..1500 {
    is_adding = model.is_empty() or rng.below(10) < if step < 600 { 8 } else { 2 }
    if is_adding {
      entry = random_entry(edit rng, step)
      tree.add(entry)
      model.push(entry)
      expect tree.has(entry)
    } else {
      entry = model.swap_remove(rng.below(model.size))
      tree.remove(entry)
      expect not tree.has(entry)
    }

    (low, high) = (rng.below(200), rng.below(200))
    expect tree.between(low, high)
      == model.filter(entry => low <= entry.without_pin.position <= high).sorted()
    expect tree.is_balanced()

    whole = Gap.around(random_entry(edit rng, -1).without_pin)
    (before, after) = whole.split_at(random_entry(edit rng, -2).without_pin, zoom)
    for gap in [whole, before, after] {
      inside = model.filter(entry => gap.has(entry.without_pin, zoom))
      expect tree.strongest_in(gap).entry == inside.min_by(
        entry => (not entry.is_pinned, -entry.without_pin.priority, entry.without_pin.key)
      )
    }

    (weak, target) = (random_entry(edit rng, -3), rng.below(200))
    distances = model
      .filter(other => other.hides(weak, zoom))
      .map(other => (other.without_pin.position - target).abs())
    expect tree.nearest_hider(weak, target)
        .map(hider => (hider.without_pin.position - target).abs())
      == distances.min()
  }
}

test "entries that come and go in order leave the tree balanced" {
  direction = each(1, -1)
  entries = List.filled_by(1000, key => Pinnable {
    without_pin: Entry<Int> { key, position: key * direction, priority: 0, clearance: 0 },
  })

  var tree = Tree<Int>.new(unzoomed)
  for entry in entries { tree.add(entry) }
  for entry in entries {
    expect tree.is_balanced()
    tree.remove(entry)
  }

  expect tree.root is none
}

test "a tree that's built at once is balanced, and can be edited" {
  (count, zoom) = (each(0..130), each(zooms))
  var rng = random.new(u64(count)), entries = List<Pinnable<Int>>()
  for key in 0..count { entries.push(random_entry(edit rng, key)) }

  var tree = Tree.of(entries, zoom)
  expect tree.between(0, 200) == entries.sorted()
  for entry in entries {
    expect tree.is_balanced() and tree.has(entry)
    tree.remove(entry)
  }

  expect tree.root is none
}

test "an entry that's added twice is kept once" (entry: Pinnable<Int>) {
  var tree = Tree<Int>.new(unzoomed)
  tree.add(entry)
  tree.add(entry)
  expect tree.between(entry.without_pin.position, entry.without_pin.position) == [entry]
}

import ./entry { Entry }
import ./zoom { unzoomed }

fn at(position: Int, priority: Int, clearance: Int = 1) -> Ranked<Int> {
  Ranked { plain: Entry<Int> { key: position, position, priority, clearance } }
}

fn tree_of(entries: [Ranked<Int>]) -> Tree<Int> {
  var tree = Tree<Int>.new(unzoomed)
  for entry in entries { tree.add(entry) }
  tree
}

test "a gap is queued as its strongest entry" {
  hidden = tree_of([at(1, 3), at(2, 7), at(3, 5), at(50, 9)])
  var queue = Queue<Int>.new(unzoomed)
  queue.push(Candidate { entry: at(99, 4), gap: none })
  queue.add_gap(hidden, Gap.around(at(0, 10, clearance: 10).plain))
  expect queue.pop()?.entry == at(2, 7)
  expect queue.pop()?.entry == at(99, 4)
  expect queue.pop() is none
}

test "a wall leaves out the entries that are too close to it" {
  hidden = tree_of([at(-5, 1), at(-1, 8), at(4, 7, clearance: 5), at(5, 2)])
  var queue = Queue<Int>.new(unzoomed)
  queue.add_remainder(hidden, Gap.around(at(0, 10, clearance: 10).plain), at(0, 9, clearance: 2))
  expect queue.pop()?.entry == at(5, 2)
  expect queue.pop()?.entry == at(-5, 1)
  expect queue.pop() is none
}

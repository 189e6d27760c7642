import ./samples { entry_at, unpinned_at }
import ./zoom { unzoomed }

fn tree_of(entries: [Pinnable<Int>]) -> Tree<Int> {
  var tree = Tree<Int>.new(unzoomed)
  for entry in entries { tree.add(entry) }
  tree
}

test "a gap is queued as its strongest entry" {
  hidden = tree_of([
    unpinned_at(1, priority: 3),
    unpinned_at(2, priority: 7),
    unpinned_at(3, priority: 5),
    unpinned_at(50, priority: 9),
  ])
  var queue = Queue<Int>.new(unzoomed, Budget.for_entries(25))
  queue.push(Candidate { entry: unpinned_at(99, priority: 4), gap: none })
  queue.add_gap(hidden, Gap.around(entry_at(0, priority: 10, clearance: 10)))
  expect queue.pop()?.entry == unpinned_at(2, priority: 7)
  expect queue.pop()?.entry == unpinned_at(99, priority: 4)
  expect queue.pop() is none
}

test "a wall leaves out the entries that are too close to it" {
  hidden = tree_of([
    unpinned_at(-5, priority: 1),
    unpinned_at(-1, priority: 8),
    unpinned_at(4, priority: 7, clearance: 5),
    unpinned_at(5, priority: 2),
  ])
  var queue = Queue<Int>.new(unzoomed, Budget.for_entries(25))
  queue.add_remainder(
    hidden,
    Gap.around(entry_at(0, priority: 10, clearance: 10)),
    unpinned_at(0, priority: 9, clearance: 2),
  )
  expect queue.pop()?.entry == unpinned_at(5, priority: 2)
  expect queue.pop()?.entry == unpinned_at(-5, priority: 1)
  expect queue.pop() is none
}

test "short searches spend none of the budget" {
  hidden = tree_of(List.filled_by(2000, position => unpinned_at(position)))

  // This leaves just one visit.
  var budget = Budget.for_entries(1)
  budget.pay_for_search(103)
  var queue = Queue<Int>.new(unzoomed, budget)
  for position in 0..2000 {
    queue.add_gap(hidden, Gap.around(entry_at(position, priority: 1)))
    expect queue.pop()?.entry == unpinned_at(position) and queue.is_empty()
    expect not queue.is_out_of_budget()
  }
}

test "a queue that has spent its budget keeps its candidates, but searches no more" {
  // Those that reach the gap reach the wall too, but each leaf has some that reach neither.
  hidden = tree_of(
    List.filled_by(2000, i => unpinned_at(100 * i + 100, clearance: 100 * i + 90 + 20 * (i % 2)))
  )
  (count, is_enough) = each((3, false), (500, true))
  var queue = Queue<Int>.new(unzoomed, Budget.for_entries(count))
  queue.push(Candidate { entry: unpinned_at(99, priority: 4), gap: none })
  queue.add_remainder(hidden, Gap.around(entry_at(5, priority: 1)), unpinned_at(0, priority: 2))
  expect queue.is_out_of_budget() == not is_enough
  expect queue.pop()?.entry == unpinned_at(99, priority: 4) and queue.is_empty()

  queue.add_gap(hidden, Gap.around(entry_at(100, priority: 1)))
  expect queue.is_empty() == not is_enough
}

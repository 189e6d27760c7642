import ./entry { Entry }
import ./zoom { unzoomed }

fn at(position: Int, priority: Int, clearance: Int = 1) -> Pinnable<Int> {
  Pinnable { without_pin: Entry<Int> { key: position, position, priority, clearance } }
}

fn tree_of(entries: [Pinnable<Int>]) -> Tree<Int> {
  var tree = Tree<Int>.new(unzoomed)
  for entry in entries { tree.add(entry) }
  tree
}

test "a gap is queued as its strongest entry" {
  hidden = tree_of([at(1, 3), at(2, 7), at(3, 5), at(50, 9)])
  var queue = Queue<Int>.new(unzoomed, Budget.for_entries(25))
  queue.push(Candidate { entry: at(99, 4), gap: none })
  queue.add_gap(hidden, Gap.around(at(0, 10, clearance: 10).without_pin))
  expect queue.pop()?.entry == at(2, 7)
  expect queue.pop()?.entry == at(99, 4)
  expect queue.pop() is none
}

test "a wall leaves out the entries that are too close to it" {
  hidden = tree_of([at(-5, 1), at(-1, 8), at(4, 7, clearance: 5), at(5, 2)])
  var queue = Queue<Int>.new(unzoomed, Budget.for_entries(25))
  queue.add_remainder(
    hidden,
    Gap.around(at(0, 10, clearance: 10).without_pin),
    at(0, 9, clearance: 2),
  )
  expect queue.pop()?.entry == at(5, 2)
  expect queue.pop()?.entry == at(-5, 1)
  expect queue.pop() is none
}

test "short searches spend none of the budget" {
  hidden = tree_of(List.filled_by(2000, position => at(position, 0)))

  // This leaves just one visit.
  var budget = Budget.for_entries(1)
  budget.pay_for_search(103)
  var queue = Queue<Int>.new(unzoomed, budget)
  for position in 0..2000 {
    queue.add_gap(hidden, Gap.around(at(position, 1).without_pin))
    expect queue.pop()?.entry == at(position, 0) and queue.is_empty()
    expect not queue.is_out_of_budget()
  }
}

test "a queue that has spent its budget keeps its candidates, but searches no more" {
  // Those that reach the gap reach the wall too, but each leaf has some that reach neither.
  hidden = tree_of(List.filled_by(2000, i => at(100 * i + 100, 0, 100 * i + 90 + 20 * (i % 2))))
  (count, is_enough) = each((3, false), (500, true))
  var queue = Queue<Int>.new(unzoomed, Budget.for_entries(count))
  queue.push(Candidate { entry: at(99, 4), gap: none })
  queue.add_remainder(hidden, Gap.around(at(5, 1).without_pin), at(0, 2))
  expect queue.is_out_of_budget() == not is_enough
  expect queue.pop()?.entry == at(99, 4) and queue.is_empty()

  queue.add_gap(hidden, Gap.around(at(100, 1).without_pin))
  expect queue.is_empty() == not is_enough
}

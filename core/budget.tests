test "a budget allows one candidate for each entry" (count: Size) {
  expect Budget.for_entries(count).max_candidates == count
}

test "a search costs only its visits beyond the first 100, and each entry pays for four" {
  var budget = Budget.for_entries(1)
  for visits in [0, 100, 100, 103] { budget.pay_for_search(visits) }
  expect budget.allows_search()
  budget.pay_for_search(101)
  expect not budget.allows_search()
}

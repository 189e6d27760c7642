import ./samples { entry_at, label }

test "the larger clearance counts, and exactly that far is far enough" {
  (wide, near, far) = (entry_at(0, clearance: 10), entry_at(9), entry_at(10))
  expect wide.is_too_close_to(near) and near.is_too_close_to(wide)
  expect not wide.is_too_close_to(far) and not far.is_too_close_to(wide)
}

test "two entries can share a position only if neither needs any clearance" {
  dot = entry_at(5, clearance: 0)
  expect not dot.is_too_close_to(dot)
  expect dot.is_too_close_to(entry_at(5, clearance: 1))
}

test "distances are exact at the ends of Int's range" {
  (least, most) = (Int.min_value(), Int.max_value())
  first = entry_at(least, clearance: most)
  expect not first.is_too_close_to(entry_at(most, clearance: most))
  expect not first.is_too_close_to(entry_at(-1, clearance: 0))
  expect first.is_too_close_to(entry_at(-2, clearance: 0))
}

test "a zoom scales the distance, and exactly far enough is still far enough" {
  (wide, narrow) = (entry_at(0, clearance: 10), entry_at(8))
  expect not wide.is_too_close_to(narrow, Zoom { width: 1000, span: 800 })
  expect wide.is_too_close_to(narrow, Zoom { width: 1000, span: 801 })
}

test "a zoom is exact at the ends of its range" {
  (least, most) = (Int.min_value(), Int.max_value())
  (first, middle) = (entry_at(least, clearance: most), entry_at(-1, clearance: 0))
  largest = Zoom { width: most, span: most }
  expect not first.is_too_close_to(entry_at(most, clearance: most), largest)
  expect not first.is_too_close_to(middle, largest)
  expect first.is_too_close_to(middle, Zoom { width: most - 1, span: most })

  dot = entry_at(5, clearance: 0)
  expect entry_at(5, clearance: 1).is_too_close_to(dot, Zoom { width: most, span: 1 })
  expect not dot.is_too_close_to(dot, Zoom { width: 1, span: most })
}

test "the higher priority wins, and then the smaller key" {
  (a, b) = (label("a", 0, priority: 1), label("b", 0, priority: 1))
  strong_b = label("b", 0, priority: 2)
  expect strong_b.hides(a) and not a.hides(strong_b)
  expect a.hides(b) and not b.hides(a)
  expect not a.hides(a)
}

test "entries sort by position, and then by key" {
  expect Entry { ..entry_at(1), key: 9 } < entry_at(2)
  expect label("a", 0, priority: 2) < label("b", 0, priority: 1)
}

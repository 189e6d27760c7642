fn at(position: Int, clearance: Clearance) -> Entry<Int> {
  Entry { key: 0, position, priority: 0, clearance }
}

fn ranked(key: Str, priority: Int) -> Entry<Text> {
  Entry { key, position: 0, priority, clearance: 1 }
}

test "the larger clearance counts, and exactly that far is far enough" {
  expect at(0, 10).is_too_close_to(at(9, 1)) and at(9, 1).is_too_close_to(at(0, 10))
  expect not at(0, 10).is_too_close_to(at(10, 1)) and not at(10, 1).is_too_close_to(at(0, 10))
}

test "two entries can share a position only if neither needs any clearance" {
  expect not at(5, 0).is_too_close_to(at(5, 0))
  expect at(5, 0).is_too_close_to(at(5, 1))
}

test "distances are exact at the ends of Int's range" {
  widest = Int.max_value()
  expect not at(Int.min_value(), widest).is_too_close_to(at(Int.max_value(), widest))
  expect not at(Int.min_value(), widest).is_too_close_to(at(-1, 0))
  expect at(Int.min_value(), widest).is_too_close_to(at(-2, 0))
}

test "a zoom scales the distance, and exactly far enough is still far enough" {
  expect not at(0, 10).is_too_close_to(at(8, 1), Zoom { width: 1000, span: 800 })
  expect at(0, 10).is_too_close_to(at(8, 1), Zoom { width: 1000, span: 801 })
}

test "a zoom is exact at the ends of its range" {
  (least, most) = (Int.min_value(), Int.max_value())
  largest = Zoom { width: most, span: most }
  expect not at(least, most).is_too_close_to(at(most, most), largest)
  expect not at(least, most).is_too_close_to(at(-1, 0), largest)
  expect at(least, most).is_too_close_to(at(-1, 0), Zoom { width: most - 1, span: most })
  expect at(5, 1).is_too_close_to(at(5, 0), Zoom { width: most, span: 1 })
  expect not at(5, 0).is_too_close_to(at(5, 0), Zoom { width: 1, span: most })
}

test "the higher priority wins, and then the smaller key" {
  expect ranked("b", 2).hides(ranked("a", 1)) and not ranked("a", 1).hides(ranked("b", 2))
  expect ranked("a", 1).hides(ranked("b", 1)) and not ranked("b", 1).hides(ranked("a", 1))
  expect not ranked("a", 1).hides(ranked("a", 1))
}

test "entries sort by position, and then by key" {
  expect Entry { ..at(1, 0), key: 9 } < at(2, 0)
  expect ranked("a", 2) < ranked("b", 1)
}

import ./samples { unpinned_at }
import ./zoom { unzoomed }

test "interleaving takes a bit from each number in turn" (odd_bits: u32, even_bits: u32) {
  both = interleave(odd_bits, even_bits)
  for bit in 0..32 {
    expect ((both >> (2 * bit + 1)) & 1) == ((odd_bits >> bit) & 1)
    expect ((both >> (2 * bit)) & 1) == ((even_bits >> bit) & 1)
  }
}

test "cells compare as their interleaved bits do" (a: Cell, b: Cell) {
  expect a.precedes(b) == (a.interleaved() < b.interleaved())
}

test "entries that keep their distance are in order of position" (
  a: Pinnable<Int>,
  b: Pinnable<Int>,
  drawn: Zoom,
) {
  zoom = each(unzoomed, drawn)
  if not a.is_too_close_to(b, zoom) { expect precedes(a, b, zoom) == (a < b) }
}

test "a wide entry doesn't come between the narrow ones around it" {
  (first, wide, last) = (unpinned_at(1), unpinned_at(2, clearance: 100), unpinned_at(3))
  expect precedes(first, last, unzoomed) and precedes(last, wide, unzoomed)
}

test "the zoom decides which entries are wide" {
  (middle, last) = (unpinned_at(2000, clearance: 100), unpinned_at(3000))
  expect precedes(middle, last, unzoomed)
  expect precedes(last, middle, Zoom { width: 3, span: 3000 })
}

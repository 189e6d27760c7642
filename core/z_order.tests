import ./entry { Entry }
import ./zoom { unzoomed }

fn at(position: Int, clearance: Size) -> Pinnable<Int> {
  Pinnable { without_pin: Entry<Int> { key: 0, position, priority: 0, clearance } }
}

test "interleaving takes a bit from each number in turn" (odd_bits: u32, even_bits: u32) {
  both = interleave(odd_bits, even_bits)
  for bit in 0..32 {
    expect ((both >> (2 * bit + 1)) & 1) == ((odd_bits >> bit) & 1)
    expect ((both >> (2 * bit)) & 1) == ((even_bits >> bit) & 1)
  }
}

test "cells compare as their interleaved bits do" (a: Cell, b: Cell) {
  expect a.precedes(b) == (a.interleaved() < b.interleaved())
}

test "entries that keep their distance are in order of position" (
  a: Pinnable<Int>,
  b: Pinnable<Int>,
  drawn: Zoom,
) {
  zoom = each(unzoomed, drawn)
  if not a.is_too_close_to(b, zoom) { expect precedes(a, b, zoom) == (a < b) }
}

test "a wide entry doesn't come between the narrow ones around it" {
  expect precedes(at(1, 1), at(3, 1), unzoomed) and precedes(at(3, 1), at(2, 100), unzoomed)
}

test "the zoom decides which entries are wide" {
  (middle, last) = (at(2000, 100), at(3000, 1))
  expect precedes(middle, last, unzoomed)
  expect precedes(last, middle, Zoom { width: 3, span: 3000 })
}

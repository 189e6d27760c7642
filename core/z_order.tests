fn at(position: Int, clearance: Size) -> Entry<Int> {
  Entry { key: 0, position, priority: 0, clearance }
}

test "interleaving takes a bit from each number in turn" (odd_bits: u32, even_bits: u32) {
  both = interleave(odd_bits, even_bits)
  for bit in 0..32 {
    expect ((both >> (2 * bit + 1)) & 1) == ((odd_bits >> bit) & 1)
    expect ((both >> (2 * bit)) & 1) == ((even_bits >> bit) & 1)
  }
}

test "entries that keep their distance are in order of position" (a: Entry<Int>, b: Entry<Int>) {
  if not a.is_too_close_to(b) { expect precedes(a, b) == (a < b) }
}

test "a wide entry doesn't come between the narrow ones around it" {
  expect precedes(at(1, 1), at(3, 1)) and precedes(at(3, 1), at(2, 100))
}

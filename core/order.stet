// The laws of `<`, in a form that the prover applies by itself.
//
// An importer proves the map again for its own type of key, with none of the saved proofs. Without
// these, each proof would work the laws out from the key's parts, and fail if it had too many.

pub spec fn is_less<T: Key + Ordered + Copy + Owned>(a: T, b: T) -> Bool {
  opaque
  a < b
}

proof fn less_is_total<T: Key + Ordered + Copy + Owned>(a: T, b: T) {
  about is_less(a, b)
  claim is_less(a, b) == not (is_less(b, a) or identical(a, b))
}

proof fn less_is_transitive<T: Key + Ordered + Copy + Owned>(a: T, b: T, c: T) {
  about is_less(a, b), is_less(b, c)
  claim if is_less(a, b) and is_less(b, c) { is_less(a, c) }
}

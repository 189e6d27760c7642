import ./samples { label }
import ./zoom { unzoomed }

fn unpinned(key: Str, priority: Int, position: Int = 0) -> Pinnable<Text> {
  Pinnable { without_pin: label(key, position, priority, clearance: 1) }
}

fn pinned(key: Str, priority: Int) -> Pinnable<Text> {
  Pinnable { ..unpinned(key, priority), is_pinned: true }
}

test "the weakest pinned entry hides the strongest that isn't, if they're too close" {
  (weak, strong) = (pinned("b", Int.min_value()), unpinned("a", Int.max_value()))
  expect weak.hides(strong, unzoomed) and not strong.hides(weak, unzoomed)
  expect not weak.hides(unpinned("a", 0, position: 1), unzoomed)
}

test "between pinned entries the higher priority wins, and then the smaller key" {
  expect pinned("b", 2).outranks(pinned("a", 1)) and not pinned("a", 1).outranks(pinned("b", 2))
  expect pinned("a", 1).outranks(pinned("b", 1)) and not pinned("b", 1).outranks(pinned("a", 1))
  expect not pinned("a", 1).outranks(pinned("a", 1))
}

test "a pin doesn't change where an entry sorts" {
  expect pinned("a", 0) < unpinned("b", 0) and unpinned("b", 0) < pinned("c", 0)
}

// Every way to stand on a short line.
fn small_world() -> List<Entry<Int>> {
  List.filled_by(28, key => Entry { key, position: key / 4, priority: 0, clearance: key % 4 })
}

test "a split keeps each entry that's clear of the wall, on just one side" {
  world = small_world()
  for center in world {
    for wall in world {
      (before, after) = Gap.around(center).split_at(wall)
      for entry in world {
        remains = center.is_too_close_to(entry) and not wall.is_too_close_to(entry)
        expect Int(before.has(entry)) + Int(after.has(entry)) == Int(remains)
      }
    }
  }
}

test "a group isn't skipped if the gap has one of its entries" {
  world = small_world()
  for center in world {
    gap = Gap.around(center)
    for a in world {
      for b in world {
        if gap.has(a) or gap.has(b) { expect gap.may_have_any(Bounds.of(a).hull(Bounds.of(b))) }
      }
    }
  }
}

test "a group of one is judged exactly" (center: Entry<Int>, wall: Entry<Int>, entry: Entry<Int>) {
  (before, after) = Gap.around(center).split_at(wall)
  for gap in [Gap.around(center), before, after] {
    expect gap.may_have_any(Bounds.of(entry)) == gap.has(entry)
  }
}

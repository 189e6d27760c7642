import ./zoom { unzoomed }

const zooms = [unzoomed, Zoom { width: 3, span: 2 }, Zoom { width: 2, span: 3 }]

// Every way to stand on a short line.
fn small_world() -> List<Entry<Int>> {
  List.filled_by(28, key => Entry { key, position: key / 4, priority: 0, clearance: key % 4 })
}

test "a split keeps each entry that's clear of the wall, on just one side" {
  (world, zoom) = (small_world(), each(zooms))
  for center in world {
    for wall in world {
      (before, after) = Gap.around(center).split_at(wall, zoom)
      for entry in world {
        remains = center.is_too_close_to(entry, zoom) and not wall.is_too_close_to(entry, zoom)
        expect Int(before.has(entry, zoom)) + Int(after.has(entry, zoom)) == Int(remains)
      }
    }
  }
}

test "a group isn't skipped if the gap has one of its entries" {
  (world, zoom) = (small_world(), each(zooms))
  for center in world {
    gap = Gap.around(center)
    for a in world {
      for b in world {
        if gap.has(a, zoom) or gap.has(b, zoom) {
          expect gap.may_have_any(Bounds.of(a, zoom).hull(Bounds.of(b, zoom)), zoom)
        }
      }
    }
  }
}

test "a group of one is judged exactly" (
  center: Entry<Int>,
  wall: Entry<Int>,
  entry: Entry<Int>,
  zoom: Zoom,
) {
  (before, after) = Gap.around(center).split_at(wall, zoom)
  for gap in [Gap.around(center), before, after] {
    expect gap.may_have_any(Bounds.of(entry, zoom), zoom) == gap.has(entry, zoom)
  }
}

// Draws the shape of a map from a seed, and edits it. A seed gives the same shape at any size, so
// growth.sh can compare the work at two sizes, in shapes that nobody thought of.

import random
import spaced { Changes, Entry, Extent, SpacedMap, Zoom }
import ./support/confirm { confirm }

// How a field varies along a crowd: from `first`, by `step` for each entry, plus up to `noise`.
type Series { first: Int, step: Int = 0, noise: Int = 0 }

// A series that's level, rising, falling or scattered.
fn Series.drawn(edit shape: random.Rng, length: Int) -> Series {
  first = length * shape.below(4)
  match shape.below(4) {
    0 => Series { first: first + shape.below(3) }
    1 => Series { first, step: 1 }
    2 => Series { first: first + length, step: -1 }
    else => Series { first, noise: length }
  }
}

fn Series.at(self, index: Int, edit rng: random.Rng) -> Int {
  @first + @step * index + rng.below(@noise + 1)
}

// Two crowds of narrow entries, and two of wide ones.
fn drawn_entries(seed: u64, count: Int) -> List<Entry<Int>> {
  var shape = random.new(seed), rng = random.new(seed), entries = List<Entry<Int>>()
  length = count / 4
  for is_wide in [false, false, true, true] {
    positions = Series.drawn(edit shape, length)
    priorities = Series.drawn(edit shape, length)
    clearances = if is_wide {
      Series.drawn(edit shape, length)
    } else {
      Series { first: shape.below(3) }
    }

    for index in 0..length {
      entries.push(Entry {
        key: entries.size,
        position: positions.at(index, edit rng),
        priority: priorities.at(index, edit rng),
        clearance: clearances.at(index, edit rng),
      })
    }
  }

  entries
}

// Spreads the positions by `scale` and zooms out to match, which is the same shape, or its mirror
// image if `scale` is negative.
fn map_of(entries: [Entry<Int>], scale: Int = 1) -> SpacedMap<Int, ()> {
  var map = SpacedMap<Int, ()>.new()
  map.set_zoom(Zoom { width: 1, span: scale.abs() })

  // The strongest go in first, so that building the map has no knock-on effects.
  for entry in entries.sorted_by(entry => -entry.priority) {
    map.insert(Entry<Int> { ..entry, position: entry.position * scale }, ())
  }

  map
}

fn size_of(changes: Changes<Int>) -> Int { changes.appeared.size + changes.disappeared.size }

// Takes visible entries out and puts them back, until `count` have appeared or disappeared.
pub fn drawn(seed: u64, count: Int, scale: Extent = 1) {
  var map = map_of(drawn_entries(seed, count), scale), rng = random.new(seed), changed = 0
  shown = map.visible()

  // This has the same ratio, but lays a scaled map out again.
  map.set_zoom(Zoom { width: scale, span: scale * scale })
  while changed < count {
    entry = shown[rng.below(shown.size)]
    changed += size_of(map.remove(entry.key))
    changed += size_of(map.insert(entry, ()))
  }

  confirm(map.visible() == shown)
}

// Pins entries and unpins them, until the pins and what they've changed come to `count`.
pub fn drawn_pins(seed: u64, count: Int) {
  var map = map_of(drawn_entries(seed, count)), rng = random.new(seed), done = 0
  shown = map.visible()
  while done < count {
    key = rng.below(map.size())
    done += 1 + size_of(map.pin(key))
    confirm(map.is_visible(key))
    done += size_of(map.unpin(key))
  }

  confirm(map.visible() == shown)
}

// A narrow row, and distant wide entries whose clearances end near it. Those take turns among
// several series of edges, so entries that a tree keeps together differ in what they reach.
fn fringed_row(edit shape: random.Rng, length: Int) -> List<Entry<Int>> {
  var rng = random.new(1), entries = List<Entry<Int>>()
  (priorities, clearance) = (Series.drawn(edit shape, length), shape.below(3))
  for index in 0..length {
    priority = priorities.at(index, edit rng)
    entries.push(Entry { key: entries.size, position: 2 * length + index, priority, clearance })
  }

  stride = [1, length, length * length][shape.below(3)]
  wide_priorities = Series.drawn(edit shape, length)
  edges = List.filled_by(1 + shape.below(3), _ => Series.drawn(edit shape, length))
  for index in 0..length {
    position = 8 * length + index * stride
    entries.push(Entry {
      key: entries.size,
      position,
      priority: wide_priorities.at(index, edit rng),
      clearance: position - edges[index % edges.size].at(index, edit rng),
    })
  }

  // This anchor hides as many of the wide entries as it outranks.
  priority = length * shape.below(8)
  entries.push(Entry { key: entries.size, position: 7 * length, priority, clearance: 1 })
  entries
}

// Covers a fringed row and uncovers it, by one edit of each kind. The shape may be mirrored or
// zoomed out.
pub fn drawn_cover(seed: u64, count: Int) {
  var shape = random.new(seed)
  (length, scale) = (count / 2, [1, -1, 1000, -1000][shape.below(4)])
  var map = map_of(fringed_row(edit shape, length), scale)
  shown = map.visible()
  position = length * (1 + shape.below(4)) * scale
  cover = Entry<Int> { key: -1, position, priority: -1, clearance: length * (1 + shape.below(3)) }
  map.insert(cover, ())
  map.pin(cover.key)
  covered = map.visible()
  map.unpin(cover.key)
  map.insert(Entry<Int> { ..cover, priority: Int.max_value() }, ())
  confirm(map.visible().size == covered.size)

  map.remove(cover.key)
  confirm(map.visible() == shown)
}

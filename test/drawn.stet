// Draws the shape of a map from a seed, and edits it. A seed gives the same shape at any size, so
// growth.sh can compare the work at two sizes, in shapes that nobody thought of.

import random
import spaced { Changes, Entry, Extent, SpacedMap, Zoom }

// How a field varies along a crowd: from `first`, by `step` for each entry, plus up to `noise`.
type Series { first: Int, step: Int = 0, noise: Int = 0 }

// A series that's level, rising, falling or scattered.
fn Series.drawn(edit shape: random.Rng, length: Int) -> Series {
  first = length * shape.below(4)
  match shape.below(4) {
    0 => Series { first: first + shape.below(3) }
    1 => Series { first, step: 1 }
    2 => Series { first: first + length, step: -1 }
    else => Series { first, noise: length }
  }
}

fn Series.at(self, index: Int, edit rng: random.Rng) -> Int {
  @first + @step * index + rng.below(@noise + 1)
}

// Two crowds of narrow entries, and two of wide ones.
fn drawn_entries(seed: u64, count: Int) -> List<Entry<Int>> {
  var shape = random.new(seed), rng = random.new(seed), entries = List<Entry<Int>>()
  length = count / 4
  for is_wide in [false, false, true, true] {
    positions = Series.drawn(edit shape, length)
    priorities = Series.drawn(edit shape, length)
    clearances = if is_wide {
      Series.drawn(edit shape, length)
    } else {
      Series { first: shape.below(3) }
    }

    for index in 0..length {
      entries.push(Entry {
        key: entries.size,
        position: positions.at(index, edit rng),
        priority: priorities.at(index, edit rng),
        clearance: clearances.at(index, edit rng),
      })
    }
  }

  entries
}

fn size_of(changes: Changes<Int>) -> Int { changes.appeared.size + changes.disappeared.size }

// Takes visible entries out and puts them back, until `count` have appeared or disappeared. With a
// `scale`, it spreads the positions by that much and zooms out to match, which is the same shape.
pub fn drawn(seed: u64, count: Int, scale: Extent = 1) {
  var map = SpacedMap<Int, ()>.new(), rng = random.new(seed), changed = 0
  map.set_zoom(Zoom { width: 1, span: scale })

  // The strongest go in first, so that building the map has no knock-on effects.
  for entry in drawn_entries(seed, count).sorted_by(entry => -entry.priority) {
    map.insert(Entry<Int> { ..entry, position: entry.position * scale }, ())
  }

  shown = map.visible()

  // This has the same ratio, but lays a scaled map out again.
  map.set_zoom(Zoom { width: scale, span: scale * scale })
  while changed < count {
    entry = shown[rng.below(shown.size)]
    changed += size_of(map.remove(entry.key))
    changed += size_of(map.insert(entry, ()))
  }

  if map.visible() != shown { panic("the map gave a wrong answer") }
}

// Pins entries and unpins them, until the pins and what they've changed come to `count`.
pub fn drawn_pins(seed: u64, count: Int) {
  var map = SpacedMap<Int, ()>.new(), rng = random.new(seed), done = 0
  for entry in drawn_entries(seed, count).sorted_by(entry => -entry.priority) {
    map.insert(entry, ())
  }

  shown = map.visible()
  while done < count {
    key = rng.below(map.size())
    done += 1 + size_of(map.pin(key))
    if not map.is_visible(key) { panic("the only pinned entry is hidden") }
    done += size_of(map.unpin(key))
  }

  if map.visible() != shown { panic("the map gave a wrong answer") }
}

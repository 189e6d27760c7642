// Runs the map and the slow model through the same edits, and compares every answer after each.

import random
import ./model
import ./spaced { Clearance, Entry, Extent, SpacedMap, Zoom }

type FewKeys = Int where 0 <= it < 8
type Small = Int where 0 <= it < 12
type SmallExtent = Int where 1 <= it < 8

// The numbers after a key are a position, a priority and a clearance. Small ones often collide, and
// the others reach the ends of their ranges.
type Step =
  | insert_small(FewKeys, Small, Small, Small)
  | insert_any(FewKeys, Int, Int, Clearance)
  | remove(FewKeys)
  | pin(FewKeys)
  | unpin(FewKeys)
  | zoom_small(SmallExtent, SmallExtent)
  | zoom_any(Extent, Extent)

type Edit<K: Key + Ordered + Copy + Owned> =
  | insert(Entry<K>)
  | remove(K)
  | pin(K)
  | unpin(K)
  | set_zoom(Zoom)

fn Step.to_edit<K: Key + Ordered + Copy + Owned>(self, key_of: fn(Int) -> K) -> Edit<K> {
  match self {
    :insert_small(n, position, priority, clearance) =>
      :insert(Entry<K> { key: key_of(n), position, priority, clearance })
    :insert_any(n, position, priority, clearance) =>
      :insert(Entry<K> { key: key_of(n), position, priority, clearance })
    :remove(n) => :remove(key_of(n))
    :pin(n) => :pin(key_of(n))
    :unpin(n) => :unpin(key_of(n))
    :zoom_small(width, span) => :set_zoom(Zoom { width, span })
    :zoom_any(width, span) => :set_zoom(Zoom { width, span })
  }
}

fn compare_with_model<K: Key + Ordered + Copy + Owned>(edits: [Edit<K>]) {
  var map = SpacedMap<K, Int>.new(), kept = List<Entry<K>>(), values = Map<K, Int>()
  var zoom = Zoom { width: 1, span: 1 }, pins = Set<K>()
  for value, step in edits {
    before = model.visible(kept, pins, zoom)
    changes = match step {
      :insert(entry) => {
        kept.retain(other => other.key != entry.key)
        kept.push(entry)
        values[entry.key] = value
        map.insert(entry, value)
      }
      :remove(key) => {
        kept.retain(other => other.key != key)
        _ = values.swap_remove(key)
        _ = pins.swap_remove(key)
        removal = map.remove(key)
        expect map.entry(key) is none and not map.is_pinned(key)
        removal
      }
      :pin(key) => {
        if values.has(key) { pins.add(key) }
        map.pin(key)
      }
      :unpin(key) => {
        _ = pins.swap_remove(key)
        map.unpin(key)
      }
      :set_zoom(next) => {
        zoom = next
        map.set_zoom(next)
      }
    }

    after = model.visible(kept, pins, zoom)
    expect changes.appeared == model.difference(after, before)
    expect changes.disappeared == model.difference(before, after)
    expect map.visible() == after and map.entries() == model.by_position(kept)
    expect map.size() == kept.size and map.zoom() == zoom
    for entry in kept {
      expect map.entry(entry.key) == entry and map.get(entry.key) == values.get(entry.key)
      expect map.is_pinned(entry.key) == pins.has(entry.key)
      expect map.is_visible(entry.key) == after.has(entry)
      expect map.hidden_by(entry.key) == model.hider(after, pins, entry, zoom)
      expect map.clear_span(entry.key) == model.clear_span(kept, pins, entry, zoom)
    }
  }
}

test "the map agrees with the model after every step" (steps: List<Step>) {
  compare_with_model(steps.map(step => step.to_edit(n => n)))
}

// Positions and spans are multiples of `unit`, and clearances and widths are multiples of `pixel`.
fn random_edit(edit rng: random.Rng, unit: Int, pixel: Int) -> Edit<Int> {
  key = rng.below(120)
  match rng.below(10) {
    0 => :set_zoom(Zoom {
      width: (1 + rng.below(1000)) * pixel,
      span: (1 + rng.below(1 << rng.below(10))) * unit,
    })
    1 | 2 => :remove(key)
    else => :insert(Entry<Int> {
      key,
      position: (rng.below(2001) - 1000) * unit,
      priority: rng.below(20),
      clearance: rng.below(1 << rng.below(10)) * pixel,
    })
  }
}

test "a map with many leaves agrees with the model as it's zoomed, in small units or huge ones" {
  huge = Int.max_value() / 1000
  (unit, pixel) = (each(1, huge), each(1, huge))
  var rng = random.new(each(1, 2)), edits = List<Edit<Int>>()
  for _ in 0..300 { edits.push(random_edit(edit rng, unit, pixel)) }
  compare_with_model(edits)
}

test "a map with many leaves agrees with the model, whether few of its keys are pinned or most" {
  pins_in_ten = each(2, 8)
  var rng = random.new(each(1, 2)), edits = List<Edit<Int>>()
  for _ in 0..250 {
    edits.push(random_edit(edit rng, 1, 1))
    key = rng.below(120)
    edits.push(if rng.below(10) < pins_in_ten { :pin(key) } else { :unpin(key) })
  }

  compare_with_model(edits)
}

test "a map with tuples for keys agrees with the model" (steps: List<Step>) {
  compare_with_model(steps.map(step => step.to_edit(n => (n % 2, "row {n / 2}"))))
}

data Section { book: Text, numbers: List<Int> }

Section is Ordered

test "a map with records for keys agrees with the model" (steps: List<Step>) {
  compare_with_model(steps.map(step => step.to_edit(n => Section {
    book: "book {n % 2}",
    numbers: List.filled(n / 2, 1),
  })))
}

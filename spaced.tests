import ./core/samples { label }

fn map_of(labels: [Entry<Text>]) -> SpacedMap<Text, Int> {
  var map = SpacedMap<Text, Int>.new()
  for entry in labels { map.insert(entry, 0) }
  map
}

test "a stronger neighbor hides an entry until it goes away" {
  (town, city) = (label("town", 0, 1), label("city", 5, 2))
  var map = map_of([town])
  expect map.insert(city, 7) == Changes<Text> { appeared: [city], disappeared: [town] }
  expect map.size() == 2 and map.entry("town") == town and map.get("town") == 0
  expect map.remove("city") == Changes<Text> { appeared: [town], disappeared: [city] }
  expect map.size() == 1 and map.entry("city") is none and map.get("city") is none
}

test "a hidden entry hides nothing, so one edit can flip a whole row" {
  (a, b, c) = (label("a", 0, 5), label("b", 6, 4), label("c", 12, 3))
  (d, e) = (label("d", 18, 2), label("e", 24, 1))
  var map = map_of([b, c, d, e])
  expect map.insert(a, 0) == Changes<Text> { appeared: [a, c, e], disappeared: [b, d] }
  expect map.remove("a") == Changes<Text> { appeared: [b, d], disappeared: [a, c, e] }
}

test "a tie goes to the smaller key, whichever came first" {
  (a, b) = (label("a", 3, 1), label("b", 0, 1))
  expect map_of([a, b]).visible() == [a] and map_of([b, a]).visible() == [a]
}

test "an edit that touches nothing visible reports nothing" {
  var map = map_of([label("city", 0, 2)])
  expect map.insert(label("town", 5, 1), 0) == Changes<Text> {}
  expect map.remove("town") == Changes<Text> {}
  expect map.remove("nowhere") == Changes<Text> {}
  expect map.insert(label("city", 0, 2), 9) == Changes<Text> {}
  expect map.get("city") == 9
}

test "a replacement is one edit, so what stays hidden doesn't flicker" {
  (here, there) = (label("city", 0, 2), label("city", 9, 2))
  var map = map_of([here, label("town", 5, 1)])
  expect map.insert(there, 0) == Changes<Text> { appeared: [there], disappeared: [here] }
  expect map.size() == 2
}

test "a value can be edited in place" {
  (town, city) = (label("town", 5, 1), label("city", 0, 2))
  var map = map_of([town, city])
  if edit map.get("city") is some(visits) { visits += 1 }
  expect map.get("city") == 1 and map.get("town") == 0
  if edit map.get("town") is some(visits) { visits += 2 }
  expect map.get("city") == 1 and map.get("town") == 2
  expect map.entries() == [city, town] and map.visible() == [city]
}

test "a hidden entry names the strongest of those that hide it" {
  (west, east) = (label("west", -6, 2), label("east", 9, 3))
  var map = map_of([label("town", 0, 1), west, east])
  expect map.hidden_by("town") == east and not map.is_visible("town")
  map.remove("east")
  expect map.hidden_by("town") == west
  map.remove("west")
  expect map.hidden_by("town") is none and map.is_visible("town")
  expect map.hidden_by("west") is none and not map.is_visible("west")
}

test "a range includes both of its ends" {
  (a, b, c) = (label("a", 0, 2), label("b", 5, 1), label("c", 10, 2))
  map = map_of([c, b, a, label("d", 20, 1)])
  expect map.visible_between(0, 10) == [a, c] and map.entries_between(0, 10) == [a, b, c]
  expect map.visible_between(1, 9) == [] and map.entries_between(1, 9) == [b]
  expect map.entries_between(10, 0) == []
}

fn zoom_of(width: Extent, span: Extent) -> Zoom { Zoom { width, span } }

test "a zoom reports just the entries that come or go" {
  (a, b, c) = (label("a", 0, 3), label("b", 8, 2), label("c", 16, 1))
  var map = map_of([a, b, c])
  expect map.zoom() == zoom_of(1, 1) and map.visible() == [a, c]
  expect map.set_zoom(zoom_of(1000, 800)) == Changes<Text> { appeared: [b] }
  expect map.set_zoom(zoom_of(1000, 801)) == Changes<Text> { disappeared: [b] }
  expect map.set_zoom(zoom_of(1000, 1600)) == Changes<Text> {}
  expect map.set_zoom(zoom_of(1000, 1601)) == Changes<Text> { disappeared: [c] }
  expect map.hidden_by("c") == a
}

test "zooming in can hide an entry, and the same ratio changes nothing" {
  (a, b, c) = (label("a", 0, 3), label("b", 8, 2), label("c", 12, 1))
  var map = map_of([a, b, c])
  expect map.visible() == [a, c]
  expect map.set_zoom(zoom_of(5, 4)) == Changes<Text> { appeared: [b], disappeared: [c] }
  expect map.hidden_by("c") == b
  expect map.set_zoom(zoom_of(10, 8)) == Changes<Text> {}
  expect map.zoom() == zoom_of(10, 8)
  expect map.set_zoom(zoom_of(1, 1)) == Changes<Text> { appeared: [c], disappeared: [b] }
}

test "an empty map keeps its zoom, and edits follow it" {
  (a, b) = (label("a", 0, 2), label("b", 100, 1, 5))
  var map = map_of([])
  expect map.set_zoom(zoom_of(100, 1000)) == Changes<Text> {}
  expect map.insert(a, 0) == Changes<Text> { appeared: [a] }
  expect map.insert(label("b", 99, 1, 5), 0) == Changes<Text> {}
  expect map.hidden_by("b") == a
  expect map.insert(b, 0) == Changes<Text> { appeared: [b] }
  expect map.visible_between(50, 100) == [b]
  map.remove("a")
  map.remove("b")
  expect map.zoom() == zoom_of(100, 1000)
}

test "a zoom is exact across the whole range of positions" {
  (least, most) = (Int.min_value(), Int.max_value())
  (a, b) = (label("a", least, 2, 3), label("b", most, 1, 0))
  var map = map_of([a, b])
  expect map.set_zoom(zoom_of(1, 6148914691236517205)) == Changes<Text> {}
  expect map.visible() == [a, b]
  expect map.set_zoom(zoom_of(1, 6148914691236517206)) == Changes<Text> { disappeared: [b] }
  expect map.clear_span("b") == 6148914691236517205
  expect map.set_zoom(zoom_of(most, most)) == Changes<Text> { appeared: [b] }
}

test "a clear span counts the stronger entries that are hidden too" {
  (a, b, c) = (label("a", 0, 3), label("b", 8, 2), label("c", 12, 1))
  var map = map_of([a, b, c])
  map.set_zoom(zoom_of(1000, 2000))
  expect map.visible() == [a]
  expect map.clear_span("a") == 2000 and map.clear_span("b") == 800 and map.clear_span("c") == 400
  expect map.clear_span("nowhere") is none
  map.set_zoom(zoom_of(1001, 1001))
  expect map.is_visible("c") and map.clear_span("b") == 800 and map.clear_span("c") == 400
  map.set_zoom(zoom_of(1, 1))
  expect map.clear_span("b") is none
}

test "no zoom changes whether two entries can share a position" {
  (wide, narrow, b) = (label("a", 5, 1, 1), label("a", 5, 1, 0), label("b", 5, 1, 0))
  var map = map_of([wide, b])
  expect map.set_zoom(zoom_of(Int.max_value(), 1)) == Changes<Text> {}
  expect map.hidden_by("b") == wide and map.clear_span("b") is none
  expect map.insert(narrow, 0) == Changes<Text> { appeared: [narrow, b], disappeared: [wide] }
  expect map.set_zoom(zoom_of(1, Int.max_value())) == Changes<Text> {}
  expect map.clear_span("b") == Int.max_value()
}

test "one zoom shows half of 100,000 entries, and zooming back hides them" {
  row = List.filled_by(100_000, key => Entry<Int> {
    key,
    position: 10 * key,
    priority: key,
    clearance: 15,
  })

  evens = row.filter(entry => entry.key % 2 == 0)
  var map = SpacedMap<Int, ()>.new()
  for _, entry in reverse row { map.insert(entry, ()) }
  expect map.visible() == row.filter(entry => entry.key % 2 == 1)
  expect map.set_zoom(zoom_of(3, 2)) == Changes<Int> { appeared: evens }
  expect map.set_zoom(zoom_of(1, 1)) == Changes<Int> { disappeared: evens }
}

test "a pinned entry's neighbors give way, and one unpin undoes two pins" {
  (a, b, c) = (label("a", 0, 3), label("b", 8, 2), label("c", 16, 1))
  var map = map_of([a, b, c])
  expect map.visible() == [a, c]
  expect map.pin("b") == Changes<Text> { appeared: [b], disappeared: [a, c] }
  expect map.hidden_by("a") == b and map.hidden_by("c") == b
  expect map.pin("b") == Changes<Text> {}
  expect map.unpin("b") == Changes<Text> { appeared: [a, c], disappeared: [b] }
  expect not map.is_pinned("b")
}

test "a pin has knock-on effects, and ends when its key is removed" {
  (a, b, c, d) = (label("a", 0, 1), label("b", 8, 4), label("c", 16, 3), label("d", 24, 2))
  var map = map_of([a, b, c, d])
  expect map.visible() == [b, d]
  expect map.pin("a") == Changes<Text> { appeared: [a, c], disappeared: [b, d] }
  expect map.hidden_by("d") == c
  expect map.remove("a") == Changes<Text> { appeared: [b, d], disappeared: [a, c] }
  expect map.insert(a, 0) == Changes<Text> {}
  expect not map.is_pinned("a")
}

test "a pin lifts the lowest priority above the highest" {
  (least, most) = (Int.min_value(), Int.max_value())
  (a, b) = (label("a", 5, most, 1), label("b", 5, least, 0))
  var map = map_of([a, b])
  expect map.pin("b") == Changes<Text> { appeared: [b], disappeared: [a] }
  expect map.insert(label("a", 5, most, 2), 0) == Changes<Text> {}
  expect map.hidden_by("a") == b
}

test "a pin moves with its key" {
  (a, c) = (label("a", 0, 3), label("c", 100, 2))
  (here, there) = (label("b", 4, 1), label("b", 96, 1))
  var map = map_of([a, here, c])
  expect map.pin("b") == Changes<Text> { appeared: [here], disappeared: [a] }
  expect map.insert(there, 0) == Changes<Text> { appeared: [a, there], disappeared: [here, c] }
  expect map.is_pinned("b")
}

test "pinning a visible entry reports nothing, and the pin lasts through a zoom" {
  (a, b) = (label("a", 0, 2), label("b", 50, 1))
  var map = map_of([a, b])
  expect map.visible() == [a, b]
  expect map.pin("b") == Changes<Text> {}
  expect map.is_pinned("b")
  expect map.set_zoom(zoom_of(1, 6)) == Changes<Text> { disappeared: [a] }
  expect map.hidden_by("a") == b
  expect map.unpin("b") == Changes<Text> { appeared: [a], disappeared: [b] }
}

test "a pin on an absent key isn't remembered, and a needless unpin does nothing" {
  a = label("a", 0, 2)
  var map = map_of([])
  expect map.pin("x") == Changes<Text> {}
  expect map.size() == 0 and not map.is_pinned("x")
  map.insert(a, 0)
  map.insert(label("x", 3, 1), 0)
  expect not map.is_pinned("x") and map.hidden_by("x") == a
  expect map.unpin("a") == Changes<Text> {}
  expect map.unpin("y") == Changes<Text> {}
}

test "each key has a pin of its own" {
  (a, b, c, d) = (label("a", 0, 9), label("b", 5, 1), label("c", 100, 9), label("d", 105, 1))
  var map = map_of([a, b, c, d])
  map.pin("b")
  map.pin("d")
  expect map.is_pinned("b") and map.is_pinned("d") and map.visible() == [b, d]
  expect map.unpin("b") == Changes<Text> { appeared: [a], disappeared: [b] }
  expect map.is_pinned("d") and map.is_visible("d")
}

test "of two pinned entries that are too close, the stronger shows, whichever was pinned first" {
  (a, b) = (label("a", 0, each(1, 2)), label("b", 5, 1))
  var map = map_of([a, b])
  for key in each(["a", "b"], ["b", "a"]) { map.pin(key) }
  expect map.visible() == [a] and map.hidden_by("b") == a and map.is_pinned("b")
  expect map.unpin("a") == Changes<Text> { appeared: [b], disappeared: [a] }
}

test "a pinned hider is stronger than any other" {
  (west, east) = (label("west", -6, 0), label("east", 9, 3))
  var map = map_of([label("town", 0, 1), west, east])
  map.pin("west")
  expect map.hidden_by("town") == west
  expect map.unpin("west") == Changes<Text> {}
  expect map.hidden_by("town") == east
}

test "a clear span counts a pinned entry as the stronger" {
  var map = map_of([label("a", 0, 3), label("b", 8, 2)])
  map.set_zoom(zoom_of(1000, 2000))
  map.pin("b")
  expect map.clear_span("a") == 800 and map.clear_span("b") == 2000
  map.pin("a")
  expect map.clear_span("a") == 2000 and map.clear_span("b") == 800
}

test "removing the strongest of three pins lets the next one hide the last" {
  (a, b, c) = (label("a", 0, 3), label("b", 8, 2), label("c", 16, 1))
  var map = map_of([a, b, c])
  for key in ["a", "b", "c"] { expect map.pin(key) == Changes<Text> {} }
  expect map.visible() == [a, c] and map.hidden_by("b") == a
  expect map.remove("a") == Changes<Text> { appeared: [b], disappeared: [a, c] }
  expect map.hidden_by("c") == b and map.is_pinned("b") and map.is_pinned("c")
}

test "a pin outlasts a new value and a new priority" {
  (a, weak, strong) = (label("a", 0, 3), label("b", 8, 1), label("b", 8, 9))
  var map = map_of([a])
  map.insert(weak, 5)
  expect map.pin("b") == Changes<Text> { appeared: [weak], disappeared: [a] }
  expect map.insert(weak, 7) == Changes<Text> {}
  expect map.is_pinned("b") and map.get("b") == 7
  expect map.insert(strong, 7) == Changes<Text> { appeared: [strong], disappeared: [weak] }
  expect map.unpin("b") == Changes<Text> {}
  expect map.hidden_by("a") == strong
}

test "the weaker of two pins shows at its clear span, and stays pinned beyond it" {
  b = label("b", 5, 1)
  var map = map_of([label("a", 0, 2), b])
  for key in ["a", "b"] { map.pin(key) }
  expect map.clear_span("b") is none
  expect map.set_zoom(zoom_of(1000, 1000)) == Changes<Text> {}
  expect map.clear_span("b") == 500
  expect map.set_zoom(zoom_of(1000, 500)) == Changes<Text> { appeared: [b] }
  expect map.set_zoom(zoom_of(1000, 501)) == Changes<Text> { disappeared: [b] }
  expect map.is_pinned("b")
}

test "a pin breaks a tie between two hiders, until its key is removed" {
  (a, b, c) = (label("a", -7, 2), label("b", 0, 1), label("c", 7, 2))
  var map = map_of([a, b, c])
  expect map.hidden_by("b") == a
  expect map.pin("c") == Changes<Text> {}
  expect map.hidden_by("b") == c
  expect map.remove("c") == Changes<Text> { disappeared: [c] }
  expect map.hidden_by("b") == a
}

test "a pin hides every entry that shares its position, and they're listed by key" {
  (a, b, c) = (label("a", 5, 1, 0), label("b", 5, 1, 0), label("c", 5, 0, 1))
  var map = map_of([b, a, c])
  expect map.visible_between(5, 5) == [a, b] and map.hidden_by("c") == a
  expect map.pin("c") == Changes<Text> { appeared: [c], disappeared: [a, b] }
  expect map.entries_between(5, 5) == [a, b, c] and map.visible_between(6, 4) == []
  expect map.unpin("c") == Changes<Text> { appeared: [a, b], disappeared: [c] }
}

test "an entry that a zoom hid stays hidden if it's inserted again, until its hider goes" {
  (a, b) = (label("a", 0, 1), label("b", 30, 2))
  var map = map_of([a, b])
  expect map.set_zoom(zoom_of(1, 4)) == Changes<Text> { disappeared: [a] }
  expect map.insert(a, 0) == Changes<Text> {}
  expect map.remove("b") == Changes<Text> { appeared: [a], disappeared: [b] }
  expect map.entries_between(0, 30) == [a] and map.visible_between(1, 30) == []
}

test "a tie between tuples goes by their first parts, and then by the next" {
  keys: List<(Int, Text)> = [(2, "a"), (1, "z"), (1, "b")]
  var map = SpacedMap<(Int, Text), ()>.new()
  for key in keys {
    map.insert(Entry { key, position: 0, priority: 0, clearance: 1 }, ())
  }

  expect map.entries().map(entry => entry.key) == keys.reversed()
  expect map.hidden_by((2, "a"))?.key == keys[2]
  expect map.remove((1, "b")).appeared.map(entry => entry.key) == [keys[1]]
}

test "a clearance can be zero, but not negative" {
  expect Clearance.of(0) == 0 and Clearance.of(-1) is none
}

test "a width or a span can be 1 or the largest position, but not zero or less" {
  expect Extent.of(1) == 1 and Extent.of(Int.max_value()) == Int.max_value()
  expect Extent.of(each(0, -1, Int.min_value())) is none
}

test "clearances may reach past the ends of Int's range" {
  (least, most) = (Int.min_value(), Int.max_value())
  (first, last) = (label("first", least, most, most), label("last", most, most, most))
  (near, clear) = (label("near", -2, least, 0), label("clear", -1, least, 0))
  edge = label("edge", most, least, 0)
  var map = map_of([near, clear, edge, first, last])
  expect map.visible() == [first, clear, last]
  expect map.remove("first").appeared == [near]
  expect map.remove("last").appeared == [edge]
}

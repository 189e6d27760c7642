fn label(key: Str, position: Int, priority: Int, clearance: Clearance = 10) -> Entry<Text> {
  Entry<Text> { key, position, priority, clearance }
}

fn map_of(labels: [Entry<Text>]) -> SpacedMap<Text, Int> {
  var map = SpacedMap<Text, Int>.new()
  for entry in labels { map.insert(entry, 0) }
  map
}

test "a stronger neighbor hides an entry until it goes away" {
  (town, city) = (label("town", 0, 1), label("city", 5, 2))
  var map = map_of([town])
  expect map.insert(city, 7) == Changes<Text> { appeared: [city], disappeared: [town] }
  expect map.size() == 2 and map.entry("town") == town and map.get("town") == 0
  expect map.remove("city") == Changes<Text> { appeared: [town], disappeared: [city] }
  expect map.size() == 1 and map.entry("city") is none and map.get("city") is none
}

test "a hidden entry hides nothing, so one edit can flip a whole row" {
  (a, b, c) = (label("a", 0, 5), label("b", 6, 4), label("c", 12, 3))
  (d, e) = (label("d", 18, 2), label("e", 24, 1))
  var map = map_of([b, c, d, e])
  expect map.insert(a, 0) == Changes<Text> { appeared: [a, c, e], disappeared: [b, d] }
  expect map.remove("a") == Changes<Text> { appeared: [b, d], disappeared: [a, c, e] }
}

test "a tie goes to the smaller key, whichever came first" {
  (a, b) = (label("a", 3, 1), label("b", 0, 1))
  expect map_of([a, b]).visible() == [a] and map_of([b, a]).visible() == [a]
}

test "an edit that touches nothing visible reports nothing" {
  var map = map_of([label("city", 0, 2)])
  expect map.insert(label("town", 5, 1), 0) == Changes<Text> {}
  expect map.remove("town") == Changes<Text> {}
  expect map.remove("nowhere") == Changes<Text> {}
  expect map.insert(label("city", 0, 2), 9) == Changes<Text> {}
  expect map.get("city") == 9
}

test "a replacement is one edit, so what stays hidden doesn't flicker" {
  (here, there) = (label("city", 0, 2), label("city", 9, 2))
  var map = map_of([here, label("town", 5, 1)])
  expect map.insert(there, 0) == Changes<Text> { appeared: [there], disappeared: [here] }
  expect map.size() == 2
}

test "a value can be edited in place" {
  var map = map_of([label("city", 0, 2)])
  if edit map.get("city") is some(visits) { visits += 1 }
  expect map.get("city") == 1
}

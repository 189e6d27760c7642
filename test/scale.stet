// Runs large maps in the shapes that are hardest on an edit, checks the results and prints the
// times. Its argument, if it has one, is the number of entries. growth.sh limits each shape's work.

import random
import spaced { Entry, Extent, SpacedMap, Zoom }
import ./support/confirm { confirm }

type Markers = SpacedMap<Int, ()>

fn timed(title: Str, work: fn()) {
  start = Clock.monotonic()
  work()
  Console.print("{title.pad_end(60)}{(Clock.monotonic() - start).ms()} ms")
}

fn scattered(count: Int) {
  var rng = random.new(1), map = Markers.new(), shown = 0
  timed(
    "scattered: insert each",
    () => for key in 0..count {
      (position, priority, clearance) = (rng.below(count * 10), rng.below(1000), rng.below(200))
      changes = map.insert(Entry<Int> { key, position, priority, clearance }, ())
      shown += changes.appeared.size - changes.disappeared.size
    },
  )

  timed("scattered: ask what hides each", () => {
    confirm(map.entries().count(entry => map.hidden_by(entry.key) is none) == shown)
  })

  timed(
    "scattered: list those at each one's position",
    () => for entry in map.entries() {
      confirm(map.entries_between(entry.position, entry.position).has(entry))
    },
  )

  timed("scattered: remove each", () => for key in 0..count { map.remove(key) })
  confirm(map.visible().is_empty())
}

// Clearances come in every scale, from nothing to more than the whole line, and the narrower
// entries are the stronger.
fn ragged(count: Size) {
  var rng = random.new(3), map = Markers.new()
  for key in 0..count {
    (position, clearance) = (rng.below(count * 10), rng.below(1 << rng.below(24)))
    map.insert(Entry<Int> { key, position, priority: -clearance, clearance }, ())
  }

  shown = map.visible()
  timed(
    "ragged: remove and restore each visible one",
    () => for entry in shown {
      confirm(map.remove(entry.key).appeared == map.insert(entry, ()).disappeared)
    },
  )

  timed(
    "ragged: list those at each visible one's position",
    () => for entry in shown {
      confirm(map.entries_between(entry.position, entry.position).has(entry))
    },
  )
}

// Each edit changes which entry hides all the others.
fn pile(count: Size) {
  var rng = random.new(2), map = Markers.new()
  timed(
    "pile: insert each, weakest first",
    () => for key in 0..count {
      entry = Entry<Int> { key, position: rng.below(count), priority: key, clearance: count }
      confirm(map.insert(entry, ()).appeared == [entry])
    },
  )

  timed(
    "pile: remove each, strongest first",
    () => for key in reverse 1..count { confirm(map.remove(key).appeared[0].key == key - 1) },
  )
}

// Each entry is too close to the next, and outranks it.
fn dominoes(count: Int) {
  var map = Markers.new()
  for key in 0..count {
    map.insert(Entry<Int> { key, position: key, priority: 0, clearance: 2 }, ())
  }

  timed("dominoes: one removal flips them all", () => {
    changes = map.remove(0)
    confirm(changes.appeared.size + changes.disappeared.size == count)
  })
}

// Narrow entries are mixed with stronger, wide ones that a distant anchor keeps hidden, and that a
// search has to look past. One blanket covers the lot.
fn blanket(count: Size) {
  var map = Markers.new()
  map.insert(Entry<Int> { key: -1, position: -2 * count, priority: 3, clearance: 1 }, ())
  for key in 0..count {
    (priority, clearance) = if key % 2 == 0 { (1, 3 * count) } else { (0, 1) }
    map.insert(Entry<Int> { key, position: key, priority, clearance }, ())
  }

  cover = Entry<Int> { key: -2, position: 0, priority: 2, clearance: count }
  timed("blanket: one insert hides half", () => {
    confirm(map.insert(cover, ()).disappeared.size == count / 2)
  })

  timed("blanket: one removal brings them back", () => {
    confirm(map.remove(cover.key).appeared.size == count / 2)
  })
}

// A row of dominoes is mixed with stronger, wide entries that a distant anchor keeps hidden.
fn thicket(count: Size) {
  var map = Markers.new()
  row = count / 2
  map.insert(Entry<Int> { key: -1, position: -2 * count, priority: 3, clearance: 1 }, ())
  for key in 0..row {
    map.insert(Entry<Int> { key, position: key, priority: 0, clearance: 2 }, ())
    map.insert(Entry<Int> { key: row + key, position: key, priority: 1, clearance: 3 * count }, ())
  }

  timed("thicket: one removal flips the row", () => {
    changes = map.remove(0)
    confirm(changes.appeared.size + changes.disappeared.size == row)
  })

  timed(
    "thicket: remove each of the row, weakest first",
    () => for key in reverse 1..row { confirm(map.remove(key).appeared.is_empty()) },
  )
}

// Entries with no clearance share a position with stronger, wide ones that an anchor keeps hidden.
fn stack(count: Size) {
  var map = Markers.new()
  cover = Entry<Int> { key: -2, position: 0, priority: 2, clearance: 1 }
  map.insert(cover, ())
  map.insert(Entry<Int> { key: -1, position: -10, priority: 3, clearance: 1 }, ())
  for key in 0..count {
    (priority, clearance) = if key % 2 == 0 { (1, 20) } else { (0, 0) }
    map.insert(Entry<Int> { key, position: 0, priority, clearance }, ())
  }

  timed("stack: one removal uncovers half", () => {
    confirm(map.remove(cover.key).appeared.size == count / 2)
  })
}

// The earlier entry always wins, and every other one is wide. So each wide entry has a different
// strongest hider, at the far end of its clearance.
fn timeline(count: Size) {
  var map = Markers.new()
  for key in 0..count {
    clearance = if key % 2 == 0 { 1 } else { count / 8 + 2 }
    map.insert(Entry<Int> { key, position: key, priority: 0, clearance }, ())
  }

  timed(
    "timeline: remove and restore each visible one",
    () => for entry in map.visible_between(1, count) {
      confirm(map.remove(entry.key).appeared == map.insert(entry, ()).disappeared)
    },
  )
}

// Wide entries reach over a row of narrow ones. Each is hidden by its own anchor and no other, so
// no hider rules out more than one of them.
fn ladder(count: Size) {
  var map = Markers.new()
  rungs = count / 3
  for rung in 0..rungs {
    reach = count + rung
    anchor = Entry<Int> { key: 3 * rung, position: -reach, priority: 2 * rung + 2, clearance: 1 }
    wide = Entry<Int> {
      key: 3 * rung + 1,
      position: 0,
      priority: 2 * rung + 1,
      clearance: reach + 1,
    }

    narrow = Entry<Int> { key: 3 * rung + 2, position: rung + 1, priority: 0, clearance: 1 }
    for entry in [anchor, wide, narrow] { map.insert(entry, ()) }
  }

  cover = Entry<Int> { key: -1, position: 3 * count, priority: 1, clearance: 3 * count }
  timed("ladder: one insert hides the row", () => {
    changes = map.insert(cover, ())
    confirm(changes.appeared == [cover] and changes.disappeared.size == rungs)
  })
}

fn scattered_events(count: Size) -> List<Entry<Int>> {
  var rng = random.new(4), events = List<Entry<Int>>()
  for key in 0..count {
    (position, priority) = (rng.below(count * 1000), rng.below(1000))
    events.push(Entry<Int> { key, position, priority, clearance: 20 + rng.below(100) })
  }

  events
}

// Each entry is too close to the next until the map is zoomed in. The strongest comes first.
fn row_of_events(count: Size) -> List<Entry<Int>> {
  List
    .filled_by(count, key => Entry<Int> { key, position: 10 * key, priority: key, clearance: 15 })
    .reversed()
}

// Zooms until nearly all, some and just one of the entries are visible. Then it zooms the slow way,
// by inserting each again with a new clearance.
fn zooming(title: Str, events: [Entry<Int>]) {
  var map = Markers.new()
  timed("{title}: insert each", () => for entry in events { map.insert(entry, ()) })

  shown = map.visible()
  for (width, span) in [(1000, 1), (1, 30), (1, 1_000_000_000), (1, 1)] {
    timed("{title}: zoom to width {width}, span {span}", () => {
      map.set_zoom(Zoom { width, span })
    })
  }

  confirm(map.visible() == shown)

  // In the other order, each insert would flip the rest of a row.
  timed(
    "{title}: insert each again",
    () => for _, entry in reverse events {
      map.insert(Entry<Int> { ..entry, clearance: entry.clearance / 2 }, ())
    },
  )
}

// Asks how far to zoom in, with the whole line drawn across many screens and then across just one.
fn searching(count: Size) {
  var map = Markers.new()
  for entry in scattered_events(count) { map.insert(entry, ()) }
  span = 1000 * count + 1
  for width in [100 * count + 1, 1000] {
    map.set_zoom(Zoom { width, span })
    timed(
      "searching: ask for each clear span at width {width}",
      () => for key in 0..count { confirm(map.clear_span(key) != span or map.is_visible(key)) },
    )
  }
}

// Brings each entry forward and puts it back, by its priority and then by a pin. Then it pins them
// all. The larger the span, the more of the entries hide each other.
fn pinning(count: Size, span: Extent) {
  var map = Markers.new(), by_priority = 0, by_pin = 0
  map.set_zoom(Zoom { width: 1, span })
  events = scattered_events(count)
  for entry in events { map.insert(entry, ()) }

  (title, shown) = ("pinning at span {span}", map.visible())
  timed(
    "{title}: raise and lower each",
    () => for entry in events {
      by_priority += map.insert(Entry<Int> { ..entry, priority: Int.max_value() }, ()).appeared.size
      map.insert(entry, ())
    },
  )

  timed(
    "{title}: pin and unpin each",
    () => for key in 0..count {
      by_pin += map.pin(key).appeared.size
      map.unpin(key)
    },
  )

  // Only an insert reports an entry that was already showing.
  confirm(by_pin == by_priority - shown.size)
  timed("{title}: pin them all", () => for key in 0..count { map.pin(key) })
  confirm(map.visible() == shown)
  timed("{title}: unpin them all", () => for key in 0..count { map.unpin(key) })
  confirm(map.visible() == shown)
}

fn requested_count() -> Size? {
  match Env.args() {
    [] => 50_000
    [word] => Size.of(try word.to_int())
    else => none
  }
}

fn main() -> u8 {
  count = requested_count() else {
    Log.line("usage: scale [ENTRIES]")
    return 2
  }

  scattered(count)
  ragged(count)
  pile(count)
  dominoes(count)
  blanket(count)
  thicket(count)
  stack(count)
  timeline(count)
  ladder(count)
  zooming("events", scattered_events(count))
  zooming("row", row_of_events(count))
  searching(count)
  pinning(count, 30)
  pinning(count, 1_000_000_000)
  0
}

// Covers a row of 100,000 entries by each kind of edit, among as many wide ones that a search can't
// pass over. It checks each edit's answer, and prints and limits its time. crowd.sh runs it.

import spaced { Changes, Entry, SpacedMap, Zoom }
import unix
import ../support/confirm { confirm }

type Labels = SpacedMap<Text, ()>

const length = 100_000
const time_limit = 2s

fn label(key: Str, position: Int, priority: Int, clearance: Int) -> Entry<Text> {
  Entry<Text> { key, position, priority, clearance }
}

// Unlike the time of day, this stands still while other scripts have the processor.
fn cpu_time() -> Duration {
  Duration.from_ms(unix.Process.read_clock(:thread) / 1_000_000)
}

fn check(title: Str, expected: Changes<Text>, make_edit: fn() -> Changes<Text>) {
  start = cpu_time()
  changes = make_edit()
  time = cpu_time() - start
  Console.print("{title.pad_end(40)}{time.ms()} ms")
  confirm(changes == expected)
  if time > time_limit { panic("an edit took too long") }
}

// Only the row and the anchor are visible.
type Crowd { map: Labels, anchor: Entry<Text>, row: List<Entry<Text>>, cover: Entry<Text> }

// Every position is multiplied by `scale`, and the map is zoomed out to match.
fn Crowd.new(scale: Int = 1) -> Crowd {
  anchor = label("anchor", 2 * length * scale, 3, 1)
  row = List.filled_by(length, i => label("r_{i}", (i + 1) * scale, 2, 1))
  cover = label("cover", 0, 0, length + 1)

  var map = Labels.new()
  map.set_zoom(Zoom { width: 1, span: scale.abs() })
  for entry in [anchor] + row + [cover] { map.insert(entry, ()) }

  // Every other wide entry reaches over the row, and the anchor hides them all.
  for i in 0..length {
    position = (i + 3) * length
    clearance = if i % 2 == 0 { position + length } else { position - length }
    map.insert(label("w_{i}", position * scale, 1, clearance), ())
  }

  confirm(map.visible() == (row + [anchor]).sorted())
  Crowd { map, anchor, row, cover }
}

fn by_pinning(take crowd: Crowd) {
  (row, cover) = (crowd.row, crowd.cover)
  check("pin the cover", Changes { appeared: [cover], disappeared: row }, () => {
    crowd.map.pin("cover")
  })

  confirm(crowd.map.hidden_by("r_0") == cover and crowd.map.hidden_by("w_0") == cover)
  confirm(crowd.map.hidden_by("w_1") == crowd.anchor)
  check("unpin it", Changes { appeared: row, disappeared: [cover] }, () => crowd.map.unpin("cover"))
}

fn by_inserting(take crowd: Crowd) {
  (row, cover) = (crowd.row, Entry<Text> { ..crowd.cover, priority: 9 })
  check("insert a stronger cover", Changes { appeared: [cover], disappeared: row }, () => {
    crowd.map.insert(cover, ())
  })

  check("remove it", Changes { appeared: row, disappeared: [cover] }, () => {
    crowd.map.remove("cover")
  })
}

// The lid holds a stronger cover down by its pin or by its priority, until it loses that.
fn by_lifting_a_lid(take crowd: Crowd, is_pinned: Bool) {
  lid = label("lid", -length, if is_pinned { 0 } else { 10 }, 1)
  cover = Entry<Text> { ..crowd.cover, priority: 9 }
  check("insert a lid", Changes { appeared: [lid] }, () => crowd.map.insert(lid, ()))
  if is_pinned { check("pin the lid", Changes {}, () => crowd.map.pin("lid")) }
  check("insert the cover beneath it", Changes {}, () => crowd.map.insert(cover, ()))
  confirm(crowd.map.hidden_by("cover") == lid)

  lifted = Changes<Text> { appeared: [cover], disappeared: [lid] + crowd.row }
  if is_pinned {
    check("unpin the lid", lifted, () => crowd.map.unpin("lid"))
  } else {
    check("remove the lid", lifted, () => crowd.map.remove("lid"))
  }
}

fn mirrored_and_zoomed_out() {
  var crowd = Crowd.new(scale: -1000)
  expected = Changes<Text> { appeared: [crowd.cover], disappeared: crowd.row.reversed() }
  check("pin the cover, mirrored and zoomed out", expected, () => crowd.map.pin("cover"))
}

fn main() {
  by_pinning(Crowd.new())
  by_inserting(Crowd.new())
  by_lifting_a_lid(Crowd.new(), is_pinned: false)
  by_lifting_a_lid(Crowd.new(), is_pinned: true)
  mirrored_and_zoomed_out()
}

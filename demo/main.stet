// A timeline of spaceflight with more labels than room. A column stands for a pixel, and at first
// each year is one column wide.

import spaced { Changes, Entry, SpacedMap, Zoom }

const first_year = 1955
const columns = 60

// An event's key is its label, and its value says what happened.
type Timeline = SpacedMap<Text, Text>

// A label needs room for its mark, its letters and a space.
fn event(label: Str, year: Int, priority: Int) -> Entry<Text> {
  Entry { key: label, position: year, priority, clearance: label.size + 2 }
}

fn draw(timeline: Timeline) {
  zoom = timeline.zoom()
  var labels = "", years = ""
  for entry in timeline.visible() {
    column = (entry.position - first_year) * zoom.width / zoom.span
    mark = if timeline.is_pinned(entry.key) { "*" } else { "|" }
    labels = "{labels.pad_end(column)}{mark}{entry.key}"
    years = "{years.pad_end(column, '-')}{entry.position}"
  }

  Console.print("{labels}\n{years}")
  for entry in timeline.entries() {
    if timeline.hidden_by(entry.key) is some(hider) and timeline.get(entry.key) is some(story) {
      Console.print("  {hider.key} hides {entry.key}, {story}")
    }
  }
}

fn report(action: Str, changes: Changes<Text>) {
  appeared = changes.appeared.map(entry => "+{entry.key}")
  disappeared = changes.disappeared.map(entry => "-{entry.key}")
  Console.print("\n{action}: {(disappeared + appeared).join(" ")}")
}

// Zooms in until nothing could hide the event.
fn zoom_to(edit timeline: Timeline, label: Str) {
  if timeline.clear_span(label) is some(span) {
    changes = timeline.set_zoom(Zoom { ..timeline.zoom(), span })
    report("Zoom in to {span} years for {label}", changes)
  } else {
    Console.print("\nNo span is sure to show {label}")
  }
}

fn main() {
  var timeline = Timeline.new()
  timeline.insert(event("Sputnik", 1957, 7), "the first satellite")
  timeline.insert(event("Vostok", 1961, 8), "the first person in orbit")
  timeline.insert(event("Luna", 1966, 4), "the first soft landing on the Moon")
  timeline.insert(event("Salyut", 1971, 3), "the first space station")
  timeline.insert(event("Viking", 1976, 2), "a search for life on Mars")
  timeline.insert(event("Hubble", 1990, 6), "a telescope in orbit")
  draw(timeline)

  // Luna gets its room back, and so hides Salyut, which makes room for Viking.
  report("Remove Vostok", timeline.remove("Vostok"))
  draw(timeline)

  report("Insert Apollo", timeline.insert(event("Apollo", 1969, 9), "the first people on the Moon"))
  draw(timeline)

  report("Zoom out to 90 years", timeline.set_zoom(Zoom { width: columns, span: 90 }))
  draw(timeline)

  zoom_to(edit timeline, "Viking")
  draw(timeline)

  // Salyut is the weaker, but Apollo gives way for as long as it's pinned.
  report("Pin Salyut", timeline.pin("Salyut"))
  draw(timeline)

  report("Unpin Salyut", timeline.unpin("Salyut"))
  draw(timeline)
}

// A slow version of the rules, written from SPEC.md. It calls none of the package's functions.

import ./core/entry { Entry }

fn are_too_close(a: Entry<Int>, b: Entry<Int>) -> Bool {
  distance = (i128(a.position) - i128(b.position)).abs()
  distance < a.clearance or distance < b.clearance
}

fn strongest_first(entries: [Entry<Int>]) -> List<Entry<Int>> {
  entries.sorted_by(entry => (-i128(entry.priority), entry.key))
}

pub fn by_position(entries: [Entry<Int>]) -> List<Entry<Int>> {
  entries.sorted_by(entry => (entry.position, entry.key))
}

// Admits the entries in priority order.
pub fn visible(entries: [Entry<Int>]) -> List<Entry<Int>> {
  var admitted = List<Entry<Int>>()
  for entry in strongest_first(entries) {
    if not admitted.any(other => are_too_close(entry, other)) { admitted.push(entry) }
  }

  by_position(admitted)
}

pub fn hider(shown: [Entry<Int>], entry: Entry<Int>) -> Entry<Int>? {
  if shown.has(entry) { return none }
  strongest_first(shown.filter(other => are_too_close(entry, other)))[0]
}

pub fn difference(these: [Entry<Int>], those: [Entry<Int>]) -> List<Entry<Int>> {
  these.filter(entry => not those.has(entry))
}

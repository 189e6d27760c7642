import random
import ./core/zoom { unzoomed }
import ./model

// A layout beside a plain list of its entries.
type Trial {
  patience: Size,
  layout: Layout<Int> = Layout<Int>.new(unzoomed),
  entries: List<Entry<Int>> = [],
}

// Makes an edit, and compares all that it does with the model.
fn Trial.exchange(edit self, leaving: Entry<Int>?, arriving: Entry<Int>?) {
  before = model.visible(@entries, @layout.zoom())
  if leaving is some(entry) { @entries.retain(other => other != entry) }
  if arriving is some(entry) { @entries.push(entry) }
  after = model.visible(@entries, @layout.zoom())

  changes = @layout.exchange(leaving, arriving, @patience)
  expect changes.appeared == model.difference(after, before)
  expect changes.disappeared == model.difference(before, after)
  expect all_of(@layout.visible) == after
  expect all_of(@layout.hidden) == model.by_position(model.difference(@entries, after))
  for entry in @entries {
    expect @layout.hider_of(entry) == model.hider(after, entry, @layout.zoom())
  }
}

fn all_of(tree: Tree<Int>) -> List<Entry<Int>> { tree.between(Int.min_value(), Int.max_value()) }

// With these an edit sweeps at once, partway through, or never.
const patiences = [0, 2, 1_000_000]

// Three positions, three clearances and two priorities.
fn small_entries(key: Int) -> List<Entry<Int>> {
  List.filled_by(18, n => Entry { key, position: n % 3, clearance: n / 3 % 3, priority: n / 9 })
}

test "any three small entries come and go as the model says" {
  patience = each(patiences)
  for a in small_entries(2) {
    for b in small_entries(1) {
      for c in small_entries(3) {
        var trial = Trial { patience }
        for entry in [a, b, c] { trial.exchange(none, entry) }
        for entry in [a, b, c] { trial.exchange(entry, none) }
      }
    }
  }
}

test "a long run of edits agrees with the model, however crowded the line" {
  (width, priorities, patience) = (each(10, 200, 2000), each(1, 1000), each(patiences))
  zoom = each(unzoomed, Zoom { width: 7, span: 3 }, Zoom { width: 3, span: 7 })
  var rng = random.new(u64(width + priorities))
  var trial = Trial { patience, layout: Layout.new(zoom) }
  for _ in 0..500 {
    key = rng.below(150)
    leaving = trial.entries.first_where(entry => entry.key == key)
    longest = [3, 10, 10, 40, 400][rng.below(5)]
    entry = Entry<Int> {
      key,
      position: rng.below(width),
      priority: rng.below(priorities),
      clearance: rng.below(longest),
    }

    is_removal = rng.below(4) == 0 or leaving == entry
    trial.exchange(leaving, if is_removal { none } else { entry })
  }
}

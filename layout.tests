import random
import ./core/entry { Entry }
import ./core/pinnable { without_pins }
import ./core/samples { unpinned_at }
import ./core/zoom { unzoomed }
import ./model

// A layout beside a plain list of its entries.
type Trial {
  budget: Budget,
  layout: Layout<Int> = Layout<Int>.new(unzoomed),
  entries: List<Pinnable<Int>> = [],
}

fn Trial.pins(self) -> Set<Int> {
  Set.of(@entries.filter(entry => entry.is_pinned).map(entry => entry.without_pin.key))
}

fn Trial.expected_visible(self) -> List<Pinnable<Int>> {
  pins = @pins()
  shown = model.visible(without_pins(@entries), pins, @layout.zoom())
  shown.map(without_pin => Pinnable { without_pin, is_pinned: pins.has(without_pin.key) })
}

// Makes an edit, and compares all that it does with the model.
fn Trial.exchange(edit self, leaving: Pinnable<Int>?, arriving: Pinnable<Int>?) {
  before = @expected_visible()
  if leaving is some(entry) { @entries.retain(other => other != entry) }
  if arriving is some(entry) { @entries.push(entry) }
  after = @expected_visible()

  changes = @layout.exchange(leaving, arriving, @budget)
  expect changes.appeared == model.difference(after, before)
  expect changes.disappeared == model.difference(before, after)
  expect all_of(@layout.visible) == after
  expect all_of(@layout.hidden) == model.difference(@entries, after)
    .sorted_by(entry => (entry.without_pin.position, entry.without_pin.key))

  (shown, pins) = (without_pins(after), @pins())
  for entry in @entries {
    expect @layout.hider_of(entry)?.without_pin
      == model.hider(shown, pins, entry.without_pin, @layout.zoom())
  }
}

fn all_of(tree: Tree<Int>) -> List<Pinnable<Int>> { tree.between(Int.min_value(), Int.max_value()) }

// With these an edit sweeps at once, partway through, or never.
const budgets = [0, 2, 1_000_000].map(count => Budget.for_entries(count))

// Three positions, three clearances and two priorities.
fn small_entries(key: Int) -> List<Pinnable<Int>> {
  List.filled_by(18, n => Pinnable {
    without_pin: Entry<Int> { key, position: n % 3, clearance: n / 3 % 3, priority: n / 9 },
  })
}

test "any three small entries come and go as the model says" {
  budget = each(budgets)
  for a in small_entries(2) {
    for b in small_entries(1) {
      for c in small_entries(3) {
        var trial = Trial { budget }
        for entry in [a, b, c] { trial.exchange(none, entry) }
        for entry in [a, b, c] { trial.exchange(entry, none) }
      }
    }
  }
}

test "an edit whose searches run too long still finds what it has freed" {
  // Every other wide entry reaches over the row. Only the row's last entry hides the straggler.
  row = List.filled_by(100, i => unpinned_at(i + 1, priority: 3))
  wide = List.filled_by(
    1500,
    i => unpinned_at(1000 * i + 1000, priority: 1, clearance: 1000 * i + 800 + 400 * (i % 2)),
  )
  (cover, straggler) =
    (unpinned_at(0, priority: 4, clearance: 101), unpinned_at(500, priority: 2, clearance: 401))
  entries = row + wide + [straggler]

  var trial = Trial {
    budget: Budget.for_entries(entries.size),
    layout: Layout.of(entries, unzoomed),
    entries,
  }

  trial.exchange(none, cover)
  expect all_of(trial.layout.visible) == [cover, straggler]
  trial.exchange(cover, none)
}

test "a long run of edits agrees with the model, however crowded the line" {
  (width, priorities, budget) = (each(10, 200, 2000), each(1, 1000), each(budgets))
  zoom = each(unzoomed, Zoom { width: 7, span: 3 }, Zoom { width: 3, span: 7 })
  has_pins = each(false, true)
  var rng = random.new(u64(width + priorities))
  var trial = Trial { budget, layout: Layout.new(zoom) }
  for _ in 0..500 {
    key = rng.below(150)
    leaving = trial.entries.first_where(entry => entry.without_pin.key == key)
    longest = [3, 10, 10, 40, 400][rng.below(5)]
    without_pin = Entry<Int> {
      key,
      position: rng.below(width),
      priority: rng.below(priorities),
      clearance: rng.below(longest),
    }

    entry = Pinnable { without_pin, is_pinned: has_pins and rng.below(4) == 0 }
    is_removal = rng.below(4) == 0 or leaving == entry
    trial.exchange(leaving, if is_removal { none } else { entry })
  }
}

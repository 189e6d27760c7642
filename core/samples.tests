// Short ways to write an entry in a test. Give `entry_at` and `unpinned_at` their priority and
// clearance by label.

import ./entry { Clearance, Entry }
import ./pinnable { Pinnable }

// An entry whose key is its position.
pub fn entry_at(position: Int, priority: Int = 0, clearance: Clearance = 1) -> Entry<Int> {
  Entry { key: position, position, priority, clearance }
}

pub fn unpinned_at(position: Int, priority: Int = 0, clearance: Clearance = 1) -> Pinnable<Int> {
  Pinnable { without_pin: entry_at(position, priority, clearance) }
}

// An entry with a text for its key.
pub fn label(key: Str, position: Int, priority: Int, clearance: Clearance = 10) -> Entry<Text> {
  Entry<Text> { key, position, priority, clearance }
}

// Says when an edit should stop searching, and sweep instead.
//
// Searching is usually far cheaper, but has two bad cases. Gaps can overlap, so an edit may be
// offered the same candidates many times, and one search of a gap may visit every hidden entry. So
// there's a limit on each, of about what a sweep would cost. An edit that reaches either limit with
// work still to do finishes by sweeping.

// A sweep spends about as long on one entry as a search does on this many nodes.
const visits_per_entry = 4

// A search is only charged for its visits beyond this many. So a long run of ordinary knock-on
// effects doesn't spend the budget.
const free_visits = 100

// How many candidates an edit may decide in all, and how many more nodes it may visit.
pub type Budget { pub readonly max_candidates: Size, visits_left: Int }

// The budget for an edit to a map of this many entries.
pub fn Budget.for_entries(count: Size) -> Budget {
  Budget { max_candidates: count, visits_left: count * visits_per_entry }
}

pub fn Budget.allows_search(self) -> Bool { @visits_left > 0 }

// Pays for a search that has visited this many nodes, even if that's more than was left.
pub fn Budget.pay_for_search(edit self, visits: Int) {
  if @allows_search() and visits > free_visits { @visits_left -= visits - free_visits }
}

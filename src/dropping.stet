// A registrar keeps its newest `quota` entries and notices. A lower quota can put millions beyond
// that on one day, which is more rows than one change can remove, so they go in two steps:
// - *Dropping* saves a count of the registrar's oldest, which no reply shows from then on.
// - *Sweeping* removes their rows, then or later.
//
// The two counts start from different places. A registrar's entries are numbered 1, 2, 3 and only
// leave oldest first, so `Balance.last_dropped` counts from its first ever, and is an entry's
// number too. Notices are numbered across all registrars and ACK can take any of them, so their
// numbers count nothing. `State.dropped_notices` counts from the first row that's left, so sweeping
// lowers it.
import ./policy { Policy }

// How many of a registrar's `total` are dropped once a new one is among them. A higher quota brings
// none back.
pub fn count(already_dropped: Size, total: Int, policy: Policy) -> Size {
  max(already_dropped, total - policy.quota)
}

// Sweeping more rows than are added clears a backlog in time, and keeps each day's work small.
const swept_per_new_row = 2

// A change that sweeps for just one registrar can afford `all`. A jump may sweep for every one.
pub type Sweep = all | paced(new_rows: Size)

// The most rows to remove, when that many are dropped.
pub fn Sweep.limit(self, dropped: Size) -> Size {
  match self {
    :all => dropped
    :paced(new_rows) => min(dropped, swept_per_new_row * new_rows)
  }
}

// Notices when rules are arriving in order of priority, as from a file. The rest will then need the
// free rows to be on one side, so each rule goes next to the one before.

import ./entries { Entries }
import ./pattern { Rule }
import ./row_set { Direction, Span }

// A hole is a row that's left free for later changes, after every so many rules. That takes no more
// rows than a table that's nine tenths full has to spare.
const rules_per_hole = 9

// A rule that overlaps more than this many in 128 doesn't count toward a hole.
const max_breadth = 32

// After this many rules in a row have come in order, the next is expected to follow them, even if
// an earlier one went farther.
const long_run = 8

// `rises` and `falls` count the new rules whose priority was above or below the previous one's, and
// `run` is how many in a row have gone the more common way, which is `direction` in the table.
// The next rule belongs in `next_row`, unless its priority is behind `frontier`.
pub type SortedLoad {
  latest: Int,
  rises: Int = 0,
  falls: Int = 0,
  run: Int = 0,
  pub readonly direction: Direction = :down,
  frontier: Int,
  pub readonly next_row: Int = 0,
  rules_toward_holes: Int = 0,
  times_packed: Int = 0,
}

pub fn SortedLoad.new(first_priority: Int) -> SortedLoad {
  SortedLoad { latest: first_priority, frontier: first_priority }
}

// A load that's found to be going on in a table that has other rules. It's taken to have had a few
// rules already, so that one that's out of order can't turn it around.
pub fn SortedLoad.resumed(priority: Int, direction: Direction, next_row: Int) -> SortedLoad {
  (rises, falls) = if direction is :up { (4 * long_run, 0) } else { (0, 4 * long_run) }
  SortedLoad { latest: priority, rises, falls, direction, frontier: priority, next_row }
}

// What's known after this many rules have come in no order.
pub fn SortedLoad.ended(count: Size) -> SortedLoad {
  SortedLoad { latest: 0, rises: count / 2, falls: count / 2, frontier: 0 }
}

// One rule in 16 may be out of order, and one more, such as a catch-all that came first.
pub inline fn SortedLoad.is_under_way(self) -> Bool {
  min(@rises, @falls) <= 1 + max(@rises, @falls) / 16
}

pub inline fn SortedLoad.is_next(self, priority: Int) -> Bool {
  @is_under_way() and not @direction.is_beyond(priority, @frontier)
}

pub fn SortedLoad.is_steady(self) -> Bool { @is_next(@latest) and @run >= long_run }

// Records the priority of a rule that's about to be placed.
pub inline fn SortedLoad.note_arrival<n>(edit self, priority: Int, entries: Entries<n>) {
  @rises += Int(priority > @latest)
  @falls += Int(priority < @latest)
  previous = replace(edit @latest, priority)
  if not @is_under_way() { return }

  trend: Direction = if @falls >= @rises { :down } else { :up }
  @run = if trend.is_beyond(priority, previous) { 0 } else { @run + 1 }
  if trend != @direction {
    (@direction, @frontier) = (trend, priority)
    @next_row = if trend is :down { entries.size - 1 } else { entries.row_count - 1 - entries.size }
  }
}

// Records the row that the latest rule is about to take.
pub inline fn SortedLoad.note_row<n>(edit self, row: Size, rule: Rule<n>, entries: Entries<n>) {
  if not @is_under_way() { return }
  if not @is_next(rule.priority) {
    if @run < long_run { return }
    @next_row = row
  }

  // No later rule will have to go between two of the same priority.
  if rule.priority != @frontier
      and @times_packed == 0
      and entries.breadth(rule.pattern, near: row) <= max_breadth {
    @rules_toward_holes += 1
    if @rules_toward_holes % rules_per_hole == 0 { @next_row += @direction.step }
  }

  @frontier = rule.priority
  @next_row += @direction.step
}

// If the load has reached the end of the table and left holes on the way, returns some rows at that
// end whose rules should be packed together. It's four times as many each time, up to the whole
// table, so a rule moves 4/3 times at most on average.
pub fn SortedLoad.rows_to_pack(self, size: Size, row_count: Size) -> Span? {
  // If the table has more free rows than the holes account for, they may be anywhere.
  if (row_count - size - 1) * (rules_per_hole + 1) > row_count { return none }

  has_holes = @rules_toward_holes >= rules_per_hole and @times_packed <= 3
  if not has_holes or not @is_steady() or 0 <= @next_row < row_count { return none }

  count = row_count >> (2 * (3 - @times_packed))
  match @direction {
    :down => Span { direction: :down, first: row_count - count, last: row_count - 1 }
    :up => Span { direction: :up, first: count - 1, last: 0 }
  }
}

// Takes the first row that packing has left free.
pub fn SortedLoad.note_packed(edit self, next_row: Int) {
  @next_row = next_row
  @times_packed += 1
}

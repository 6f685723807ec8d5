// Brings free rows to where new rules are arriving. A chain only fetches one, so once those nearby
// have gone, each rule would need a longer chain than the last, however empty the table is.
//
// The rules around that place slide up or down, and keep their order. If the new rules are sorted,
// that makes one gap for them to fill. Otherwise it spaces the rules out evenly.
part of layout

// With fewer free rows than this, a few chains are cheaper than sliding the rules.
const least_free_rows = 4

// Where the new rules aren't sorted, the gap gets one in this many of the free rows.
const gap_share = 16

// The rows from `first` up to `end`. `used` lists those that have rules, of which `above_count` are
// above the place where a new rule belongs.
type Window { first: Int, end: Int, used: List<Size>, above_count: Size }

fn Window.free_count(self) -> Int { @end - @first - @used.size }

// Opens a gap between a rule's bounds and returns true, if the chains have cost enough to pay for
// it.
fn Layout.open_gap(edit self, entry: Entry<n>, bounds: Bounds, edit moves: List<Move<n>>) -> Bool {
  proved require @has_made(moves)
  claim @has_made(moves)

  window = @window_to_space(entry, bounds) else return false
  (free_count, trend) = (window.free_count(), @congestion.trend())
  gap_size = if trend is none { 1 + free_count / gap_share } else { free_count }
  @slide(window, gap_size, edit moves)
  @congestion.clear_debt()
  @homes.note_moves(window.used.size)
  if trend is some(direction) {
    top = window.first + window.above_count
    next_row = if direction is :down { top } else { top + gap_size - 1 }
    @homes.load = SortedLoad.resumed(entry.rule.priority, direction, next_row)
  }

  true
}

// Takes as many rules on each side of a new one as there are moves in the debt. It returns none if
// those have less than half their share of the free rows, since a wider window will do better.
fn Layout.window_to_space(edit self, entry: Entry<n>, bounds: Bounds) -> Window? {
  (size, row_count, count) = (@entries.size, @entries.row_count, @congestion.debt)
  is_worth_reading = bounds.below - bounds.above <= count * rows_per_move
  if not is_worth_reading or not @congestion.start_review() { return none }

  // This is where the rule would be if those between its bounds were sorted.
  var place = bounds.above + 1
  for row in bounds.above + 1..bounds.below {
    if @entries.is_used(row) and @entries.precedes(row, entry) { place += 1 }
  }

  above = @entries.first_used(Span { direction: :up, first: place - 1, last: 0 }, count + 1)
  below = @entries.first_used(Span { direction: :down, first: place, last: row_count }, count + 1)
  window = Window {
    first: (above.get(count) else @edge(:up)) + 1,
    end: below.get(count) else @edge(:down),
    used: above.first_items(count).reversed() + below.first_items(count),
    above_count: min(above.size, count),
  }

  has_its_share = 2 * window.free_count() * size >= window.used.size * (row_count - size)
  if has_its_share and window.free_count() >= least_free_rows { window } else { none }
}

// Leaves a gap at the new rule's place, and spaces a window's rules evenly over its other rows.
fn Layout.slide(edit self, window: Window, gap_size: Int, edit moves: List<Move<n>>) {
  proved require @has_made(moves)
  claim @has_made(moves)

  count = window.used.size
  targets = List.filled_by(count, rank => {
    offset = (2 * rank + 1) * (window.end - window.first - gap_size) / (2 * count)
    window.first + offset + if rank < window.above_count { 0 } else { gap_size }
  })

  // In this order, each rule only passes free rows.
  for rank, row in window.used {
    if targets[rank] < row { @move(row, targets[rank], edit moves) }
  }

  for rank, row in reverse window.used {
    if targets[rank] > row { @move(row, targets[rank], edit moves) }
  }
}

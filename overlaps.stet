// Answers the planner's questions about which rules overlap.
part of layout

// Returns a rule's bounds. A bound that doesn't rule out any row within `window` is replaced by the
// window's own, which saves looking for it.
fn Layout.bounds(edit self, entry: Entry<n>, window: Bounds) -> Bounds {
  Rule { pattern, priority, .. } = entry.rule
  upward = Span { direction: :up, first: @edge(:down), last: window.above + 1 }
  above = @entries.scan(
    pattern,
    upward,
    edit @effort,
    range => range.highest >= priority,
    row => @entries.precedes(row, entry),
  )

  can_win_tie = entry.id < @entries.newest_id
  downward = Span { direction: :down, first: @edge(:up), last: window.below - 1 }
  below = @entries.scan(
    pattern,
    downward,
    edit @effort,
    range => range.lowest < priority or (can_win_tie and range.lowest == priority),
    row => not @entries.precedes(row, entry),
  )

  Bounds { above: above else window.above, below: below else window.below }
}

// Whether a rule in this row would be in order with each rule that it overlaps.
fn Layout.fits(edit self, row: Size, entry: Entry<n>) -> Bool {
  window = Bounds { above: row - 1, below: row + 1 }
  @bounds(entry, window) == window
}

// A rule's fence in a direction is the nearest row that overlaps it. The rule can move anywhere
// short of that without changing any answer. This returns `limit` if there's no fence before it.
fn Layout.fence(edit self, row: Size, direction: Direction, limit: Int) -> Int {
  span = Span { direction, first: row + direction.step, last: limit - direction.step }
  @entries.scan(@entries.pattern(row), span, edit @effort, _ => true, _ => true) else limit
}

// Lists the rows of a span that overlap a pattern, in any order.
fn Layout.overlapping(edit self, pattern: Pattern<n>, span: Span) -> List<Size> {
  var rows = List<Size>()
  _ = @entries.scan(
    pattern,
    span,
    edit @effort,
    _ => true,
    row => {
      rows.push(row)
      false
    },
  )

  rows
}

// Places every rule again from the top down, as a resume may if many priorities have changed.
//
// The rules that have come are all above a gap, and the others are all below it. Each leaves a free
// row where it was, and slides bring those rows back to the gap before it has filled.
part of layout

// A slide brings at least one in this many of the free rows, so that there are few to plan.
const least_gain_share = 8

// From now on, each rule that's placed has to have a lower priority than the last, and a higher one
// than all those that are still where they were. Its home has to leave a free row below it.
pub fn Layout.start_sorting(edit self) {
  claim @entries.held == old @entries.held

  @mode = :sorting(0)
}

// Returns a row in the gap, after a chain if there was none.
fn Layout.row_in_gap(edit self, start: Size, rule: Rule<n>, edit moves: List<Move<n>>) -> Size {
  proved require @has_made(moves)
  claim @has_made(moves)

  end = @gap_end(start)
  row = if end == start {
    @make_room([Span { direction: :down, first: start, last: start }], rule, edit moves)
  } else {
    @homes.band_for(rule.priority, @entries).first.clamp(start, end - 1)
  }

  @mode = :sorting(row + 1)
  if edit @slide is some(slide) {
    for edit span in slide.spans { span.last = max(span.last, row + 1) }
  } else {
    @slide = @widen_gap(row + 1)
  }

  row
}

// The row of the first rule below the gap, or else the table's edge.
fn Layout.gap_end(self, start: Size) -> Int {
  var effort = 0
  below = Span { direction: :down, first: start, last: @entries.row_count - 1 }
  @entries.scan_for_any(Pattern<n>.anything(), below, edit effort) else @edge(:down)
}

// Free rows only reach the gap when a slide ends, so this returns one while there's still time for
// the longest. It takes the rules that bring the most free rows for their moves.
fn Layout.widen_gap(self, start: Size) -> Slide? {
  top = @gap_end(start)
  if (top - start) * spare_moves > 2 * @entries.size or top == @edge(:down) { return none }

  least_gain = @entries.free.count_from(top) / least_gain_share
  var end: Size? = none, best_gain = 0, best_moves = 0, gain = 0, row = top
  while @entries.free.nearest(row + 1, :down) is some(free_row) {
    (row, gain) = (free_row, gain + 1)
    moves = row + 1 - top - gain
    if best_gain <= least_gain or gain * best_moves >= best_gain * moves {
      (end, best_gain, best_moves) = (row, gain, moves)
    }
  }

  Slide { spans: [Span { direction: :up, first: try end, last: top }], aim: :even_spacing }
}

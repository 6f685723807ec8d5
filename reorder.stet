// Handles a new rule that links two rules that were unrelated, and so were free to be in either
// order: one that has to come before the new rule is now after one that has to come after it.
//
// The rows between them are cut in two. The rules that have to follow the new one sink below the
// cut, and those that have to precede it rise above. That only ever takes one free row, since each
// rule that crosses the cut leaves a row for one that's going the other way.
part of layout

// A cut is just above `row`. It takes this many rules across it in each direction.
data Cut { row: Size, sinking: Size, rising: Size }

// Moves rules until the entry's bounds are no longer crossed.
fn Layout.reorder(edit self, entry: Entry<n>, bounds: Bounds, edit moves: List<Move<n>>) {
  require bounds.below < bounds.above
  proved require @has_made(moves)
  claim @has_made(moves)

  // One side may be most of the table, so no more is listed than shows which cut is the cheapest.
  downward = Span { direction: :down, first: bounds.below, last: bounds.above }
  upward = Span { direction: :up, first: bounds.above, last: bounds.below }
  var most: Size = 64
  loop {
    (followers, leaders) =
      (@dragged_along(entry, downward, most), @dragged_along(entry, upward, most))
    if @cheapest_cut(bounds, followers, leaders, most) is some(cut) {
      @cross(cut, followers, leaders, edit moves)
      return
    }

    if most > 2 * @entries.size { panic("some cut leaves enough rows on each side") }
    most *= 8
  }
}

fn Layout.cross(
  edit self,
  cut: Cut,
  followers: [Size],
  leaders: [Size],
  edit moves: List<Move<n>>,
) {
  proved require @has_made(moves)
  claim @has_made(moves)

  // These are ids, since a chain may move a rule that's still waiting to cross. The one that was
  // nearest to the cut goes first, so none is held back by another.
  var sinking = followers[..cut.sinking].map(row => @entries.id(row))
  var rising = leaders[..cut.rising].map(row => @entries.id(row))
  loop {
    if @entries.free.nearest(cut.row, :down) is not none and sinking.pop() is some(id) {
      @carry(id, :down, cut.row, sinking.size + Int(cut.rising == 0), edit moves)
    } else if rising.pop() is some(id) {
      @carry(id, :up, cut.row - 1, rising.size + 1, edit moves)
    } else {
      break
    }
  }
}

// Lists the rows in a span that have to end up beyond an entry: those that overlap it and belong on
// that side, any that overlap those from farther along, and so on. They're in the span's order, and
// it stops at `most`.
fn Layout.dragged_along(edit self, entry: Entry<n>, span: Span, most: Size) -> List<Size> {
  var marked = RowSet.new(@entries.row_count)
  for row in @entries.first_beyond(entry, span, most) { marked.add(row) }

  var dragged = List<Size>(), rest = span
  while dragged.size < most and marked.nearest(rest.first, span.direction) is some(row) {
    dragged.push(row)
    rest.first = row + span.direction.step
    for other in @overlapping(@entries.pattern(row), rest, most) { marked.add(other) }
  }

  dragged
}

// Finds the cut that the fewest rules have to cross, among those that leave enough rows each side,
// if that's fewer than `most`. The lists only go as far as that.
//
// There always is one. `free_below` is the number of free rows that would end up below the cut.
// From one bound to the other it starts at 0 or more, ends at `free_count` or less, and drops by at
// most 1 from row to row.
fn Layout.cheapest_cut(
  self,
  bounds: Bounds,
  followers: [Size],
  leaders: [Size],
  most: Size,
) -> Cut? {
  first = (leaders.get(most - 1) else (bounds.below - 1)) + 1
  last = followers.get(most - 1) else (bounds.above + 1)
  free_count = @entries.row_count - @entries.size
  var sinking = followers.count(row => row < first), rising = leaders.count(row => row >= first)
  var free_below = @entries.free.count_from(first) + rising - sinking
  var best: Cut? = none, fewest = most
  for row in first..=last {
    if sinking + rising < fewest and 0 <= free_below <= free_count {
      (best, fewest) = (Cut { row, sinking, rising }, sinking + rising)
    }

    if row == last or sinking >= fewest { break }

    if followers.get(sinking) == row {
      sinking += 1
    } else if leaders.get(rising - 1) == row {
      rising -= 1
    } else if not @entries.free.has(row) {
      continue
    }

    free_below -= 1
  }

  best
}

// Moves a rule to the row `first` or beyond it. If it can, it passes enough free rows for the rules
// that are still to come, so that they needn't push it on.
fn Layout.carry(
  edit self,
  id: RuleId,
  direction: Direction,
  first: Int,
  still_to_come: Size,
  edit moves: List<Move<n>>,
) {
  proved require @has_made(moves)
  claim @has_made(moves)

  from = @entries.row_of(id) else panic("no rule is removed while others are moving")
  var span = Span { direction, first, last: @fence(from, direction, @edge(direction)) }
  span.first = @entries.free.skip_within(span, still_to_come) else first
  to = @make_room([span], @entries.rule(from), edit moves)
  @move(from, to, edit moves)
}

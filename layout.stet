// The driver's record of which rule belongs in which row. It plans each change in full and touches
// no register, so a plan that breaks the order of the rules panics before the chip has seen it.

part chain, reorder

import ./entries { Entries, Entry, RuleId }
import ./homes { Homes }
import ./overlap_index { OverlapIndex }
import ./pattern { Rule }
import ./row_set { Direction, RowSet }

pub data Move<n> { rule: Rule<n>, from: Size, to: Size }

// The moves to make, in order, then the row to put the new rule in, and last the row to disable if
// it replaces another rule.
pub data Placement<n> { moves: List<Move<n>>, row: Size, replaced: Size? }

// A rule's fence in a direction is the nearest row that overlaps it, or else the position just
// outside the table. The rule can move anywhere short of that without changing any answer.
//
// `fences[Int(direction)][row]` may fall short of the real fence, but is never beyond it. That way
// a rule's removal needn't update the rules that it was the fence of.
pub type Layout<n> {
  pub readonly entries: Entries<n>,
  index: OverlapIndex<n>,
  fences: [List<Int>; 2],
  homes: Homes,
}

// The last overlapping row that has to come before a rule, and the first that has to come after.
// If there's no such row, it's the position just outside the table.
data Bounds { above: Int, below: Int }

pub fn Layout.new(row_count: Size) -> Layout<n> {
  Layout {
    entries: Entries.new(row_count),
    index: OverlapIndex.new(row_count),
    fences: [List.filled(row_count, 0), List.filled(row_count, 0)],
    homes: Homes.new(),
  }
}

// Finds a row for a rule, moving others if it has to. A rule with the same id keeps a row of its
// own until the new one is in place.
pub fn Layout.place(edit self, entry: Entry<n>) -> Placement<n> {
  require @entries.size < @entries.row_count

  @homes.note_arrival(entry.rule.priority)
  var moves = List<Move<n>>(), neighbors = @index.overlapping(entry.rule.pattern)
  var bounds = @bounds(entry, neighbors)
  if bounds.below < bounds.above {
    @reorder(entry, neighbors, bounds, edit moves)
    neighbors = @index.overlapping(entry.rule.pattern)
    bounds = @bounds(entry, neighbors)
  }

  row = @free_row_within(bounds, entry.rule.priority) else {
    downward = Span { direction: :down, first: bounds.above + 1, last: bounds.below }
    upward = Span { direction: :up, first: bounds.below - 1, last: bounds.above }
    freed = @make_room([downward, upward], entry.rule.priority, edit moves)
    neighbors = @index.overlapping(entry.rule.pattern)
    freed
  }

  replaced = @entries.row_of(entry.id)
  @put(row, entry, neighbors)
  if replaced is some(old_row) { _ = @vacate(old_row) }
  Placement { moves, row, replaced }
}

// Whether the rules would still be in order if an entry took the place of the one in a row.
pub fn Layout.can_overwrite(self, row: Size, entry: Entry<n>) -> Bool {
  others = @index.overlapping(entry.rule.pattern).filter(neighbor => neighbor != row)
  bounds = @bounds(entry, others)
  bounds.above < row < bounds.below
}

pub fn Layout.overwrite(edit self, row: Size, entry: Entry<n>) {
  _ = @vacate(row)
  @put(row, entry, @index.overlapping(entry.rule.pattern))
}

// Moves the rule in a row to any other row. No rule passes that row on the way, so it does no harm
// if the chip's copy of it is corrupt, and overlaps rules that it shouldn't.
pub fn Layout.evacuate(edit self, row: Size) -> List<Move<n>> {
  require @entries.size < @entries.row_count

  var moves = List<Move<n>>()
  downward = Span { direction: :down, first: row + 1, last: @fence(row, :down) }
  upward = Span { direction: :up, first: row - 1, last: @fence(row, :up) }
  to = @make_room([downward, upward], @entries.priority(row), edit moves)
  @move(row, to, edit moves)
  moves
}

// Forgets a rule, and returns the row that it was in.
pub fn Layout.remove(edit self, id: RuleId) -> Size? {
  row = try @entries.row_of(id)
  _ = @vacate(row)
  row
}

// `neighbors` are the rows that overlap the entry, in order.
fn Layout.bounds(self, entry: Entry<n>, neighbors: [Size]) -> Bounds {
  Bounds {
    above: neighbors.last_where(row => @entries.precedes(row, entry)) else @edge(:up),
    below: neighbors.first_where(row => not @entries.precedes(row, entry)) else @edge(:down),
  }
}

fn Layout.edge(self, direction: Direction) -> Int {
  if direction is :up { -1 } else { @entries.row_count }
}

// Picks the free row that's closest to the home of a rule with this priority.
fn Layout.free_row_within(self, bounds: Bounds, priority: Int) -> Size? {
  if bounds.below - bounds.above < 2 { return none }

  target = @homes.row_for(priority, @entries.row_count).clamp(bounds.above + 1, bounds.below - 1)
  Direction.all
    .filter_map(direction => @entries.free.nearest(target, direction))
    .filter(row => bounds.above < row < bounds.below)
    .min_by(row => (row - target).abs())
}

fn Layout.fence(edit self, row: Size, direction: Direction) -> Int {
  known = @fences[Int(direction)][row]
  if known == @edge(direction) { return known }

  pattern = @entries.pattern(row)
  if @entries.is_used(known) and @entries.pattern(known).overlaps(pattern) { return known }

  found = @index.nearest(pattern, known, direction) else @edge(direction)
  @fences[Int(direction)][row] = found
  found
}

fn Layout.move(edit self, from: Size, to: Size, edit moves: List<Move<n>>) {
  entry = @vacate(from)
  @put(to, entry, @index.overlapping(entry.rule.pattern))
  moves.push(Move { rule: entry.rule, from, to })
}

// Every rule reaches its row through here, and is checked against each one that it overlaps.
fn Layout.put(edit self, row: Size, entry: Entry<n>, neighbors: [Size]) {
  var above = @edge(:up), below = @edge(:down)
  for neighbor in neighbors {
    if (neighbor < row) != @entries.precedes(neighbor, entry) {
      panic("a plan keeps overlapping rules in order of priority")
    }

    if neighbor < row {
      above = max(above, neighbor)
      edit fence = @fences[Int(Direction.down)][neighbor]
      fence = min(fence, row)
    } else {
      below = min(below, neighbor)
      edit fence = @fences[Int(Direction.up)][neighbor]
      fence = max(fence, row)
    }
  }

  @fences[Int(Direction.up)][row] = above
  @fences[Int(Direction.down)][row] = below
  @entries.put(row, entry)
  @index.add(row, entry.rule.pattern)
  @homes.add(entry.rule.priority)
}

fn Layout.vacate(edit self, row: Size) -> Entry<n> {
  entry = @entries.entry(row)
  @entries.vacate(row)
  @index.remove(row, entry.rule.pattern)
  @homes.remove(entry.rule.priority)
  entry
}

// The driver's record of which rule belongs in which row. It plans each change in full and touches
// no register, so a plan that breaks the order of the rules panics before the chip has seen it.

part chain, free_rows, overlaps, reorder

import ./curve { Band }
import ./entries { Entries, Entry, RuleId }
import ./homes { Homes }
import ./leftovers { Leftovers }
import ./overlap_tree { OverlapTree }
import ./packed_ints { PackedInts }
import ./pattern { Pattern, Rule }
import ./row_set { Direction, RowSet, Span }
import ./stretches { Stretches }

// A rule counts as a stray if it's this many rows from home.
const stray_distance = 64

// No more strays than this are sent home for one rule.
const most_strays = 4

pub data Move<n> { rule: Rule<n>, from: Size, to: Size }

// The moves to make, in order, then the row to put the new rule in, and last the row to disable if
// it replaces another rule.
pub data Placement<n> { moves: List<Move<n>>, row: Size, replaced: Size? }

// `past_fences[Int(direction)]` has the distance from each row to the fence that a chain last found
// for it, or 0. Nothing keeps those up to date, so one is checked before it's used.
pub type Layout<n> {
  pub readonly entries: Entries<n>,
  pub readonly tree: OverlapTree<n>? = none,
  candidates: List<Size> = [],
  meter: Meter = Meter {},
  past_fences: [PackedInts; 2],
  homes: Homes,
  leftovers: Leftovers,
  pub readonly stretches: Stretches<n>,
}

// The last overlapping row that has to come before a rule, and the first that has to come after.
// If there's no such row, it's the position just outside the table.
data Bounds { above: Int, below: Int }

pub fn Layout.new(row_count: Size) -> Layout<n> {
  Layout {
    entries: Entries.new(row_count),
    past_fences: [PackedInts.zeros(row_count), PackedInts.zeros(row_count)],
    homes: Homes.new(),
    leftovers: Leftovers.new(),
    stretches: Stretches.new(),
  }
}

// Finds a row for a rule, moving others if it has to. A rule with the same id keeps a row of its
// own until the new one is in place.
pub inline fn Layout.place(edit self, entry: Entry<n>) -> Placement<n> {
  require @entries.size < @entries.row_count

  if @tree is some(tree) { tree.prefetch(entry.rule.pattern) }
  @homes.note_arrival(entry.rule.priority, @entries)
  row = @row_in_stretch(entry) else return @place_by_search(entry)
  @note_no_search()
  @record(row, entry)
  Placement { moves: [], row, replaced: none }
}

fn Layout.place_by_search(edit self, entry: Entry<n>) -> Placement<n> {
  @review_method()
  var moves = List<Move<n>>()
  var row = @free_row_within(@whole_table(), entry.rule) else panic("a row is free")
  if not @fits(row, entry) {
    row = @find_room(entry, edit moves)
    if not @fits(row, entry) { panic("a plan keeps overlapping rules in order of priority") }
  }

  @homes.load.note_row(row, entry.rule, @entries)
  replaced = @entries.row_of(entry.id)
  @put(row, entry)
  if replaced is some(old_row) { _ = @vacate(old_row) }
  @leftovers.note_use()
  @open_stretch(entry.rule.priority)
  Placement { moves, row, replaced }
}

// Returns a free row between a rule's bounds, after any moves that it takes to have one.
fn Layout.find_room(edit self, entry: Entry<n>, edit moves: List<Move<n>>) -> Size {
  loop {
    var bounds = @bounds(entry, @whole_table())
    while @send_stray_home(bounds, entry.rule, edit moves) {
      bounds = @bounds(entry, @whole_table())
    }

    if bounds.below < bounds.above {
      @reorder(entry, bounds, edit moves)
      bounds = @bounds(entry, @whole_table())
    }

    if @free_row_within(bounds, entry.rule) is some(row) { return row }

    if @homes.load.rows_to_pack(@entries.row_count) is some(span) {
      @pack(span, edit moves)
    } else {
      downward = Span { direction: :down, first: bounds.above + 1, last: bounds.below }
      upward = Span { direction: :up, first: bounds.below - 1, last: bounds.above }
      freed = @make_room([downward, upward], entry.rule, edit moves)

      // In a sorted load, the next rule would only displace this one from that row again.
      if not @homes.load.is_steady() { return freed }
    }
  }
}

// If one of its bounds would keep a rule far from home, and the rule there can get well out of the
// way in one move, this makes that move and returns true. Otherwise one stray leads many astray.
fn Layout.send_stray_home(
  edit self,
  bounds: Bounds,
  rule: Rule<n>,
  edit moves: List<Move<n>>,
) -> Bool {
  if @homes.load.is_under_way() or moves.size >= most_strays { return false }

  home = @homes.band_for(rule.priority, @entries)
  if is_wide(home) { return false }

  for direction in Direction.all {
    from = if direction is :up { bounds.above } else { bounds.below }
    if not 0 <= from < @entries.row_count
        or (home.middle() - from) * direction.step < stray_distance {
      continue
    }

    stray = @entries.rule(from)
    to = @free_row_within(@whole_table(), stray) else panic("a row is free")
    if (to - from) * direction.step >= stray_distance and @fence(from, direction, limit: to) == to {
      @move(from, to, edit moves)
      return true
    }
  }

  false
}

// Moves the rules in a span toward its first row, until there are no free rows between them.
fn Layout.pack(edit self, span: Span, edit moves: List<Move<n>>) {
  var from = span.first, to = span.first
  while span.has(from) {
    if @entries.is_used(from) {
      if from != to { @move(from, to, edit moves) }
      to += span.direction.step
    }

    from += span.direction.step
  }

  @homes.load.note_packed(next_row: to)
}

// Whether the rules would still be in order if an entry took the place of the one in a row.
pub fn Layout.can_overwrite(edit self, row: Size, entry: Entry<n>) -> Bool {
  if @only_changes_action(row, entry.rule) { return true }

  // With this window, every row counts but the one that's being overwritten.
  window = Bounds { above: row, below: row }
  @bounds(entry, window) == window
}

// Takes an entry with the id of the one that's in the row.
pub fn Layout.overwrite(edit self, row: Size, entry: Entry<n>) {
  if @only_changes_action(row, entry.rule) {
    @entries.set_action(row, entry.rule.action)
  } else {
    _ = @vacate(row)
    @put(row, entry)
  }
}

fn Layout.only_changes_action(self, row: Size, rule: Rule<n>) -> Bool {
  @entries.pattern(row) == rule.pattern and @entries.priority(row) == rule.priority
}

// Moves the rule in a row to any other row. No rule passes that row on the way, so it does no harm
// if the chip's copy of it is corrupt, and overlaps rules that it shouldn't.
pub fn Layout.evacuate(edit self, row: Size) -> List<Move<n>> {
  require @entries.size < @entries.row_count

  var moves = List<Move<n>>()
  downward = Span { direction: :down, first: row + 1, last: @fence(row, :down, @edge(:down)) }
  upward = Span { direction: :up, first: row - 1, last: @fence(row, :up, @edge(:up)) }
  to = @make_room([downward, upward], @entries.rule(row), edit moves)
  @move(row, to, edit moves)
  moves
}

// Forgets a rule, and returns the row that it was in.
pub fn Layout.remove(edit self, id: RuleId) -> Size? {
  row = try @entries.row_of(id)
  removed = @vacate(row)
  @leftovers.add(row, removed.rule)
  row
}

fn Layout.whole_table(self) -> Bounds { Bounds { above: @edge(:up), below: @edge(:down) } }

fn Layout.edge(self, direction: Direction) -> Int {
  if direction is :up { -1 } else { @entries.row_count }
}

fn Layout.move(edit self, from: Size, to: Size, edit moves: List<Move<n>>) {
  if @fence(from, if to < from { :up } else { :down }, limit: to) != to {
    panic("a plan moves no rule past one that it overlaps")
  }

  entry = @vacate(from)
  @put(to, entry)
  moves.push(Move { rule: entry.rule, from, to })
}

fn Layout.put(edit self, row: Size, entry: Entry<n>) {
  @stretches.note_rule(row, entry.rule)
  @record(row, entry)
}

inline fn Layout.record(edit self, row: Size, entry: Entry<n>) {
  @entries.put(row, entry)
  if edit @tree is some(tree) { tree.add(row, entry.rule.pattern, @entries) }
}

fn Layout.vacate(edit self, row: Size) -> Entry<n> {
  entry = @entries.entry(row)
  if @tree is some(tree) { tree.prefetch(entry.rule.pattern) }
  @entries.vacate(row)
  if edit @tree is some(tree) { tree.remove(row, entry.rule.pattern) }
  entry
}

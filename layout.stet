// The driver's record of which rule belongs in which row. It plans each change in full and touches
// no register, so a plan that breaks the order of the rules panics before the chip has seen it.

part adoption, chain, free_rows, overlaps, reorder, resume_slides, sorting, spacing

import ./arrivals { Arrivals }
import ./congestion { Congestion, Obstacle, rows_per_move }
import ./curve { Band }
import ./entries { Entries, Entry, RuleId, overlaps_at }
import ./forest { Forest }
import ./homes { Homes }
import ./leftovers { Leftovers }
import ./order { after_move, after_moves, fits_at, is_in_order, is_safe }
import ./packed_ints { PackedInts }
import ./pattern { Pattern, Rule }
import ./priority_ranges { group_rows }
import ./row_set { Direction, RowSet, Span, first_bit }
import ./sorted_load { SortedLoad }
import ./stretches { Stretches }

// A rule counts as a stray if it's this many rows from home.
const stray_distance = 64

// No more strays than this are sent home for one rule.
const most_strays = 4

// Besides its chain, a change may make this many moves, or as many as the chain's if that's more,
// before it has to leave a slide to later changes.
const spare_moves = 500

pub data Move<n> { rule: Rule<n>, from: Size, to: Size }

// Whether it starts at a row, passes it or ends at it.
pub fn Move.touches(self, row: Int) -> Bool { min(@from, @to) <= row <= max(@from, @to) }

// Whether the last move leaves a row, and the others all keep clear of it.
pub spec fn only_last_touches<n>(moves: [Move<n>], row: Int) -> Bool {
  moves.last() is some(last)
    and last.from == row
    and every index in 0..moves.size - 1 { not moves[index].touches(row) }
}

// The moves to make, in order, then the row to put the new rule in, and last the row to disable if
// it replaces another rule. The last `chain_length` of the moves are the chain that frees that row.
pub data Placement<n> { moves: List<Move<n>>, chain_length: Size, row: Size, replaced: Size? }

// How many more moves the change may make, for the sake of later rules.
pub fn Placement.moves_to_spare(self) -> Size {
  max(@chain_length + max(@chain_length, spare_moves) - @moves.size, 0)
}

// How rules are being placed. Only a resume's interim table is ever in the last two modes.
// - `ordinary`: nothing is known of the rules to come, so slides go by the latest (spacing.stet).
// - `resuming`: it has the priorities of the new rules, from the highest down, and slides make room
//   for those that are still to come (resume_slides.stet).
// - `sorting`: each rule is placed again, in a gap that now starts at this row (sorting.stet).
type Mode = ordinary | resuming(List<Int>) | sorting(Size)

// `past_fences[Int(direction)]` has the distance from each row to the fence that a chain last found
// for it, or 0. Nothing keeps those up to date, so one is checked before it's used.
// `effort_without_trees` is what the slow scans for moves have taken since trees were last built.
// `planned_from` is what the rows held when the latest plan began.
pub type Layout<n> {
  mode: Mode = :ordinary,
  pub readonly entries: Entries<n>,
  pub readonly forest: Forest<n>,
  candidates: List<Size> = [],
  meter: Meter = Meter {},
  effort_without_trees: Int = 0,
  past_fences: [PackedInts; 2],
  homes: Homes,
  arrivals: Arrivals,
  congestion: Congestion,
  slide: Slide? = none,
  leftovers: Leftovers,
  pub readonly stretches: Stretches<n>,
  planned_from: ProofOnly<List<Entry<n>?>> = proof_only([]),
}
  // Where rules overlap, the one with the higher priority always has the earlier row.
  claim is_in_order(@entries.held)
  // Neither shortcut is ever out of date.
  claim @forest.covers(@entries.held)
  claim @stretches.suit(@entries.held)

// The last overlapping row that has to come before a rule, and the first that has to come after.
// If there's no such row, it's the position just outside the table.
data Bounds { above: Int, below: Int }

// Whether the rule in a row is on its own side of an entry's bounds, if the two overlap.
spec fn Bounds.keeps_out<n>(self, held: [Entry<n>?], row: Int, entry: Entry<n>) -> Bool {
  if overlaps_at(held, row, entry.rule.pattern) and held[row] is some(rival) {
    if rival.outranks(entry) { row <= @above } else { row >= @below }
  }
}

// Whether making its moves and then placing an entry takes the rows from `before` to `after`.
pub spec fn Placement.leads(
  self,
  before: [Entry<n>?],
  entry: Entry<n>,
  after: [Entry<n>?],
) -> Bool {
  after_moves(before, @moves) is some(moved)
    and @row < moved.size
    and moved[@row] is none
    and if @replaced is some(old_row) {
      old_row < moved.size
        and moved[old_row]?.id == entry.id
        and after == moved.with_item_at(@row, entry).with_item_at(old_row, none)
    } else {
      (every held in moved { held?.id != entry.id }) and after == moved.with_item_at(@row, entry)
    }
}

// Whether the rows have only changed by these moves since the plan began, and each was safe.
spec fn Layout.has_made(self, moves: [Move<n>]) -> Bool {
  after_moves(@planned_from, moves) == @entries.held
}

pub fn Layout.new(row_count: Size) -> Layout<n> {
  claim result.entries.row_count == row_count and every held in result.entries.held { held is none }

  Layout {
    entries: Entries.new(row_count),
    forest: Forest.empty(),
    past_fences: [PackedInts.zeros(row_count), PackedInts.zeros(row_count)],
    homes: Homes.new(),
    arrivals: Arrivals.new(),
    congestion: Congestion.new(),
    leftovers: Leftovers.new(),
    stretches: Stretches.new(),
  }
}

// Finds a row for a rule, moving others if it has to. A rule with the same id keeps a row of its
// own until the new one is in place.
pub inline fn Layout.place(edit self, entry: Entry<n>) -> Placement<n> {
  require @entries.size < @entries.row_count
  claim result.leads(old @entries.held, entry, @entries.held)

  @forest.prefetch(entry.rule.pattern)
  @homes.note_arrival(entry.rule.priority, @entries)
  @congestion.note_arrival(entry.rule.priority, @entries)
  if @arrivals.note(entry.rule.priority) { @review_arrivals(entry.rule.pattern) }
  row = @row_in_stretch(entry) else return @place_by_search(entry)
  @note_no_search()
  @record(row, entry)
  Placement { moves: [], chain_length: 0, row, replaced: none }
}

fn Layout.place_by_search(edit self, entry: Entry<n>) -> Placement<n> {
  claim result.leads(old @entries.held, entry, @entries.held)

  @review_method()
  var moves = List<Move<n>>()
  @planned_from = proof_only(@entries.held)
  var row = match @mode {
    :sorting(gap_start) => @row_in_gap(gap_start, entry.rule, edit moves)
    :ordinary | :resuming(_) => {
      @free_row_within(@whole_table(), entry.rule) else panic("a row is free")
    }
  }

  var chain_length: Size = moves.size
  if not @fits(row, entry) {
    (row, chain_length) = @find_room(entry, edit moves)
    if not @fits(row, entry) { panic("a plan keeps overlapping rules in order of priority") }
  }

  @homes.load.note_row(row, entry.rule, @entries)
  if edit @slide is some(slide) { slide.note_row(row) }
  replaced = @entries.row_of(entry.id)
  @put(row, entry)
  if replaced is some(old_row) { _ = @vacate(old_row) }
  @leftovers.note_use()
  @open_stretch(entry.rule.priority)
  Placement { moves, chain_length, row, replaced }
}

// Returns a free row between a rule's bounds, after any moves that it takes to have one. It also
// returns how many of those are its chain.
fn Layout.find_room(edit self, entry: Entry<n>, edit moves: List<Move<n>>) -> (Size, Size) {
  proved require @has_made(moves)
  claim @has_made(moves)

  var bounds = @bounds(entry, @whole_table())
  while @send_stray_home(bounds, entry.rule, edit moves) { bounds = @bounds(entry, @whole_table()) }

  if bounds.below < bounds.above {
    @reorder(entry, bounds, edit moves)
    bounds = @bounds(entry, @whole_table())
  }

  if @free_row_within(bounds, entry.rule) is some(row) { return (row, 0) }

  earlier_moves = moves.size
  downward = Span { direction: :down, first: bounds.above + 1, last: bounds.below }
  upward = Span { direction: :up, first: bounds.below - 1, last: bounds.above }
  var row = @make_room([downward, upward], entry.rule, edit moves)
  if @slide is none { @slide = @plan_slide(entry, bounds) }

  // In a sorted load, the next rule would only displace this one from that row again.
  if @homes.load.is_steady() {
    bounds = @bounds(entry, @whole_table())
    row = @free_row_within(bounds, entry.rule) else panic("a chain frees a row")
  }

  (row, moves.size - earlier_moves)
}

// If one of its bounds would keep a rule far from home, and the rule there can get well out of the
// way in one move, this makes that move and returns true. Otherwise one stray leads many astray.
fn Layout.send_stray_home(
  edit self,
  bounds: Bounds,
  rule: Rule<n>,
  edit moves: List<Move<n>>,
) -> Bool {
  proved require @has_made(moves)
  claim @has_made(moves)

  if @homes.load.is_under_way() or moves.size >= most_strays { return false }

  home = @homes.band_for(rule.priority, @entries)
  if is_wide(home) { return false }

  for direction in Direction.all {
    from = if direction is :up { bounds.above } else { bounds.below }
    if not 0 <= from < @entries.row_count
        or (home.middle() - from) * direction.step < stray_distance {
      continue
    }

    stray = @entries.rule(from)
    to = @free_row_within(@whole_table(), stray) else panic("a row is free")
    if (to - from) * direction.step >= stray_distance and @fence(from, direction, limit: to) == to {
      @move(from, to, edit moves)
      return true
    }
  }

  false
}

// Whether the rules would still be in order if an entry took the place of the one in a row.
pub fn Layout.can_overwrite(edit self, row: Size, entry: Entry<n>) -> Bool {
  proved require @entries.held.get(row) is some(some(held)) and held.id == entry.id
  claim if result { fits_at(@entries.held, row, entry) }

  proof order.held_rule_fits(@entries.held, row)
  if @only_changes_action(row, entry.rule) { return true }

  // A sort takes each rule to its gap, even one that could stay where it is.
  if @mode is :sorting(_) { return false }

  @review_method()

  // With this window, every row counts but the one that's being overwritten.
  window = Bounds { above: row, below: row }
  @bounds(entry, window) == window
}

// Takes an entry with the id of the one that's in the row.
pub fn Layout.overwrite(edit self, row: Size, entry: Entry<n>) {
  proved require @entries.held.get(row) is some(some(held)) and held.id == entry.id
  proved require fits_at(@entries.held, row, entry)
  claim @entries.held == (old @entries.held).with_item_at(row, entry)

  if @only_changes_action(row, entry.rule) {
    proof forest.actions_are_ignored(@forest, @entries.held, row, entry.rule.action)
    @entries.set_action(row, entry.rule.action)
  } else {
    _ = @vacate(row)
    @put(row, entry)
  }
}

fn Layout.only_changes_action(self, row: Size, rule: Rule<n>) -> Bool {
  @entries.pattern(row) == rule.pattern and @entries.priority(row) == rule.priority
}

// Moves the rule in a row to any other row. No rule passes that row on the way, so it does no harm
// if the chip's copy of it is corrupt, and overlaps rules that it shouldn't.
pub fn Layout.evacuate(edit self, row: Size) -> List<Move<n>> {
  require @entries.size < @entries.row_count
  claim after_moves(old @entries.held, result) == @entries.held
  claim only_last_touches(result, row)

  var moves = List<Move<n>>()
  @planned_from = proof_only(@entries.held)
  downward = Span { direction: :down, first: row + 1, last: @fence(row, :down, @edge(:down)) }
  upward = Span { direction: :up, first: row - 1, last: @fence(row, :up, @edge(:up)) }
  to = @make_room([downward, upward], @entries.rule(row), edit moves)
  if moves.any(move => move.touches(row)) { panic("no rule passes a corrupt row") }
  @move(row, to, edit moves)
  moves
}

// Forgets a rule, and returns the row that it was in.
pub fn Layout.remove(edit self, id: RuleId) -> Size? {
  spec before = old @entries.held
  claim if result is some(row) {
    row < before.size and before[row]?.id == id and @entries.held == before.with_item_at(row, none)
  } else {
    @entries.held == before and every held in before { held?.id != id }
  }

  row = try @entries.row_of(id)
  removed = @vacate(row)
  @leftovers.add(row, removed.rule)
  if @entries.size == 0 { @end_slide() }
  row
}

fn Layout.whole_table(self) -> Bounds { Bounds { above: @edge(:up), below: @edge(:down) } }

fn Layout.edge(self, direction: Direction) -> Int {
  if direction is :up { -1 } else { @entries.row_count }
}

fn Layout.move(edit self, from: Size, to: Size, edit moves: List<Move<n>>) {
  proved require @has_made(moves)
  claim @has_made(moves)
  claim moves.last() is some(move) and move.from == from and moves == old moves + [move]

  if to == from or @fence(from, if to < from { :up } else { :down }, limit: to) != to {
    panic("a plan moves no rule past one that it overlaps")
  }

  spec before = @entries.held
  proof if from < before.size { order.held_rule_fits(before, from) }
  entry = @vacate(from)
  @put(to, entry)
  move = Move { rule: entry.rule, from, to }
  prove is_safe(before, move) and after_move(before, move) == @entries.held
  moves.push(move)
  prove moves[..moves.size - 1] == old moves
}

fn Layout.put(edit self, row: Size, entry: Entry<n>) {
  proved require @is_ready_for(row, entry)
  claim (old @entries.held).get(row) == some(none)
    and @entries.held == (old @entries.held).with_item_at(row, entry)

  @stretches.note_rule(row, entry.rule)
  @record(row, entry)
}

inline fn Layout.record(edit self, row: Size, entry: Entry<n>) {
  proved require @is_ready_for(row, entry)
    and @stretches.allow(row, entry.rule.pattern, entry.rule.priority)
  claim (old @entries.held).get(row) == some(none)
    and @entries.held == (old @entries.held).with_item_at(row, entry)

  @entries.put(row, entry)

  // This is the only place where a rule gets a row, so it's where the order is kept.
  proof order.fitting_keeps_order(old @entries.held, row, entry)
  @forest.add(row, entry.rule.pattern, @entries)
}

fn Layout.vacate(edit self, row: Size) -> Entry<n> {
  claim (old @entries.held).get(row) == some(some(result))
    and @entries.held == (old @entries.held).with_item_at(row, none)

  spec before = @entries.held
  entry = @entries.entry(row)
  @forest.prefetch(entry.rule.pattern)
  @entries.vacate(row)
  proof order.freeing_keeps_order(old @entries.held, row)
  @forest.remove(row, entry.rule.pattern, proof_only(before))
  entry
}

// A row that isn't free is refused at run time.
spec fn Layout.is_ready_for(self, row: Int, entry: Entry<n>) -> Bool {
  @entries.held.get(row) != some(none) or fits_at(@entries.held, row, entry)
}

// Searches a span of rows for the rules that overlap a pattern, 64 rows at a time.
part of entries

// Passes the overlapping rows to `is_wanted` in the span's order, and returns the first that it
// accepts. Rows are skipped if `may_hold` rejects their range of priorities, or if they aren't in a
// set that's given as `among`. `effort` goes up by roughly the nanoseconds that this takes.
pub inline fn Entries.scan(
  self,
  pattern: Pattern<n>,
  span: Span,
  among: read RowSet?,
  edit effort: Int,
  may_hold: fn(PriorityRange) -> Bool,
  is_wanted: fn(Size) -> Bool,
) -> Size? {
  claim if result is some(row) {
    span.has(row) and overlaps_at(@held, row, pattern) and is_wanted(row)
  }

  // It only passes over an overlapping row if it was told to.
  claim every row in 0..@row_count {
    if span.has(row)
        and is_among(row, among)
        and overlaps_at(@held, row, pattern)
        and (result is not some(found) or span.direction.is_beyond(found, row)) {
      @is_ruled_out(row, may_hold) or not is_wanted(row)
    }
  }

  direction = span.direction
  if direction.is_beyond(span.first, span.last) { return none }

  top = max(min(span.first, span.last), 0)
  bottom = min(max(span.first, span.last), @row_count - 1)
  if top > bottom { return none }

  (top_group, bottom_group) = (top / group_rows, bottom / group_rows)
  var group: Int = if direction is :down { top_group } else { bottom_group }
  while top_group <= group <= bottom_group {
    invariant if direction is :down { group >= top_group } else { group <= bottom_group }
    invariant every row in top..bottom + 1 {
      if direction.is_beyond(group, row / group_rows)
          and is_among(row, among)
          and overlaps_at(@held, row, pattern) {
        @is_ruled_out(row, may_hold) or not is_wanted(row)
      }
    }

    effort += 1
    if among is some(set) and set.words[group] == 0 {
      group = try set.nearest_word(group, direction)
      effort += 8
      continue
    }

    if not may_hold(@ranges.regions[group / region_groups]) {
      start = group / region_groups * region_groups
      group = if direction is :down { start + region_groups } else { start - 1 }
      continue
    }

    if may_hold(@ranges.groups[group]) and @used_in(group) != 0 {
      effort += 4 + 4 * n
      var bits = @overlapping_in(group, pattern) & @used_in(group) & members_in(group, among)
      if group == top_group { bits = bits_from(bits, top % group_rows, :down) }
      if group == bottom_group { bits = bits_from(bits, bottom % group_rows, :up) }
      while bits != 0 {
        invariant every bit in 0..64 {
          if has_bit(bits, bit) {
            top <= group * group_rows + bit <= bottom
              and overlaps_at(@held, group * group_rows + bit, pattern)
          }
        }

        invariant every row in top..bottom + 1 {
          if row / group_rows == group
              and is_among(row, among)
              and overlaps_at(@held, row, pattern) {
            has_bit(bits, row % group_rows) or not is_wanted(row)
          }
        }

        effort += 2
        position = first_bit(bits, direction)
        if is_wanted(group * group_rows + position) { return group * group_rows + position }
        bits ^= u64(1) << position
      }
    }

    group += direction.step
  }

  none
}

pub spec fn is_among(row: Int, among: read RowSet?) -> Bool {
  among is not some(set) or set.contains(row)
}

// Returns a bit for each row of a group, which is set if the row is among some.
inline fn members_in(group: Size, among: read RowSet?) -> u64 {
  claim every bit in 0..64 {
    has_bit(result, bit) == is_among(group * group_rows + bit, among)
  }

  if among is some(set) { set.words[group] } else { u64.max_value() }
}

spec fn Entries.is_ruled_out(self, row: Int, may_hold: fn(PriorityRange) -> Bool) -> Bool {
  require 0 <= row < @row_count

  not may_hold(@ranges.groups[row / group_rows])
    or not may_hold(@ranges.regions[row / group_rows / region_groups])
}

pub fn Entries.scan_for_any(
  self,
  pattern: Pattern<n>,
  span: Span,
  edit effort: Int,
  among: read RowSet? = none,
) -> Size? {
  claim if result is some(row) { span.has(row) and overlaps_at(@held, row, pattern) }
  claim every row in 0..@row_count {
    if span.has(row) and is_among(row, among) and overlaps_at(@held, row, pattern) {
      result is some(found) and not span.direction.is_beyond(found, row)
    }
  }

  @scan(pattern, span, among, edit effort, range => not range.is_empty(), _ => true)
}

// Lists the rows of a span that overlap a pattern, in its order, and stops at `most`.
pub fn Entries.scan_for_all(
  self,
  pattern: Pattern<n>,
  span: Span,
  most: Size,
  edit effort: Int,
  among: read RowSet? = none,
) -> List<Size> {
  require most > 0

  var rows = List<Size>()
  _ = @scan(
    pattern,
    span,
    among,
    edit effort,
    range => not range.is_empty(),
    row => {
      rows.push(row)
      rows.size == most
    },
  )

  rows
}

// Lists the first few rows of a span that overlap an entry, and belong beyond it in that direction.
pub fn Entries.first_beyond(self, entry: Entry<n>, span: Span, most: Size) -> List<Size> {
  (priority, is_upward) = (entry.rule.priority, span.direction is :up)
  var rows = List<Size>(), effort = 0
  _ = @scan(
    entry.rule.pattern,
    span,
    none,
    edit effort,
    range => if is_upward { range.highest >= priority } else { range.lowest <= priority },
    row => {
      if @precedes(row, entry) == is_upward { rows.push(row) }
      rows.size == most
    },
  )

  rows
}

// Lists the first few rows of a span that are in use, in its order.
pub fn Entries.first_used(self, span: Span, count: Size) -> List<Size> {
  var effort = 0
  @scan_for_all(Pattern<n>.anything(), span, count, edit effort)
}

// Returns a bit for each row of the group that a span starts in, which is set if it's in the span
// and has a rule that doesn't overlap a pattern.
pub inline fn Entries.rows_clear_of(self, pattern: Pattern<n>, span: Span) -> u64 {
  group = span.first / group_rows
  clear = ~@overlapping_in(group, pattern) & @used_in(group)
  bits = bits_from(clear, span.first % group_rows, span.direction)
  if span.last / group_rows != group { return bits }
  bits_from(bits, span.last % group_rows, span.direction.opposite())
}

// Estimates how many rules in 128 overlap a pattern, from those in the two groups nearest to a row.
pub fn Entries.breadth(self, pattern: Pattern<n>, near: Size) -> Int {
  first = max(near - group_rows / 2, 0) / group_rows
  var overlapping = 0, compared = 0
  for group in first..min(first + 2, @free.words.size) {
    used = @used_in(group)
    overlapping += (@overlapping_in(group, pattern) & used).count_ones()
    compared += used.count_ones()
  }

  128 * overlapping / max(compared, 1)
}

// Returns the first row of the first group that has no rules and lies between two rows.
pub fn Entries.first_vacant_group(self, first: Int, last: Int) -> Size? {
  start = max(first, 0).ceil_div(group_rows)
  end = min(last + 1, @row_count) / group_rows
  if start >= end { return none }
  (start + try @free.words[start..end].find(u64.max_value())) * group_rows
}

// Lists one in every `stride` of the rows that are in use.
pub simd fn Entries.every_nth_row(self, stride: Size, among: read RowSet? = none) -> List<Int> {
  var rows = List<Int>(), to_skip = stride / 2
  for group in 0..@free.words.size {
    var used = @used_in(group) & members_in(group, among)
    while to_skip < used.count_ones() {
      for _ in 0..to_skip { used &= used - 1 }
      rows.push(group * group_rows + used.trailing_zeros())
      to_skip = stride
    }

    to_skip -= used.count_ones()
  }

  rows
}

pub fn Entries.used_rows(self) -> RowSet {
  claim every row in 0..@row_count { result.contains(row) == (@held[row] is not none) }

  RowSet.of_words(List.filled_by(@free.words.size, group => @used_in(group)))
}

// Returns a bit for each row of a group, which is set if the row is in use.
inline fn Entries.used_in(self, group: Size) -> u64 {
  claim every bit in 0..64 {
    has_bit(result, bit)
      == (group * group_rows + bit < @row_count and @held[group * group_rows + bit] is not none)
  }

  bits_from(~@free.words[group], min(@row_count - 1 - group * group_rows, 63), :up)
}

// Returns a bit for each row of a group, free or not, which is set if its pattern overlaps this
// one.
simd fn Entries.overlapping_in(self, group: Size, pattern: Pattern<n>) -> u64 {
  claim every bit in 0..64 {
    if @held.get(group * group_rows + bit) is some(some(entry)) {
      has_bit(result, bit) == overlap(entry.rule.pattern, pattern)
    }
  }

  blocks = @patterns[group * group_blocks..(group + 1) * group_blocks]
  var bits: u64 = 0
  for index in 0..group_blocks {
    invariant every bit in lanes * index..64 { not has_bit(bits, bit) }
    invariant every bit in 0..lanes * index {
      if @held.get(group * group_rows + bit) is some(some(entry)) {
        has_bit(bits, bit) == overlap(entry.rule.pattern, pattern)
      }
    }

    bits |= blocks[index].overlapping(pattern) << (lanes * index)
  }

  bits
}

// A range that includes the priority of the rule in a row.
pub inline fn Entries.range_around(self, row: Size) -> PriorityRange {
  claim if @held.get(row) is some(some(entry)) { result.has(entry.rule.priority) }

  @ranges.regions[row / group_rows / region_groups]
}

// Brings a group's range up to date, after a rule with this priority has left it.
fn Entries.narrow_range(edit self, group: Size, priority: Int) {
  claim @held == old @held

  before = @ranges.groups[group]
  if before.lowest < priority < before.highest { return }

  var range = empty_range
  for row in group * group_rows..min((group + 1) * group_rows, @row_count) {
    invariant every done in group * group_rows..row {
      if @held[done] is some(entry) { range.has(entry.rule.priority) }
    }

    if @is_used(row) { range.include(@priority(row)) }
    if range == before { return }
  }

  @ranges.narrow(group, range)
}

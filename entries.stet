// What's in each row, kept a column at a time so that it's small and quick to search.

part scan

import ./id_index { IdIndex }
import ./packed_ints { PackedInts }
import ./pattern { Pattern, Rule }
import ./pattern_block { PatternBlock, lanes }
import ./priority_ranges { PriorityRange, PriorityRanges, empty_range, group_rows, region_groups }
import ./row_set { RowSet, Span, bits_from, first_bit }

const group_blocks = group_rows / lanes

// Ids count up and are never reused, so a lower one is an older rule's.
pub type RuleId = distinct Int

pub data Entry<n> { id: RuleId, rule: Rule<n> }

pub type Entries<n> {
  pub readonly row_count: Size,
  pub readonly size: Size = 0,
  pub readonly newest_id: RuleId = RuleId(0),
  pub readonly free: RowSet,
  ranges: PriorityRanges,
  patterns: List<PatternBlock<n>>,
  priorities: PackedInts,
  actions: PackedInts,
  ids: IdIndex,
}

pub fn Entries.new(row_count: Size) -> Entries<n> {
  Entries {
    row_count,
    free: RowSet.full(row_count),
    ranges: PriorityRanges.new(row_count),
    patterns: List.filled(row_count.ceil_div(group_rows) * group_blocks, PatternBlock<n>.blank()),
    priorities: PackedInts.zeros(row_count),
    actions: PackedInts.zeros(row_count),
    ids: IdIndex.new(row_count),
  }
}

pub inline fn Entries.is_used(self, row: Size) -> Bool { not @free.has(row) }

pub inline fn Entries.pattern(self, row: Size) -> Pattern<n> {
  @patterns[row / lanes].get(row % lanes)
}

pub inline fn Entries.priority(self, row: Size) -> Int { @priorities.get(row) }

pub inline fn Entries.id(self, row: Size) -> RuleId { RuleId(@ids.get(row)) }

pub inline fn Entries.rule(self, row: Size) -> Rule<n> {
  Rule { pattern: @pattern(row), priority: @priority(row), action: u32(@actions.get(row)) }
}

pub inline fn Entries.entry(self, row: Size) -> Entry<n> {
  Entry { id: @id(row), rule: @rule(row) }
}

// Whether the rule in a row wins over another where they overlap. The higher priority wins, or if
// those are equal, the older rule. A rule that's being replaced is older than its replacement.
pub inline fn Entries.precedes(self, row: Size, other: Entry<n>) -> Bool {
  priority = @priority(row)
  if priority != other.rule.priority { return priority > other.rule.priority }
  @id(row) <= other.id
}

// Estimates how many of a free row's registers differ from a rule's, by the rule that it last held.
pub inline fn Entries.registers_to_change(self, row: Size, rule: Rule<n>) -> Int {
  (held, wanted) = (@pattern(row), rule.pattern)
  var count = Int(@actions.get(row) != rule.action)
  for word in 0..n {
    count += Int(held.care[word] != wanted.care[word])
    count += Int((held.value[word] & wanted.care[word]) != wanted.value[word])
  }

  count
}

pub fn Entries.row_of(self, id: RuleId) -> Size? {
  if id > @newest_id { return none }
  @ids.row_of(Int(id), row => @prefetch(row))
}

pub fn Entries.put(edit self, row: Size, entry: Entry<n>) {
  require not @is_used(row)

  @patterns[row / lanes].set(row % lanes, entry.rule.pattern)
  @priorities.set(row, entry.rule.priority)
  @actions.set(row, entry.rule.action)
  @ids.add(row, Int(entry.id))
  @free.remove(row)
  @size += 1
  if entry.id > @newest_id { @newest_id = entry.id }
  @ranges.include(row / group_rows, entry.rule.priority)
}

pub fn Entries.set_action(edit self, row: Size, action: u32) { @actions.set(row, action) }

pub fn Entries.vacate(edit self, row: Size) {
  require @is_used(row)

  @free.add(row)
  @size -= 1
  @narrow_range(row / group_rows, @priority(row))
  @ids.remove(row)
}

// Starts loading a row's rule, so that the cache misses of its columns come all at once.
inline fn Entries.prefetch(self, row: Size) {
  @patterns.prefetch(row / lanes)
  @priorities.prefetch(row)
  @actions.prefetch(row)
}

// What's in each row, kept a column at a time so that it's small and quick to search.

part scan

import ./id_index { IdIndex }
import ./packed_ints { PackedInts }
import ./pattern { Pattern, Rule, overlap }
import ./pattern_block { PatternBlock, lanes }
import ./priority_ranges { PriorityRange, PriorityRanges, empty_range, group_rows, region_groups }
import ./row_set { RowSet, Span, bits_from, first_bit }

const group_blocks = group_rows / lanes

// Ids count up and are never reused, so a lower one is an older rule's.
pub type RuleId = distinct Int

pub data Entry<n> { id: RuleId, rule: Rule<n> }

// `held` has the rule in each row, for the proofs, and the columns always agree with it.
pub type Entries<n> {
  pub readonly held: ProofOnly<List<Entry<n>?>>,
  pub readonly row_count: Size,
  pub readonly size: Size = 0,
  pub readonly newest_id: RuleId = RuleId(0),
  pub readonly free: RowSet,
  ranges: PriorityRanges,
  patterns: List<PatternBlock<n>>,
  priorities: PackedInts,
  actions: PackedInts,
  ids: IdIndex,
}
  claim @held.size == @row_count and @ids.held.size == @row_count
  claim @priorities.size == @row_count and @actions.size == @row_count
  claim @free.words.size == @row_count.ceil_div(group_rows)
  claim @ranges.groups.size == @free.words.size
    and @patterns.size == @free.words.size * group_blocks
  claim @size == @held.count(held => held is not none)
  claim every row, held in @held { @free.contains(row) == (held is none) }
  claim every row, held in @held { @ids.held[row] == held.map(entry => Int(entry.id)) }
  claim every row, held in @held {
    if held is some(entry) {
      @patterns[row / lanes].holds(row % lanes, entry.rule.pattern)
        and @priorities.items[row] == entry.rule.priority
        and @actions.items[row] == entry.rule.action
        and entry.id <= @newest_id
    }
  }
  // No search skips a rule for being outside its group's or its region's range of priorities.
  claim every row, held in @held {
    if held is some(entry) { @ranges.covers(row / group_rows, entry.rule.priority) }
  }

pub fn Entries.new(row_count: Size) -> Entries<n> {
  claim result.row_count == row_count and every held in result.held { held is none }

  Entries {
    held: proof_only(range_list(0, row_count).map(_ => no_entry<n>())),
    row_count,
    free: RowSet.full(row_count),
    ranges: PriorityRanges.new(row_count),
    patterns: List.filled(row_count.ceil_div(group_rows) * group_blocks, PatternBlock<n>.blank()),
    priorities: PackedInts.zeros(row_count),
    actions: PackedInts.zeros(row_count),
    ids: IdIndex.new(row_count),
  }
}

// Whether a row holds a rule that overlaps a pattern.
pub spec fn overlaps_at<n>(held: [Entry<n>?], row: Int, pattern: Pattern<n>) -> Bool {
  0 <= row < held.size and held[row] is some(entry) and overlap(entry.rule.pattern, pattern)
}

spec fn no_entry<n>() -> Entry<n>? { none }

pub inline fn Entries.is_used(self, row: Size) -> Bool {
  claim if row < @row_count { result == (@held[row] is not none) }

  not @free.has(row)
}

pub inline fn Entries.pattern(self, row: Size) -> Pattern<n> {
  claim if @held.get(row) is some(some(entry)) { result == entry.rule.pattern }

  @patterns[row / lanes].get(row % lanes)
}

pub inline fn Entries.priority(self, row: Size) -> Int {
  claim row < @row_count and if @held[row] is some(entry) { result == entry.rule.priority }

  @priorities.get(row)
}

pub inline fn Entries.id(self, row: Size) -> RuleId {
  claim row < @row_count and if @held[row] is some(entry) { result == entry.id }

  RuleId(@ids.get(row))
}

pub inline fn Entries.rule(self, row: Size) -> Rule<n> {
  claim row < @row_count and if @held[row] is some(entry) { result == entry.rule }

  Rule { pattern: @pattern(row), priority: @priority(row), action: u32(@actions.get(row)) }
}

pub inline fn Entries.entry(self, row: Size) -> Entry<n> {
  claim row < @row_count and if @held[row] is some(entry) { result == entry }

  Entry { id: @id(row), rule: @rule(row) }
}

// Whether a rule wins over another where they overlap. The higher priority wins, or if those are
// equal, the older rule. A rule that's being replaced is older than its replacement.
pub spec fn Entry.outranks(self, other: Entry<n>) -> Bool {
  @rule.priority > other.rule.priority
    or (@rule.priority == other.rule.priority and @id <= other.id)
}

pub inline fn Entries.precedes(self, row: Size, other: Entry<n>) -> Bool {
  claim row < @row_count and if @held[row] is some(entry) { result == entry.outranks(other) }

  priority = @priority(row)
  if priority != other.rule.priority { return priority > other.rule.priority }
  @id(row) <= other.id
}

// Estimates how many of a free row's registers differ from a rule's, by the rule that it last held.
pub inline fn Entries.registers_to_change(self, row: Size, rule: Rule<n>) -> Int {
  (held, wanted) = (@pattern(row), rule.pattern)
  var count = Int(@actions.get(row) != rule.action)
  for word in 0..n {
    count += Int(held.care[word] != wanted.care[word])
    count += Int((held.value[word] & wanted.care[word]) != wanted.value[word])
  }

  count
}

pub fn Entries.row_of(self, id: RuleId) -> Size? {
  claim if result is some(row) {
    row < @row_count and @held[row]?.id == id
  } else {
    every held in @held { held?.id != id }
  }

  if id > @newest_id { return none }
  @ids.row_of(Int(id), row => @prefetch(row))
}

pub fn Entries.put(edit self, row: Size, entry: Entry<n>) {
  require not @is_used(row)
  claim row < old @row_count and (old @held)[row] is none
  claim @held == (old @held).with_item_at(row, entry)

  @patterns[row / lanes].set(row % lanes, entry.rule.pattern)
  @priorities.set(row, entry.rule.priority)
  @actions.set(row, entry.rule.action)
  @ids.add(row, Int(entry.id))
  @free.remove(row)
  @size += 1
  if entry.id > @newest_id { @newest_id = entry.id }
  @ranges.include(row / group_rows, entry.rule.priority)
  @held = proof_only(@held.with_item_at(row, entry))
}

pub fn Entries.set_action(edit self, row: Size, action: u32) {
  claim row < old @row_count
  claim @held == (old @held).with_item_at(row, with_action((old @held)[row], action))

  @actions.set(row, action)
  @held = proof_only(@held.with_item_at(row, with_action(@held[row], action)))
}

pub spec fn with_action<n>(held: Entry<n>?, action: u32) -> Entry<n>? {
  entry = try held
  Entry { ..entry, rule: Rule { ..entry.rule, action } }
}

pub fn Entries.vacate(edit self, row: Size) {
  require @is_used(row)
  claim row < old @row_count and (old @held)[row] is not none
  claim @held == (old @held).with_item_at(row, none)

  priority = @priority(row)
  @free.add(row)
  @size -= 1
  @ids.remove(row)
  @held = proof_only(@held.with_item_at(row, none))
  @narrow_range(row / group_rows, priority)
}

// Starts loading a row's rule, so that the cache misses of its columns come all at once.
inline fn Entries.prefetch(self, row: Size) {
  @patterns.prefetch(row / lanes)
  @priorities.prefetch(row)
  @actions.prefetch(row)
}

// What's in each row, kept a column at a time so that it's small and quick to search.

part scan

import ./packed_ints { PackedInts }
import ./pattern { Pattern, Rule }
import ./pattern_block { PatternBlock, lanes }
import ./priority_ranges { PriorityRange, PriorityRanges, empty_range, group_rows, region_groups }
import ./row_set { RowSet, Span, bits_from, first_bit }

const group_blocks = group_rows / lanes

// Ids count up and are never reused, so a lower one is an older rule's.
pub type RuleId = distinct Int

pub data Entry<n> { id: RuleId, rule: Rule<n> }

// Rows are found by id in a hash table whose hash is the id's lowest bits, since ids count up.
// `first_links` starts each bucket's list of rows, and `next_links` goes on from each row. A link
// is a row's number plus 1, or 0 at the end of a list.
pub type Entries<n> {
  pub readonly row_count: Size,
  pub readonly size: Size = 0,
  pub readonly newest_id: RuleId = RuleId(0),
  pub readonly free: RowSet,
  ranges: PriorityRanges,
  patterns: List<PatternBlock<n>>,
  priorities: PackedInts,
  actions: PackedInts,
  ids: PackedInts,
  first_links: PackedInts,
  next_links: PackedInts,
}

pub fn Entries.new(row_count: Size) -> Entries<n> {
  Entries {
    row_count,
    free: RowSet.full(row_count),
    ranges: PriorityRanges.new(row_count),
    patterns: List.filled(row_count.ceil_div(group_rows) * group_blocks, PatternBlock<n>.blank()),
    priorities: PackedInts.zeros(row_count),
    actions: PackedInts.zeros(row_count),
    ids: PackedInts.zeros(row_count, expected: row_count),
    first_links: PackedInts.zeros(1 << (row_count - 1).bit_width(), expected: row_count),
    next_links: PackedInts.zeros(row_count),
  }
}

pub inline fn Entries.is_used(self, row: Size) -> Bool { not @free.has(row) }

pub inline fn Entries.pattern(self, row: Size) -> Pattern<n> {
  @patterns[row / lanes].get(row % lanes)
}

pub inline fn Entries.priority(self, row: Size) -> Int { @priorities.get(row) }

pub inline fn Entries.id(self, row: Size) -> RuleId { RuleId(@ids.get(row)) }

pub inline fn Entries.rule(self, row: Size) -> Rule<n> {
  Rule { pattern: @pattern(row), priority: @priority(row), action: u32(@actions.get(row)) }
}

pub inline fn Entries.entry(self, row: Size) -> Entry<n> {
  Entry { id: @id(row), rule: @rule(row) }
}

// Whether the rule in a row wins over another where they overlap. The higher priority wins, or if
// those are equal, the older rule. A rule that's being replaced is older than its replacement.
pub inline fn Entries.precedes(self, row: Size, other: Entry<n>) -> Bool {
  priority = @priority(row)
  if priority != other.rule.priority { return priority > other.rule.priority }
  @id(row) <= other.id
}

// Estimates how many of a free row's registers differ from a rule's, by the rule that it last held.
pub inline fn Entries.registers_to_change(self, row: Size, rule: Rule<n>) -> Int {
  (held, wanted) = (@pattern(row), rule.pattern)
  var count = Int(@actions.get(row) != rule.action)
  for word in 0..n {
    count += Int(held.care[word] != wanted.care[word])
    count += Int((held.value[word] & wanted.care[word]) != wanted.value[word])
  }

  count
}

pub fn Entries.row_of(self, id: RuleId) -> Size? {
  if id > @newest_id { return none }

  var link = @first_links.get(@bucket(id))
  while link != 0 {
    @prefetch(link - 1)
    if @id(link - 1) == id { return link - 1 }
    link = @next_links.get(link - 1)
  }

  none
}

pub fn Entries.put(edit self, row: Size, entry: Entry<n>) {
  require not @is_used(row)

  @patterns[row / lanes].set(row % lanes, entry.rule.pattern)
  @priorities.set(row, entry.rule.priority)
  @actions.set(row, entry.rule.action)
  @ids.set(row, Int(entry.id))
  @free.remove(row)
  @size += 1
  if entry.id > @newest_id { @newest_id = entry.id }
  @ranges.include(row / group_rows, entry.rule.priority)

  bucket = @bucket(entry.id)
  @next_links.set(row, @first_links.get(bucket))
  @first_links.set(bucket, row + 1)
}

pub fn Entries.set_action(edit self, row: Size, action: u32) { @actions.set(row, action) }

pub fn Entries.vacate(edit self, row: Size) {
  require @is_used(row)

  @free.add(row)
  @size -= 1
  @narrow_range(row / group_rows, @priority(row))

  bucket = @bucket(@id(row))
  var link = @first_links.get(bucket)
  if link == row + 1 {
    @first_links.set(bucket, @next_links.get(row))
  } else {
    while @next_links.get(link - 1) != row + 1 { link = @next_links.get(link - 1) }
    @next_links.set(link - 1, @next_links.get(row))
  }
}

// Starts loading a row's rule, so that the cache misses of its columns come all at once.
inline fn Entries.prefetch(self, row: Size) {
  @patterns.prefetch(row / lanes)
  @priorities.prefetch(row)
  @actions.prefetch(row)
}

inline fn Entries.bucket(self, id: RuleId) -> Size { Int(id) & (@first_links.size - 1) }

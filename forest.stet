// Splits the rules into families, such as routes and a blocklist, and keeps a tree for each.
//
// A tree is no help with rules that a pattern mostly overlaps, as a route does every block. A scan
// of just their rows soon comes to one that matters, so each family is searched in its own way.

import ./entries { Entries, Entry, overlaps_at, with_action }
import ./fields { Field }
import ./overlap_tree { OverlapTree, field_to_split, sample_stride }
import ./pattern { Pattern }
import ./row_set { RowSet }

const max_families = 8

// A tree may take this much effort, however few rules it has.
const least_budget = 300

// Its rules care about all of `field`. The last family's has no bits, so it takes any rule.
type Family<n> { field: Field, rows: RowSet, size: Size, tree: OverlapTree<n> }

// Other modules name a family by its index. While `families` is empty, all the rows count as one
// family that has no tree.
pub type Forest<n> { families: List<Family<n>> }

// Whether each of these rules is in a family, and in that family's tree if it has one.
pub spec fn Forest.covers(self, held: [Entry<n>?]) -> Bool {
  opaque
  (every family in @families { family.covers(held) })
    and every row in 0..held.size { held[row] is none or @has_anywhere(row) }
}

spec fn Family.covers(self, held: [Entry<n>?]) -> Bool {
  every row in 0..held.size {
    if @rows.contains(row) { held[row] is not none and @tree.covers(held, row) }
  }
}

pub spec fn Forest.has_anywhere(self, row: Int) -> Bool {
  any index in 0..@family_count() { @has(index, row) }
}

pub spec fn Forest.has(self, index: Int, row: Int) -> Bool {
  @families.get(index) is not some(family) or family.rows.contains(row)
}

pub proof fn actions_are_ignored<n>(forest: Forest<n>, held: [Entry<n>?], row: Int, action: u32) {
  spec after = held.with_item_at(row, with_action(held[row], action))

  require 0 <= row < held.size, forest.covers(held)

  claim forest.covers(after)
}

pub fn Forest.empty() -> Forest<n> {
  claim every held: List<Entry<n>?> { result.covers(held) }

  Forest { families: [] }
}

pub fn Forest.of(entries: Entries<n>) -> Forest<n> {
  claim result.covers(entries.held)

  var families = List<Family<n>>(), left = entries.used_rows()
  loop {
    invariant every row, held in entries.held {
      (held is not none)
        == (left.contains(row) or any family in families { family.rows.contains(row) })
    }

    size = left.count_from(0)
    sample = entries.every_nth_row(sample_stride(size), left).map(row => entries.pattern(row))
    field = field_to_split(sample, size, entries) else break
    if families.size == max_families - 1 { break }
    families.push(Family.of(field, take_rows(field, edit left, entries), entries))
  }

  families.push(Family.of(Field { word: 0, shift: 0, mask: 0 }, left, entries))
  Forest { families }
}

fn Family.of(field: Field, take rows: RowSet, entries: Entries<n>) -> Family<n> {
  proved require every row, held in entries.held { held is not none or not rows.contains(row) }
  claim result.rows == old rows and result.covers(entries.held)

  (size, tree) = (rows.count_from(0), OverlapTree.of(entries, rows))
  Family { field, rows, size, tree }
}

// Removes the rows whose rules care about all of a field, and returns them.
fn take_rows<n>(field: Field, edit left: RowSet, entries: Entries<n>) -> RowSet {
  claim every row: Size {
    (old left).contains(row) == (left.contains(row) or result.contains(row))
  }

  var rows = RowSet.new(entries.row_count), from = 0
  while left.nearest(from, :down) is some(row) and left.has(row) {
    if field.is_fixed_in(entries.pattern(row)) {
      left.remove(row)
      rows.add(row)
    }

    from = row + 1
  }

  rows
}

pub inline fn Forest.is_empty(self) -> Bool { @families.is_empty() }

pub inline fn Forest.family_count(self) -> Size { max(@families.size, 1) }

// The rows of a family, or none if that's all of them.
pub inline fn Forest.rows_in(self, index: Size) -> read RowSet? {
  claim every row: Int {
    @has(index, row) == (result is not some(rows) or rows.contains(row))
  }

  (try @families.get(index)).rows
}

// Whether it has grown so much that its fields may no longer suit its rules.
pub inline fn Forest.is_outgrown(self) -> Bool {
  @families.any(family => family.tree.is_outgrown())
}

// Starts loading the first tree's node for a pattern, since that tree is usually the largest.
pub inline fn Forest.prefetch(self, pattern: Pattern<n>) {
  if @families.first() is some(family) { family.tree.prefetch(pattern) }
}

// Adds a row that's in use.
pub inline fn Forest.add(edit self, row: Size, pattern: Pattern<n>, entries: Entries<n>) {
  proved require row < entries.held.size and entries.held[row]?.rule.pattern == pattern
  claim if (old self).covers(entries.held.with_item_at(row, none)) { @covers(entries.held) }

  if @is_empty() { return }

  index = @families.find_where(family => family.field.is_fixed_in(pattern))
    else panic("the last family takes any rule")
  edit family = @families[index]
  family.rows.add(row)
  family.size += 1
  family.tree.add(row, pattern, entries)
}

// Takes the pattern that the row was added with, and what the rows held before it was freed.
pub fn Forest.remove(edit self, row: Size, pattern: Pattern<n>, held: ProofOnly<List<Entry<n>?>>) {
  proved require row < held.size and @covers(held)
  claim @covers(held.with_item_at(row, none))

  spec after = held.with_item_at(row, none)
  for done, edit family in @families {
    invariant every index, now in @families {
      if index < done {
        now.covers(after) and now.has_all_but(row, old @families[index])
      } else {
        now == old @families[index]
      }
    }

    family.remove(row, pattern, held)
  }
}

fn Family.remove(edit self, row: Size, pattern: Pattern<n>, held: ProofOnly<List<Entry<n>?>>) {
  proved require row < held.size and @covers(held)
  claim @covers(held.with_item_at(row, none)) and @has_all_but(row, old self)

  if @rows.has(row) {
    @rows.remove(row)
    @size -= 1
    @tree.remove(row, pattern)
  }
}

spec fn Family.has_all_but(self, row: Int, before: Family<n>) -> Bool {
  every other: Size {
    other == row or @rows.contains(other) == before.rows.contains(other)
  }
}

// Adds each of a family's rows that may overlap a pattern to `found`. It returns false if there's
// no tree, or if that would take a good share of the time that scanning this many rows does.
pub fn Forest.search(
  self,
  index: Size,
  pattern: Pattern<n>,
  row_count: Int,
  edit found: List<Size>,
  edit effort: Int,
) -> Bool {
  claim every held: List<Entry<n>?>, row: Size {
    if result and @covers(held) and @has(index, row) and overlaps_at(held, row, pattern) {
      found.has(row)
    }
  }

  family = @families.get(index) else return false
  if family.field.mask != 0 and family.field.of(pattern.care) == 0 { return false }

  budget = min(row_count / 4, max(family.size / 4, least_budget))
  taken = family.tree.search(pattern, budget, edit found)
  effort += taken
  taken <= budget
}

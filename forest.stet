// Splits the rules into families, such as routes and a blocklist, and keeps a tree for each.
//
// A tree is no help with rules that a pattern mostly overlaps, as a route does every block. A scan
// of just their rows soon comes to one that matters, so each family is searched in its own way.

import ./entries { Entries, Entry, overlaps_at }
import ./fields { Field }
import ./overlap_tree { OverlapTree, field_to_split, sample_stride }
import ./pattern { Pattern }
import ./row_set { RowSet }

const max_families = 8

// A tree may take this much effort, however few rules it has.
const least_budget = 300

// Its rules care about all of `field`. The last family's has no bits, so it takes any rule.
type Family<n> { field: Field, rows: RowSet, size: Size, tree: OverlapTree<n> }

// With no families, it has one part, which is all the rows and has no tree.
pub type Forest<n> { families: List<Family<n>> }

// Whether each of these rules is in a part, and in that part's tree if it has one.
pub spec fn Forest.covers(self, held: [Entry<n>?]) -> Bool {
  opaque
  every row in 0..held.size {
    (held[row] is none or any part in 0..@part_count() { @has(part, row) })
      and every family in @families {
        if family.rows.contains(row) { held[row] is not none and family.tree.covers(held, row) }
      }
  }
}

pub spec fn Forest.has(self, part: Int, row: Int) -> Bool {
  @families.get(part) is not some(family) or family.rows.contains(row)
}

pub fn Forest.empty() -> Forest<n> {
  claim every held: List<Entry<n>?> { result.covers(held) }

  Forest { families: [] }
}

pub fn Forest.of(entries: Entries<n>) -> Forest<n> {
  claim result.covers(entries.held)

  var families = List<Family<n>>(), left = entries.used_rows()
  loop {
    size = left.count_from(0)
    sample = left.every_nth(sample_stride(size)).map(row => entries.pattern(row))
    is_last = families.size == max_families - 1
    best = if is_last { none } else { field_to_split(sample, size, entries) }
    field = best else Field { word: 0, shift: 0, mask: 0 }
    rows = take_rows(field, edit left, entries)
    tree = OverlapTree.of(entries, rows)
    families.push(Family { field, rows, size: rows.count_from(0), tree })
    if best is none { return Forest { families } }
  }
}

// Removes the rows whose rules care about all of a field, and returns them.
fn take_rows<n>(field: Field, edit left: RowSet, entries: Entries<n>) -> RowSet {
  var rows = RowSet.new(entries.row_count), from = 0
  while left.nearest(from, :down) is some(row) {
    if field.is_fixed_in(entries.pattern(row)) {
      left.remove(row)
      rows.add(row)
    }

    from = row + 1
  }

  rows
}

pub inline fn Forest.is_empty(self) -> Bool { @families.is_empty() }

pub inline fn Forest.part_count(self) -> Size { max(@families.size, 1) }

// The rows of a part, or none if that's all of them.
pub inline fn Forest.rows_in(self, part: Size) -> read RowSet? {
  claim every row: Int {
    @has(part, row) == (result is not some(rows) or rows.contains(row))
  }

  (try @families.get(part)).rows
}

// Whether it has grown so much that its fields may no longer suit its rules.
pub inline fn Forest.is_outgrown(self) -> Bool {
  @families.any(family => family.tree.is_outgrown())
}

// Starts loading the first tree's node for a pattern, since that tree is usually the largest.
pub inline fn Forest.prefetch(self, pattern: Pattern<n>) {
  if @families.first() is some(family) { family.tree.prefetch(pattern) }
}

// Adds a row that's in use.
pub inline fn Forest.add(edit self, row: Size, pattern: Pattern<n>, entries: Entries<n>) {
  proved require row < entries.held.size and entries.held[row]?.rule.pattern == pattern
  claim if (old self).covers(entries.held.with_item_at(row, none)) { @covers(entries.held) }

  if @is_empty() { return }

  part = @families.find_where(family => family.field.is_fixed_in(pattern))
    else panic("the last family takes any rule")
  edit family = @families[part]
  family.rows.add(row)
  family.size += 1
  family.tree.add(row, pattern, entries)
}

// Takes the pattern that the row was added with.
pub inline fn Forest.remove(edit self, row: Size, pattern: Pattern<n>) {
  claim every held: List<Entry<n>?> {
    if row < held.size and (old self).covers(held) { @covers(held.with_item_at(row, none)) }
  }

  for edit family in @families {
    if not family.rows.has(row) { continue }
    family.rows.remove(row)
    family.size -= 1
    family.tree.remove(row, pattern)
  }
}

// Adds each of a part's rows that may overlap a pattern to `found`. It returns false if there's no
// tree, or if that would take a good part of the time that scanning this many rows does.
pub inline fn Forest.search(
  self,
  part: Size,
  pattern: Pattern<n>,
  row_count: Int,
  edit found: List<Size>,
  edit effort: Int,
) -> Bool {
  claim every held: List<Entry<n>?>, row: Size {
    if result and @covers(held) and @has(part, row) and overlaps_at(held, row, pattern) {
      found.has(row)
    }
  }

  family = @families.get(part) else return false
  if family.size == 0 { return true }
  if family.field.mask != 0 and family.field.of(pattern.care) == 0 { return false }

  budget = min(row_count / 4, max(family.size / 4, least_budget))
  taken = family.tree.search(pattern, budget, edit found)
  effort += taken
  taken <= budget
}

// An index of rows by their patterns, which finds the few that may overlap another pattern.
//
// A branch has a child for each value of a field of the key. A rule that doesn't care about all of
// that field goes in the branch's `rest` instead. A leaf keeps just 8 bits of each word of its
// rules, so the tree may report rows that don't overlap, but it misses none that do.

part proofs/overlap_tree

import masks
import ./entries { Entries, Entry, overlaps_at }
import ./fields { Field }
import ./packed_ints { PackedInts }
import ./pattern { Pattern, overlap }
import ./row_set { RowSet }

const leaf_size = 16

// A full leaf goes on in its `rest`, until there are this many in a list.
const leaves_to_split = 4

// Fields are chosen from about this many patterns.
const sample_size = 128

// The effort of a visit to a node, or of reporting a row, in roughly nanoseconds.
const step_effort = 8

// `rest` is the index of another node, or 0 for none, since node 0 is the root.
type Node<n> { rest: Size = 0, kind: Kind<n> }
type Kind<n> = branch(Branch) | leaf(Leaf<n>)

type Branch { field: Field, first_child: Size }

// For each word of the key, it has the 8 bits that start at that word's shift.
type Leaf<n> {
  values: [[u8; leaf_size]; n],
  cares: [[u8; leaf_size]; n],
  shifts: [u8; n],
  used_lanes: u16 = 0,
}

// `rows` has a place for each lane of each node.
pub type OverlapTree<n> { nodes: List<Node<n>>, rows: PackedInts, nodes_when_built: Size = 0 }
  claim @rows.size == @nodes.size * leaf_size
  // A node only leads to later ones.
  claim every at, node in @nodes {
    node.rest < @nodes.size and match node.kind {
      :branch(branch) => branch.first_child > at and node.rest > at
      :leaf(_) => node.rest == 0 or node.rest > at
    }
  }

// Whether the tree has a row's rule, if there is one, where a search will look for it.
pub spec fn OverlapTree.covers(self, held: [Entry<n>?], row: Int) -> Bool {
  opaque
  held.get(row) is not some(some(_)) or @finds_rule(0, row, held)
}

pub fn OverlapTree.of(entries: Entries<n>, rows: RowSet) -> OverlapTree<n> {
  claim every row: Size { not rows.contains(row) or result.covers(entries.held, row) }

  var tree = OverlapTree<n> { nodes: [], rows: PackedInts.zeros(0, expected: entries.row_count) }
  root = tree.add_leaves(1, [0; n])
  size = rows.count_from(0)
  tree.make_node(root, entries.every_nth_row(sample_stride(size), rows), size, entries)

  var overflow = Map<Size, List<Size>>()
  for row in 0..entries.row_count {
    invariant every done in 0..row {
      entries.held[done] is none
        or not rows.contains(done)
        or tree.will_find(root, done, entries.held, overflow)
    }

    if not rows.has(row) { continue }
    tree.prefetch(entries.pattern(min(row + 16, entries.row_count - 1)))
    tree.append_or_set_aside(root, row, entries, edit overflow)
  }

  tree.split_each(overflow, entries)
  spec built = tree
  tree.nodes_when_built = tree.nodes.size
  prove every at in 0..built.nodes.size { tree.keeps_node(built, at) } by {
    untouched_node_is_kept(built, tree, at)
  }

  proof paths_are_kept(built, tree, -1, entries.held)
  tree
}

// Whether it has grown so much that its fields may no longer suit its rules.
pub fn OverlapTree.is_outgrown(self) -> Bool { @nodes.size > 2 * @nodes_when_built + 64 }

// Starts loading the root's child for a pattern. In a large tree, waiting for that is most of the
// time that a search takes.
pub inline fn OverlapTree.prefetch(self, pattern: Pattern<n>) {
  :branch(root) = @nodes[0].kind else return
  child = root.first_child + root.field.of(pattern.value)
  @nodes.prefetch(child)
  @rows.prefetch(child * leaf_size)
  @rows.prefetch((child + 1) * leaf_size)
}

// Adds a row that's in use.
pub fn OverlapTree.add(edit self, row: Size, pattern: Pattern<n>, entries: Entries<n>) {
  proved require row < entries.held.size and entries.held[row]?.rule.pattern == pattern
  claim @covers(entries.held, row)
  claim every other: Size {
    if (old self).covers(entries.held, other) { @covers(entries.held, other) }
  }

  first = @first_leaf(pattern)
  grown_to = @append(first, row, pattern)
  proof paths_are_kept(old self, self, -1, entries.held)
  proof found_from_above(self, 0, first, row, pattern)

  // A list that can't be split is only tried again when it has doubled.
  if grown_to is some(length) and length > leaves_to_split and (length - 1).is_power_of_two() {
    @split(first, [], entries)
  }
}

// Takes the pattern that the row was added with.
pub fn OverlapTree.remove(edit self, row: Size, pattern: Pattern<n>) {
  claim every held: List<Entry<n>?>, other: Size {
    if other != row and (old self).covers(held, other) { @covers(held, other) }
  }

  (at, lane) = @place_of(row, pattern)
  if edit @nodes[at].kind is :leaf(leaf) { leaf.used_lanes ^= u16(1) << lane }
  prove every node: Size, other: Size, its: Pattern<n> {
    if other != row and (old self).has(node, other, its) { @has(node, other, its) }
  }

  prove every other: Size, its: Pattern<n> {
    if other != row and (old self).finds(0, other, its) { @finds(0, other, its) }
  } by {
    finding_is_kept(old self, self, 0, other, its)
  }
}

// Returns a row's leaf and lane.
inline fn OverlapTree.place_of(self, row: Size, pattern: Pattern<n>) -> (Size, Size) {
  claim result.1 < leaf_size and @rows.items.get(result.0 * leaf_size + result.1) == row

  var at = @first_leaf(pattern)
  loop {
    var lanes = @matching_lanes(at, pattern)
    while lanes != 0 {
      lane = lanes.trailing_zeros()
      if @rows.get(at * leaf_size + lane) == row { return (at, lane) }
      lanes &= lanes - 1
    }

    at = @nodes[at].rest
    if at == 0 { panic("only a row that was added is removed") }
  }
}

// Adds each row that may overlap a pattern to `found`, and returns the effort that took. If that's
// more than `budget`, it has given up, and some rows are missing.
pub fn OverlapTree.search(self, pattern: Pattern<n>, budget: Int, edit found: List<Size>) -> Int {
  claim every held: List<Entry<n>?>, row: Size {
    if result <= budget and @covers(held, row) and overlaps_at(held, row, pattern) {
      found.has(row)
    }
  }

  @search_from(0, pattern, budget, edit found)
}

fn OverlapTree.search_from(
  self,
  start: Size,
  pattern: Pattern<n>,
  budget: Int,
  edit found: List<Size>,
) -> Int {
  claim result >= 0 and every row in old found { found.has(row) }
  claim every row: Size, held: Pattern<n> {
    if result <= budget and overlap(held, pattern) and @finds(start, row, held) { found.has(row) }
  }

  var at = start, effort = 0
  loop {
    invariant effort >= 0 and every row in old found { found.has(row) }
    invariant every row: Size, held: Pattern<n> {
      if overlap(held, pattern) and @finds(start, row, held) {
        found.has(row) or @finds(at, row, held)
      }
    }

    effort += step_effort
    if @nodes[at].kind is :branch(branch) {
      effort += @search_children(branch, pattern, budget - effort, edit found)
    } else {
      effort += step_effort * @search_leaf(at, pattern, edit found)
    }

    at = @nodes[at].rest
    if at == 0 or effort > budget { return effort }
  }
}

// Tries each way to fill in the bits of the field that the pattern doesn't care about.
inline fn OverlapTree.search_children(
  self,
  branch: Branch,
  pattern: Pattern<n>,
  budget: Int,
  edit found: List<Size>,
) -> Int {
  spec field = branch.field
  claim result >= 0 and every row in old found { found.has(row) }
  claim every row: Size, held: Pattern<n> {
    if result <= budget
        and overlap(held, pattern)
        and field.bits(held.care) == field.mask
        and @finds(branch.first_child + field.bits(held.value), row, held) {
      found.has(row)
    }
  }

  wild = branch.field.mask & ~branch.field.of(pattern.care)
  var filling: u32 = 0, effort = 0
  loop {
    invariant every row: Size, held: Pattern<n> {
      if field.bits(held.value) & wild < filling
          and overlap(held, pattern)
          and field.bits(held.care) == field.mask
          and @finds(branch.first_child + field.bits(held.value), row, held) {
        found.has(row)
      }
    }

    child = branch.first_child + (branch.field.of(pattern.value) | filling)

    // allow(may-not-terminate): a child always comes after its parent in `nodes`
    effort += @search_from(child, pattern, budget - effort, edit found)
    prove every held: Pattern<n> {
      if field.bits(held.value) & wild == filling
          and overlap(held, pattern)
          and field.bits(held.care) == field.mask {
        branch.first_child + field.bits(held.value) == child
      }
    } by {
      overlap_is_in_a_filling(field, held, pattern)
    }

    prove every held: Pattern<n> {
      if field.bits(held.value) & wild > filling {
        0 < (filling -% wild) & wild <= field.bits(held.value) & wild
      }
    } by {
      no_filling_is_skipped(wild, filling, field.bits(held.value))
    }

    filling = (filling -% wild) & wild
    if filling == 0 or effort > budget { return effort }
  }
}

// Adds each of a leaf's rows that may overlap a pattern to `found`, and returns how many there are.
inline fn OverlapTree.search_leaf(
  self,
  at: Size,
  pattern: Pattern<n>,
  edit found: List<Size>,
) -> Int {
  claim result >= 0 and @is_leaf(at) and every row in old found { found.has(row) }
  claim every row: Size, held: Pattern<n> {
    if overlap(held, pattern) and @has(at, row, held) { found.has(row) }
  }

  matching = @matching_lanes(at, pattern)
  var lanes = matching, count = 0
  while lanes != 0 {
    invariant every lane in 0..leaf_size {
      if has_bit(matching, lane) {
        has_bit(lanes, lane) or found.has(@rows.items[at * leaf_size + lane])
      }
    }

    found.push(@rows.get(at * leaf_size + lanes.trailing_zeros()))
    count += 1
    lanes &= lanes - 1
  }

  count
}

// Returns a bit for each lane of a leaf, which is set if it has a rule that may overlap a pattern.
inline fn OverlapTree.matching_lanes(self, at: Size, pattern: Pattern<n>) -> u16 {
  claim @is_leaf(at)
  claim every lane in 0..leaf_size {
    every row: Size, held: Pattern<n> {
      if overlap(held, pattern) and @has_in_lane(at, lane, row, held) { has_bit(result, lane) }
    }
  }

  :leaf(leaf) = @nodes[at].kind else panic("only leaves follow a leaf")
  var differences = [u8(0); leaf_size]
  for word in 0..n {
    invariant every lane in 0..leaf_size {
      differences[lane] == 0 or not leaf.agrees(lane, pattern, n)
    }

    (value, care) = leaf.bytes_of(pattern, word)
    for lane in 0..leaf_size {
      differences[lane] |= (leaf.values[word][lane] ^ value) & leaf.cares[word][lane] & care
    }
  }

  prove every lane in 0..leaf_size {
    every held: Pattern<n> {
      if leaf.has_bytes(lane, held) and overlap(held, pattern) { differences[lane] == 0 }
    }
  } by {
    overlapping_bytes_agree(leaf, lane, held, pattern)
  }

  masks.bitmask_x16(lane => differences[lane] == 0) & leaf.used_lanes
}

inline fn Leaf.bytes_of(self, pattern: Pattern<n>, word: Size) -> (u8, u8) {
  claim word < n and result.0 == byte_at(pattern.value[word], @shifts[word])
  claim word < n and result.1 == byte_at(pattern.care[word], @shifts[word])

  (u8.wrap(pattern.value[word] >> @shifts[word]), u8.wrap(pattern.care[word] >> @shifts[word]))
}

// The start of the list of leaves that a pattern belongs in.
inline fn OverlapTree.first_leaf(self, pattern: Pattern<n>, start: Size = 0) -> Size {
  claim @descends(start, pattern, result)

  var at = start
  while @nodes[at].kind is :branch(branch) {
    invariant at >= @nodes.size or @descends(start, pattern, at)

    proof descent_goes_on(self, start, pattern, at)
    at = branch.child_for(pattern) else @nodes[at].rest
  }

  at
}

inline fn Branch.child_for<n>(self, pattern: Pattern<n>) -> Size? {
  if @field.of(pattern.care) != @field.mask { return none }
  @first_child + @field.of(pattern.value)
}

// Puts a row in a list of leaves. If that takes a new leaf, it returns the list's new length.
inline fn OverlapTree.append(edit self, first: Size, row: Size, pattern: Pattern<n>) -> Size? {
  claim @extends(old self) and @finds(first, row, pattern)
  claim if result is not none { @is_leaf(first) and @nodes[first].rest != 0 }

  var at = first, length = 1, has_grown = false
  loop {
    invariant @extends(old self) and (at >= @nodes.size or @follows(first, at))
    invariant if has_grown or at != first {
      @is_leaf(first) and @nodes[first].rest != 0 and at < @nodes.size
    }

    spec before = self
    if @put_in_leaf(at, row, pattern) {
      proof list_is_kept(before, self, first, at)
      proof found_from_first_leaf(self, first, at, row, pattern)
      return if has_grown { length } else { none }
    }

    has_grown = @nodes[at].rest == 0
    if has_grown { @add_rest(at) }
    proof list_goes_on(self, first, at)
    at = @nodes[at].rest
    length += 1
  }
}

// Returns false if the leaf is full.
inline fn OverlapTree.put_in_leaf(edit self, at: Size, row: Size, pattern: Pattern<n>) -> Bool {
  claim (old self).is_leaf(at)
  claim if result { @extends(old self) and @finds(at, row, pattern) } else { self == old self }

  :leaf(leaf) = edit @nodes[at].kind else panic("only leaves follow a leaf")
  lane = (~leaf.used_lanes).trailing_zeros()
  if lane == leaf_size { return false }

  leaf.put(lane, pattern)
  @rows.set(at * leaf_size + lane, row)
  prove every node in 0..@nodes.size {
    if node != at { @keeps_node(old self, node) }
  } by {
    untouched_node_is_kept(old self, self, node)
  }

  prove @keeps_node(old self, at)
  true
}

inline fn Leaf.put(edit self, lane: Size, pattern: Pattern<n>) {
  proved require lane < leaf_size
  claim @used_lanes == old @used_lanes | (u16(1) << lane) and @has_bytes(lane, pattern)
  claim every other in 0..leaf_size {
    every held: Pattern<n> {
      if other != lane and (old self).has_bytes(other, held) { @has_bytes(other, held) }
    }
  }

  for word in 0..n {
    (@values[word][lane], @cares[word][lane]) = @bytes_of(pattern, word)
  }

  @used_lanes |= u16(1) << lane
}

// Gives the last leaf of a list another to go on in.
fn OverlapTree.add_rest(edit self, at: Size) {
  proved require @is_leaf(at) and @nodes[at].rest == 0
  claim @extends(old self) and @nodes[at].rest != 0

  :leaf(leaf) = @nodes[at].kind else panic("only leaves follow a leaf")
  shifts = leaf.shifts
  @nodes[at].rest = @add_leaves(1, shifts)
  prove every node in 0..old @nodes.size { @keeps_node(old self, node) }
}

// Returns the index of the first new leaf.
fn OverlapTree.add_leaves(edit self, count: Size, shifts: [u8; n]) -> Size {
  claim result == old @nodes.size and @nodes.size == result + count
  claim (old @nodes).is_prefix_of(@nodes) and (old @rows.items).is_prefix_of(@rows.items)

  first = @nodes.size

  // Some of them will fill up and need another, which shouldn't make the lists be copied.
  @nodes.reserve(count * 3 / 2)
  @rows.reserve(count * 3 / 2 * leaf_size)
  @nodes.grow_by(count, empty_leaf(shifts))
  @rows.grow_by(count * leaf_size)
  first
}

fn empty_leaf<n>(shifts: [u8; n]) -> Node<n> {
  Node { kind: :leaf(Leaf { values: [[0; leaf_size]; n], cares: [[0; leaf_size]; n], shifts }) }
}

// Rebuilds a list of leaves, with some more rows, as a tree if there's a field to split them by.
fn OverlapTree.split(edit self, first: Size, take rows: List<Size>, entries: Entries<n>) {
  spec held = entries.held
  claim @extends_but_for(old self, first) and @keeps_paths(old self, held)
  claim every row in rows {
    held.get(row) is not some(some(_)) or @finds_rule(first, row, held)
  }

  @list_rows(first, edit rows)

  var sample = List<Int>()
  for index in 0..rows.size by sample_stride(rows.size) { sample.push(rows[index]) }
  @make_node(first, sample, rows.size, entries)

  if @nodes[first].kind is :leaf(_) {
    @append_all(first, rows, entries)
  } else {
    overflow = @distribute(first, rows, entries)
    @split_each(overflow, entries)
  }

  prove every row in rows {
    held.get(row) is not some(some(_)) or @finds_rule(first, row, held)
  }

  proof paths_are_kept(old self, self, first, held)
}

// Adds all the rows in a list of leaves to `rows`.
fn OverlapTree.list_rows(self, first: Size, edit rows: List<Size>) {
  claim @is_leaf(first) and every row in old rows { rows.has(row) }
  claim every row: Size, held: Pattern<n> {
    if @finds(first, row, held) { rows.has(row) }
  }

  var at = first
  loop {
    invariant (at == first or @is_leaf(first)) and every row in old rows { rows.has(row) }
    invariant every row: Size, held: Pattern<n> {
      if @finds(first, row, held) { rows.has(row) or @finds(at, row, held) }
    }

    _ = @search_leaf(at, Pattern<n>.anything(), edit rows)
    at = @nodes[at].rest
    if at == 0 { break }
  }
}

// Puts rows in a new list of leaves, however long that makes it.
fn OverlapTree.append_all(edit self, first: Size, rows: [Size], entries: Entries<n>) {
  spec held = entries.held
  proved require first < @nodes.size
  claim @extends(old self)
  claim every row in rows {
    held.get(row) is not some(some(_)) or @finds_rule(first, row, held)
  }

  var last = first
  for row in rows {
    spec before = self
    pattern = entries.pattern(row)
    has_grown = @append(last, row, pattern) is not none
    proof paths_are_kept(before, self, -1, held)
    proof list_is_kept(before, self, first, last)
    proof found_from_first_leaf(self, first, last, row, pattern)
    if has_grown {
      proof list_goes_on(self, first, last)
      last = @nodes[last].rest
    }
  }
}

// Puts rows under a new branch, and returns those that are waiting for a child to be split.
fn OverlapTree.distribute(
  edit self,
  at: Size,
  rows: [Size],
  entries: Entries<n>,
) -> Map<Size, List<Size>> {
  spec held = entries.held
  proved require at < @nodes.size and not @is_leaf(at)
  claim @extends(old self)
  claim every row in rows {
    held.get(row) is not some(some(_)) or @will_find(at, row, held, result)
  }

  claim every first, _ in result { first == at or first >= (old self).least_next(at) }

  var overflow = Map<Size, List<Size>>()
  for row in rows { @append_or_set_aside(at, row, entries, edit overflow) }

  overflow
}

fn OverlapTree.split_each(edit self, overflow: Map<Size, List<Size>>, entries: Entries<n>) {
  spec held = entries.held
  claim @nodes.size >= old @nodes.size
    and every at in 0..old @nodes.size { overflow.has(at) or @keeps_node(old self, at) }
  claim every start: Size, row: Size {
    if (old self).will_find(start, row, held, overflow) { @finds_rule(start, row, held) }
  }

  for first, rows in overflow {
    invariant @keeps_paths(old self, held)
    invariant every done, its_rows in overflow {
      _rest.has(done) or every row in its_rows {
        held.get(row) is not some(some(_)) or @finds_rule(done, row, held)
      }
    }

    // allow(may-not-terminate): a field that was chosen gives no child all the rows
    @split(first, rows, entries)
  }

  prove every start: Size, first: Size, row: Size, pattern: Pattern<n> {
    if @descends(start, pattern, first) and @finds(first, row, pattern) {
      @finds(start, row, pattern)
    }
  } by {
    found_from_above(self, start, first, row, pattern)
  }
}

// Once a list of leaves is too long, its other rows wait in `overflow`, so that it's split only
// once, by what all of them are like.
inline fn OverlapTree.append_or_set_aside(
  edit self,
  start: Size,
  row: Size,
  entries: Entries<n>,
  edit overflow: Map<Size, List<Size>>,
) {
  spec held = entries.held
  proved require @are_long(overflow)
  claim @extends(old self) and @are_long(overflow)
  claim held.get(row) is not some(some(_)) or @will_find(start, row, held, overflow)
  claim every other: Size {
    if (old self).will_find(start, other, held, old overflow) {
      @will_find(start, other, held, overflow)
    }
  }

  claim every first, _ in overflow {
    (old overflow).has(first) or first == start or first >= (old self).least_next(start)
  }

  pattern = entries.pattern(row)
  first = @first_leaf(pattern, start)
  if @nodes[first].rest != 0 and edit overflow.get(first) is some(waiting) {
    waiting.push(row)
  } else if @append(first, row, pattern) is some(length) and length > leaves_to_split {
    overflow[first] = []
  }

  proof paths_are_kept(old self, self, -1, held)
  proof if @finds(first, row, pattern) { found_from_above(self, start, first, row, pattern) }
  prove every key, waiting in old overflow {
    overflow.get(key) is some(now) and every other in waiting { now.has(other) }
  }
}

// Makes a node an empty branch or leaf for some rules, of which it's given a sample.
fn OverlapTree.make_node(
  edit self,
  at: Size,
  sample: [Int],
  rule_count: Size,
  entries: Entries<n>,
) {
  proved require at < @nodes.size
  claim @extends_but_for(old self, at) and (@is_leaf(at) or @least_next(at) >= old @nodes.size)

  patterns = sample.map(row => entries.pattern(row))
  best = field_to_split(patterns, rule_count, entries)
  shifts = fields.best_bytes(patterns, used: none)
  if best is some(field) {
    first_child = @add_leaves(Int(field.mask) + 1, fields.best_bytes(patterns, used: field))
    rest = @add_leaves(1, shifts)
    @nodes[at] = Node { rest, kind: :branch(Branch { field, first_child }) }
  } else {
    @nodes[at] = empty_leaf(shifts)
  }

  prove every node in 0..old @nodes.size {
    if node != at { @keeps_node(old self, node) }
  } by {
    untouched_node_is_kept(old self, self, node)
  }
}

// Chooses the field for a branch over some rules, from a sample, unless they're few or alike. It
// has room for as many more like them as there would be if the table filled up.
pub fn field_to_split<n>(sample: [Pattern<n>], rule_count: Size, entries: Entries<n>) -> Field? {
  leaves = rule_count.ceil_div(leaf_size)
  max_width = (leaves * (entries.row_count / max(entries.size, 1)) * 3 / 4).bit_width()
  if leaves > leaves_to_split { fields.best_field(sample, max_width) } else { none }
}

// It's odd, since even steps through consecutive addresses would all have the same low bits.
pub fn sample_stride(rule_count: Size) -> Size { (rule_count / sample_size) | 1 }

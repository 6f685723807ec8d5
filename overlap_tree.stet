// An index of rows by their patterns, which finds the few that may overlap another pattern.
//
// A branch has a child for each value of a field of the key. A rule that doesn't care about all of
// that field goes in the branch's `rest` instead. A leaf keeps just 8 bits of each word of its
// rules, so the tree may report rows that don't overlap, but it misses none that do.

import masks
import ./entries { Entries }
import ./fields { Field }
import ./packed_ints { PackedInts }
import ./pattern { Pattern }

const leaf_size = 16

// A full leaf goes on in its `rest`, until there are this many in a list.
const leaves_to_split = 4

// Fields are chosen from about this many patterns.
const sample_size = 128

// The effort of a visit to a node, or of reporting a row, in roughly nanoseconds.
const step_effort = 8

// `rest` is the index of another node, or 0 for none, since node 0 is the root.
type Node<n> { rest: Size = 0, kind: Kind<n> }
type Kind<n> = branch(Branch) | leaf(Leaf<n>)

type Branch { field: Field, first_child: Size }

// For each word of the key, it has the 8 bits that start at that word's shift.
type Leaf<n> {
  values: [[u8; leaf_size]; n],
  cares: [[u8; leaf_size]; n],
  shifts: [u8; n],
  used_lanes: u16 = 0,
}

// `rows` has a place for each lane of each node.
pub type OverlapTree<n> { nodes: List<Node<n>>, rows: PackedInts, nodes_when_built: Size = 0 }

pub fn OverlapTree.of(entries: Entries<n>) -> OverlapTree<n> {
  var tree = OverlapTree<n> { nodes: [], rows: PackedInts.zeros(0, expected: entries.row_count) }
  root = tree.add_leaves(1, [0; n])
  tree.make_node(root, entries.every_nth_row(sample_stride(entries.size)), entries.size, entries)

  var overflow = Map<Size, List<Size>>()
  for row in 0..entries.row_count {
    if not entries.is_used(row) { continue }
    tree.prefetch(entries.pattern(min(row + 16, entries.row_count - 1)))
    tree.append_or_set_aside(root, row, entries.pattern(row), edit overflow)
  }

  for first, rows in overflow { tree.split(first, rows, entries) }
  tree.nodes_when_built = tree.nodes.size
  tree
}

// Whether it has grown so much that its fields may no longer suit its rules.
pub fn OverlapTree.is_outgrown(self) -> Bool { @nodes.size > 2 * @nodes_when_built + 64 }

// Starts loading the root's child for a pattern. In a large tree, waiting for that is most of the
// time that a search takes.
pub inline fn OverlapTree.prefetch(self, pattern: Pattern<n>) {
  :branch(root) = @nodes[0].kind else return
  child = root.first_child + root.field.of(pattern.value)
  @nodes.prefetch(child)
  @rows.prefetch(child * leaf_size)
  @rows.prefetch((child + 1) * leaf_size)
}

// Adds a row that's in use.
pub fn OverlapTree.add(edit self, row: Size, pattern: Pattern<n>, entries: Entries<n>) {
  first = @first_leaf(pattern)
  length = @append(first, row, pattern) else return

  // A list that can't be split is only tried again when it has doubled.
  if length > leaves_to_split and (length - 1).is_power_of_two() { @split(first, [], entries) }
}

// Takes the pattern that the row was added with.
pub fn OverlapTree.remove(edit self, row: Size, pattern: Pattern<n>) {
  var at = @first_leaf(pattern)
  loop {
    var found: Size? = none
    @each_in_leaf(at, pattern, slot => {
      if @rows.get(slot) == row { found = slot }
    })

    if found is some(slot) and edit @nodes[at].kind is :leaf(leaf) {
      leaf.used_lanes ^= u16(1) << (slot % leaf_size)
      return
    }

    at = @nodes[at].rest
    if at == 0 { panic("only a row that was added is removed") }
  }
}

// Adds each row that may overlap a pattern to `found`, and returns the effort that took. If that's
// more than `budget`, it has given up, and some rows are missing.
pub fn OverlapTree.search(self, pattern: Pattern<n>, budget: Int, edit found: List<Size>) -> Int {
  @search_from(0, pattern, budget, edit found)
}

fn OverlapTree.search_from(
  self,
  start: Size,
  pattern: Pattern<n>,
  budget: Int,
  edit found: List<Size>,
) -> Int {
  var at = start, effort = 0
  loop {
    effort += step_effort
    if @nodes[at].kind is :branch(branch) {
      // Tries each way to fill in the bits of the field that the pattern doesn't care about.
      wild = branch.field.mask & ~branch.field.of(pattern.care)
      var filling: u32 = 0
      loop {
        child = branch.first_child + (branch.field.of(pattern.value) | filling)

        // allow(may-not-terminate): a child always comes after its parent in `nodes`
        effort += @search_from(child, pattern, budget - effort, edit found)
        filling = (filling -% wild) & wild
        if filling == 0 or effort > budget { break }
      }
    } else {
      @each_in_leaf(at, pattern, slot => {
        found.push(@rows.get(slot))
        effort += step_effort
      })
    }

    at = @nodes[at].rest
    if at == 0 or effort > budget { return effort }
  }
}

// Visits the place in `rows` of each of a leaf's rules that may overlap a pattern.
inline fn OverlapTree.each_in_leaf(self, at: Size, pattern: Pattern<n>, visit: fn(Size)) {
  :leaf(leaf) = @nodes[at].kind else panic("only leaves follow a leaf")
  var differences = [u8(0); leaf_size]
  for word in 0..n {
    (value, care) = leaf.bytes_of(pattern, word)
    for lane in 0..leaf_size {
      differences[lane] |= (leaf.values[word][lane] ^ value) & leaf.cares[word][lane] & care
    }
  }

  var lanes = masks.bitmask_x16(lane => differences[lane] == 0) & leaf.used_lanes
  while lanes != 0 {
    visit(at * leaf_size + lanes.trailing_zeros())
    lanes &= lanes - 1
  }
}

inline fn Leaf.bytes_of(self, pattern: Pattern<n>, word: Size) -> (u8, u8) {
  (u8.wrap(pattern.value[word] >> @shifts[word]), u8.wrap(pattern.care[word] >> @shifts[word]))
}

// The start of the list of leaves that a pattern belongs in.
inline fn OverlapTree.first_leaf(self, pattern: Pattern<n>, start: Size = 0) -> Size {
  var at = start
  while @nodes[at].kind is :branch(branch) { at = branch.child_for(pattern) else @nodes[at].rest }
  at
}

inline fn Branch.child_for<n>(self, pattern: Pattern<n>) -> Size? {
  if @field.of(pattern.care) != @field.mask { return none }
  @first_child + @field.of(pattern.value)
}

// Puts a row in a list of leaves. If that takes a new leaf, it returns the list's new length.
inline fn OverlapTree.append(edit self, first: Size, row: Size, pattern: Pattern<n>) -> Size? {
  var at = first, length = 1, has_grown = false
  while edit @nodes[at].kind is :leaf(leaf) {
    lane = (~leaf.used_lanes).trailing_zeros()
    if lane < leaf_size {
      for word in 0..n {
        (leaf.values[word][lane], leaf.cares[word][lane]) = leaf.bytes_of(pattern, word)
      }

      leaf.used_lanes |= u16(1) << lane
      @rows.set(at * leaf_size + lane, row)
      return if has_grown { length } else { none }
    }

    shifts = leaf.shifts
    has_grown = @nodes[at].rest == 0
    if has_grown { @nodes[at].rest = @add_leaves(1, shifts) }
    at = @nodes[at].rest
    length += 1
  }

  panic("only leaves follow a leaf")
}

// Returns the index of the first new leaf.
fn OverlapTree.add_leaves(edit self, count: Size, shifts: [u8; n]) -> Size {
  first = @nodes.size

  // Some of them will fill up and need another, which shouldn't make the lists be copied.
  @nodes.reserve(count * 3 / 2)
  @rows.reserve(count * 3 / 2 * leaf_size)
  @nodes.grow_by(count, empty_leaf(shifts))
  @rows.grow_by(count * leaf_size)
  first
}

fn empty_leaf<n>(shifts: [u8; n]) -> Node<n> {
  Node { kind: :leaf(Leaf { values: [[0; leaf_size]; n], cares: [[0; leaf_size]; n], shifts }) }
}

// Rebuilds a list of leaves, with some more rows, as a tree if there's a field to split them by.
fn OverlapTree.split(edit self, first: Size, take rows: List<Size>, entries: Entries<n>) {
  var at = first
  loop {
    @each_in_leaf(at, Pattern<n>.anything(), slot => rows.push(@rows.get(slot)))
    at = @nodes[at].rest
    if at == 0 { break }
  }

  var sample = List<Int>()
  for index in 0..rows.size by sample_stride(rows.size) { sample.push(rows[index]) }
  @make_node(first, sample, rows.size, entries)

  if @nodes[first].kind is :leaf(_) {
    var last = first
    for row in rows {
      if @append(last, row, entries.pattern(row)) is not none { last = @nodes[last].rest }
    }
  } else {
    var overflow = Map<Size, List<Size>>()
    for row in rows {
      @append_or_set_aside(first, row, entries.pattern(row), edit overflow)
    }

    // allow(may-not-terminate): a field that was chosen gives no child all the rows
    for child, its_rows in overflow { @split(child, its_rows, entries) }
  }
}

// Once a list of leaves is too long, its other rows wait in `overflow`, so that it's split only
// once, by what all of them are like.
inline fn OverlapTree.append_or_set_aside(
  edit self,
  start: Size,
  row: Size,
  pattern: Pattern<n>,
  edit overflow: Map<Size, List<Size>>,
) {
  first = @first_leaf(pattern, start)
  if @nodes[first].rest != 0 and edit overflow.get(first) is some(waiting) {
    waiting.push(row)
  } else if @append(first, row, pattern) is some(length) and length > leaves_to_split {
    overflow[first] = []
  }
}

// Makes a node an empty branch or leaf for some rules, of which it's given a sample. A branch has
// room for as many more like them as there would be if the table filled up.
fn OverlapTree.make_node(
  edit self,
  at: Size,
  sample: [Int],
  rule_count: Size,
  entries: Entries<n>,
) {
  patterns = sample.map(row => entries.pattern(row))
  leaves = rule_count.ceil_div(leaf_size)
  max_width = (leaves * (entries.row_count / max(entries.size, 1)) * 3 / 4).bit_width()
  best = if leaves > leaves_to_split { fields.best_field(patterns, max_width) } else { none }
  shifts = fields.best_bytes(patterns, used: none)
  field = best else {
    @nodes[at] = empty_leaf(shifts)
    return
  }

  first_child = @add_leaves(Int(field.mask) + 1, fields.best_bytes(patterns, used: field))
  rest = @add_leaves(1, shifts)
  @nodes[at] = Node { rest, kind: :branch(Branch { field, first_child }) }
}

// It's odd, since even steps through consecutive addresses would all have the same low bits.
fn sample_stride(rule_count: Size) -> Size { (rule_count / sample_size) | 1 }

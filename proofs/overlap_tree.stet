// Why no change to the tree loses a row.
part of overlap_tree

// Whether a row is in a node, or in one that its pattern leads to from there.
spec fn OverlapTree.finds(self, at: Int, row: Int, pattern: Pattern<n>) -> Bool {
  opaque

  decreases @nodes.size - at

  if not 0 <= at < @nodes.size { return false }
  next = @next(at, pattern)
  @has(at, row, pattern) or (at < next < @nodes.size and @finds(next, row, pattern))
}

spec fn OverlapTree.finds_rule(self, at: Int, row: Int, held: [Entry<n>?]) -> Bool {
  0 <= row < held.size and held[row] is some(entry) and @finds(at, row, entry.rule.pattern)
}

spec fn OverlapTree.next(self, at: Int, pattern: Pattern<n>) -> Int {
  require 0 <= at < @nodes.size

  if @nodes[at].kind is :branch(branch) and branch.field.bits(pattern.care) == branch.field.mask {
    branch.first_child + branch.field.bits(pattern.value)
  } else {
    @nodes[at].rest
  }
}

spec fn OverlapTree.has(self, at: Int, row: Int, pattern: Pattern<n>) -> Bool {
  opaque
  any lane in 0..leaf_size { @has_in_lane(at, lane, row, pattern) }
}

spec fn OverlapTree.has_in_lane(self, at: Int, lane: Int, row: Int, pattern: Pattern<n>) -> Bool {
  0 <= at < @nodes.size
    and 0 <= lane < leaf_size
    and @nodes[at].kind is :leaf(leaf)
    and has_bit(leaf.used_lanes, lane)
    and leaf.has_bytes(lane, pattern)
    and @rows.items[at * leaf_size + lane] == row
}

spec fn Leaf.has_bytes(self, lane: Int, pattern: Pattern<n>) -> Bool {
  require 0 <= lane < leaf_size

  every word in 0..n {
    @values[word][lane] == byte_at(pattern.value[word], @shifts[word])
      and @cares[word][lane] == byte_at(pattern.care[word], @shifts[word])
  }
}

spec fn byte_at(word: u32, shift: u8) -> u8 {
  if shift < 32 { u8.wrap(word >> shift) } else { 0 }
}

// Whether a lane's bytes overlap a pattern's in its first few words.
spec fn Leaf.agrees(self, lane: Int, pattern: Pattern<n>, words: Int) -> Bool {
  require 0 <= lane < leaf_size

  every word in 0..min(words, n) {
    ((@values[word][lane] ^ byte_at(pattern.value[word], @shifts[word]))
        & @cares[word][lane]
        & byte_at(pattern.care[word], @shifts[word]))
      == 0
  }
}

// Whether a pattern leads from one node to another, through branches alone.
spec fn OverlapTree.descends(self, at: Int, pattern: Pattern<n>, target: Int) -> Bool {
  opaque

  decreases @nodes.size - at
  claim if result {
    0 <= at <= target < @nodes.size and (target == at or target >= @next(at, pattern))
  }

  if not 0 <= at < @nodes.size { return false }
  next = @next(at, pattern)
  at == target
    or (not @is_leaf(at) and at < next < @nodes.size and @descends(next, pattern, target))
}

// Whether a node is in the list of leaves that starts at another.
spec fn OverlapTree.follows(self, at: Int, target: Int) -> Bool {
  opaque

  decreases @nodes.size - at
  claim if result { 0 <= at <= target < @nodes.size }

  if not 0 <= at < @nodes.size { return false }
  rest = @nodes[at].rest
  at == target or (@is_leaf(at) and at < rest < @nodes.size and @follows(rest, target))
}

spec fn OverlapTree.is_leaf(self, at: Int) -> Bool {
  0 <= at < @nodes.size and @nodes[at].kind is :leaf(_)
}

// A branch is as it was. A leaf still has its rows, and its `rest` if it had one.
spec fn OverlapTree.keeps_node(self, before: OverlapTree<n>, at: Int) -> Bool {
  require 0 <= at < before.nodes.size

  at < @nodes.size
    and if before.is_leaf(at) {
      @is_leaf(at)
        and (before.nodes[at].rest == 0 or @nodes[at].rest == before.nodes[at].rest)
        and every row: Size, pattern: Pattern<n> {
          if before.has(at, row, pattern) { @has(at, row, pattern) }
        }
    } else {
      @nodes[at] == before.nodes[at]
    }
}

// It has only gained nodes and rows.
spec fn OverlapTree.extends(self, before: OverlapTree<n>) -> Bool { @extends_but_for(before, -1) }

spec fn OverlapTree.extends_but_for(self, before: OverlapTree<n>, rebuilt: Int) -> Bool {
  @nodes.size >= before.nodes.size
    and every at in 0..before.nodes.size { at == rebuilt or @keeps_node(before, at) }
}

// Each rule is still found from wherever it was, and each way through the branches is still there.
spec fn OverlapTree.keeps_paths(self, before: OverlapTree<n>, held: [Entry<n>?]) -> Bool {
  (every at: Size, row: Size {
    if before.finds_rule(at, row, held) { @finds_rule(at, row, held) }
  })
    and every at: Size, pattern: Pattern<n>, target: Size {
      if before.descends(at, pattern, target) { @descends(at, pattern, target) }
    }
}

// Whether a row is found from a node, or will be once the lists that overflowed have been split.
spec fn OverlapTree.will_find(
  self,
  start: Int,
  row: Size,
  held: [Entry<n>?],
  overflow: Map<Size, List<Size>>,
) -> Bool {
  row < held.size
    and held[row] is some(entry)
    and (@finds(start, row, entry.rule.pattern) or any first, waiting in overflow {
      @descends(start, entry.rule.pattern, first) and waiting.has(row)
    })
}

// Each list that has overflowed has more than one leaf.
spec fn OverlapTree.are_long(self, overflow: Map<Size, List<Size>>) -> Bool {
  every first, _ in overflow { first < @nodes.size and @nodes[first].rest != 0 }
}

// No pattern leads from a node to an earlier one than this.
spec fn OverlapTree.least_next(self, at: Int) -> Int {
  node = @nodes.get(at) else return 0
  if node.kind is :branch(branch) { min(branch.first_child, node.rest) } else { node.rest }
}

proof fn untouched_node_is_kept<n>(before: OverlapTree<n>, after: OverlapTree<n>, at: Int) {
  require 0 <= at < before.nodes.size,
    at < after.nodes.size,
    after.nodes[at].kind == before.nodes[at].kind
  require after.nodes[at].rest == before.nodes[at].rest or before.nodes[at].rest == 0
  require every lane in 0..leaf_size {
    after.rows.items[at * leaf_size + lane] == before.rows.items[at * leaf_size + lane]
  }

  claim after.keeps_node(before, at)
}

proof fn finding_is_kept<n>(
  before: OverlapTree<n>,
  after: OverlapTree<n>,
  at: Int,
  row: Size,
  pattern: Pattern<n>,
) {
  require before.finds(at, row, pattern), after.nodes.size >= before.nodes.size
  require every node in 0..before.nodes.size {
    if before.finds(node, row, pattern) and not after.finds(node, row, pattern) {
      (not before.has(node, row, pattern) or after.has(node, row, pattern))
        and (before.next(node, pattern) <= node
          or after.next(node, pattern) == before.next(node, pattern))
    }
  }

  decreases before.nodes.size - at
  claim after.finds(at, row, pattern)

  if not before.has(at, row, pattern) {
    finding_is_kept(before, after, before.next(at, pattern), row, pattern)
  }
}

proof fn descent_is_kept<n>(
  before: OverlapTree<n>,
  after: OverlapTree<n>,
  at: Int,
  pattern: Pattern<n>,
  target: Int,
) {
  require before.descends(at, pattern, target), after.nodes.size >= before.nodes.size
  require every node in 0..before.nodes.size {
    before.is_leaf(node) or after.nodes[node] == before.nodes[node]
  }

  decreases before.nodes.size - at
  claim after.descends(at, pattern, target)

  if at != target {
    descent_is_kept(before, after, before.next(at, pattern), pattern, target)
  }
}

// It's enough that the rules which were found from the one leaf that was rebuilt still are.
proof fn paths_are_kept<n>(
  before: OverlapTree<n>,
  after: OverlapTree<n>,
  rebuilt: Int,
  held: [Entry<n>?],
) {
  require after.extends_but_for(before, rebuilt), rebuilt == -1 or before.is_leaf(rebuilt)
  require rebuilt == -1 or every row: Size {
    if before.finds_rule(rebuilt, row, held) { after.finds_rule(rebuilt, row, held) }
  }

  claim after.keeps_paths(before, held)

  prove every at: Size, row: Size {
    if before.finds_rule(at, row, held) { after.finds_rule(at, row, held) }
  } by {
    if held[row] is some(entry) { finding_is_kept(before, after, at, row, entry.rule.pattern) }
  }

  prove every at: Size, pattern: Pattern<n>, target: Size {
    if before.descends(at, pattern, target) { after.descends(at, pattern, target) }
  } by {
    descent_is_kept(before, after, at, pattern, target)
  }
}

proof fn list_is_kept<n>(before: OverlapTree<n>, after: OverlapTree<n>, at: Int, target: Int) {
  require before.follows(at, target), after.extends(before)
  decreases before.nodes.size - at
  claim after.follows(at, target)

  if at != target { list_is_kept(before, after, before.nodes[at].rest, target) }
}

proof fn descent_goes_on<n>(tree: OverlapTree<n>, start: Int, pattern: Pattern<n>, at: Int) {
  require tree.descends(start, pattern, at), not tree.is_leaf(at)
  decreases tree.nodes.size - start
  claim if tree.next(at, pattern) < tree.nodes.size {
    tree.descends(start, pattern, tree.next(at, pattern))
  }

  if start != at {
    descent_goes_on(tree, tree.next(start, pattern), pattern, at)
  }
}

proof fn list_goes_on<n>(tree: OverlapTree<n>, start: Int, at: Int) {
  require tree.follows(start, at), tree.is_leaf(at), tree.nodes[at].rest != 0
  decreases tree.nodes.size - start
  claim tree.follows(start, tree.nodes[at].rest)

  if start != at { list_goes_on(tree, tree.nodes[start].rest, at) }
}

proof fn found_from_above<n>(
  tree: OverlapTree<n>,
  start: Int,
  at: Int,
  row: Int,
  pattern: Pattern<n>,
) {
  require tree.descends(start, pattern, at), tree.finds(at, row, pattern)
  decreases tree.nodes.size - start
  claim tree.finds(start, row, pattern)

  if start != at {
    found_from_above(tree, tree.next(start, pattern), at, row, pattern)
  }
}

proof fn found_from_first_leaf<n>(
  tree: OverlapTree<n>,
  start: Int,
  at: Int,
  row: Int,
  pattern: Pattern<n>,
) {
  require tree.follows(start, at), tree.finds(at, row, pattern)
  decreases tree.nodes.size - start
  claim tree.finds(start, row, pattern)

  if start != at {
    found_from_first_leaf(tree, tree.nodes[start].rest, at, row, pattern)
  }
}

// A rule that overlaps a pattern is in one of the children that the pattern's wild bits lead to.
proof fn overlap_is_in_a_filling<n>(field: Field, held: Pattern<n>, pattern: Pattern<n>) {
  require overlap(held, pattern), field.bits(held.care) == field.mask
  claim field.bits(held.value)
    == field.bits(pattern.value)
      | (field.bits(held.value) & (field.mask & ~field.bits(pattern.care)))

  word = field.word
  if word < n {
    (value, care) = (pattern.value[word] >> field.shift, pattern.care[word] >> field.shift)
    wild_bits_fill_in(
      held.value[word] >> field.shift,
      held.care[word] >> field.shift,
      value,
      care,
      field.mask,
    )
  }
}

proof fn wild_bits_fill_in(held: u32, held_care: u32, value: u32, care: u32, mask: u32) {
  require (held ^ value) & held_care & care == 0, value & ~care == 0, held_care & mask == mask
  claim held & mask == (value & mask) | ((held & mask) & (mask & ~(care & mask))) by bits
}

// Subtracting the wild bits goes through all their fillings, from the least to the greatest.
proof fn no_filling_is_skipped(wild: u32, filling: u32, bits: u32) {
  require filling & wild == filling, bits & wild > filling
  claim 0 < (filling -% wild) & wild <= bits & wild by bits
}

proof fn overlapping_bytes_agree<n>(
  leaf: Leaf<n>,
  lane: Int,
  held: Pattern<n>,
  pattern: Pattern<n>,
) {
  require 0 <= lane < leaf_size, leaf.has_bytes(lane, held), overlap(held, pattern)
  claim leaf.agrees(lane, pattern, n)

  prove every word in 0..n {
    shift = leaf.shifts[word]
    (byte_at(held.value[word], shift) ^ byte_at(pattern.value[word], shift))
        & byte_at(held.care[word], shift)
        & byte_at(pattern.care[word], shift)
      == 0
  } by {
    prove (held.value[word] ^ pattern.value[word]) & held.care[word] & pattern.care[word] == 0
    bytes_of_words_agree(
      held.value[word],
      held.care[word],
      pattern.value[word],
      pattern.care[word],
      leaf.shifts[word],
    )
  }
}

proof fn bytes_of_words_agree(a: u32, a_care: u32, b: u32, b_care: u32, shift: u8) {
  require (a ^ b) & a_care & b_care == 0
  claim (byte_at(a, shift) ^ byte_at(b, shift)) & byte_at(a_care, shift) & byte_at(b_care, shift)
    == 0 by bits
}

// Finds the rows whose patterns overlap a given one, a block of 1,024 rows at a time.
//
// The table is stored on its side: for each bit of the key, one set has the rows that demand a 0
// there, and another those that demand a 1. Each bit that a pattern cares about rules out one such
// set, and the rows that are left overlap it. Most blocks have none left after a dozen bits.

import ./pattern { Pattern }
import ./row_set { Block, Direction, RowSet, bits_from, block_rows, block_words, first_bit }

// `demands[2 * bit + digit]` has the rows that only match a key with that digit at that bit.
pub type OverlapIndex<n> { used: RowSet, demands: List<RowSet> }

pub fn OverlapIndex.new(row_count: Size) -> OverlapIndex<n> {
  OverlapIndex { used: RowSet.new(row_count), demands: List.filled(64 * n, RowSet.new(row_count)) }
}

pub fn OverlapIndex.add(edit self, row: Size, pattern: Pattern<n>) {
  @used.add(row)
  each_demand(pattern, demand => @demands[demand].add(row))
}

// Takes the pattern that the row was added with.
pub fn OverlapIndex.remove(edit self, row: Size, pattern: Pattern<n>) {
  @used.remove(row)
  each_demand(pattern, demand => @demands[demand].remove(row))
}

// Lists the rows that overlap a pattern, in order.
pub simd fn OverlapIndex.overlapping(self, pattern: Pattern<n>) -> List<Size> {
  opposed = opposed_to(pattern)
  var rows = List<Size>()
  for block in 0..@used.blocks.size {
    for index, word in @overlapping_in(block, opposed) else continue {
      var bits = word
      while bits != 0 {
        rows.push(block * block_rows + 64 * index + bits.trailing_zeros())
        bits &= bits - 1
      }
    }
  }

  rows
}

// Adds the rows from `first` to `last` that overlap a pattern to a set, along with any other such
// rows in the same blocks.
pub simd fn OverlapIndex.mark_overlapping(
  self,
  pattern: Pattern<n>,
  first: Size,
  last: Size,
  edit marked: RowSet,
) {
  opposed = opposed_to(pattern)
  for block in first / block_rows..=last / block_rows {
    words = @overlapping_in(block, opposed) else continue
    for lane in 0..block_words { marked.blocks[block][lane] |= words[lane] }
  }
}

// Returns the first row that overlaps a pattern on the way from a row, which may be that row.
pub simd fn OverlapIndex.nearest(
  self,
  pattern: Pattern<n>,
  from: Int,
  direction: Direction,
) -> Size? {
  opposed = opposed_to(pattern)
  var row = from
  while 0 <= row < @used.blocks.size * block_rows {
    block = row / block_rows
    if @overlapping_in(block, opposed) is some(words) {
      while row >= 0 and row / block_rows == block {
        bits = bits_from(words[row / 64 % block_words], row % 64, direction)
        if bits != 0 { return row / 64 * 64 + first_bit(bits, direction) }
        row = next_group(row, 64, direction)
      }
    } else {
      row = next_group(row, block_rows, direction)
    }
  }

  none
}

// Returns the rows of one block that none of the opposed demands rules out, or none as soon as they
// have all been.
inline fn OverlapIndex.overlapping_in(self, block: Size, opposed: [Int]) -> Block? {
  var left = @used.blocks[block]

  // Testing for an empty block costs more than applying a demand, so they're applied in groups.
  for group in opposed.chunks(8) {
    for demand in group {
      ruled_out = @demands[demand].blocks[block]
      for lane in 0..block_words { left[lane] &= ~ruled_out[lane] }
    }

    var any_left: u64 = 0
    for lane in 0..block_words { any_left |= left[lane] }
    if any_left == 0 { return none }
  }

  left
}

// Lists the demands that a row can't have if it's to overlap a pattern.
fn opposed_to<n>(pattern: Pattern<n>) -> List<Int> {
  var opposed = List<Int>()
  opposed.reserve(32 * n)
  each_demand(pattern, demand => opposed.push(demand ^ 1))
  opposed
}

// Goes from each word's highest bit down. Nearly all address prefixes care about the highest bits,
// so those rule out the most rows.
fn each_demand<n>(pattern: Pattern<n>, visit: fn(Int)) {
  for word in 0..n {
    var care = pattern.care[word]
    while care != 0 {
      shift = 31 - care.leading_zeros()
      care ^= u32(1) << shift
      visit(2 * (32 * word + shift) + Int((pattern.value[word] >> shift) & 1))
    }
  }
}

// The first row that's met in the next aligned group of rows.
fn next_group(row: Size, group_size: Size, direction: Direction) -> Int {
  start = row / group_size * group_size
  if direction is :down { start + group_size } else { start - 1 }
}

// Sets of row numbers, as bits that are grouped into blocks for vector code.

pub const block_words = 16
pub const block_rows = 64 * block_words

pub type Block = [u64; block_words]

// Up is toward row 0, which the chip checks first.
pub table Direction | step: Int {
  up                | -1
  down              | 1
}

// Whether `row` is farther in this direction than `other`.
pub fn Direction.is_beyond(self, row: Int, other: Int) -> Bool {
  if self is :down { row > other } else { row < other }
}

pub type RowSet { pub blocks: List<Block> }

// Makes an empty set that can hold the rows below row_count.
pub fn RowSet.new(row_count: Size) -> RowSet {
  RowSet { blocks: List.filled(row_count.ceil_div(block_rows), [u64(0); block_words]) }
}

pub fn RowSet.has(self, row: Size) -> Bool { (@word(row / 64) & row_bit(row)) != 0 }

pub fn RowSet.add(edit self, row: Size) { @word(row / 64) |= row_bit(row) }

pub fn RowSet.remove(edit self, row: Size) { @word(row / 64) &= ~row_bit(row) }

// Returns the first member that's met on the way from a row, which may be that row. There's none
// if the row is outside the set's blocks.
pub fn RowSet.nearest(self, from: Int, direction: Direction) -> Size? {
  word_count = @blocks.size * block_words
  if not 0 <= from < 64 * word_count { return none }

  var index = from / 64
  var bits = bits_from(@word(index), from % 64, direction)
  while bits == 0 {
    index += direction.step
    if not 0 <= index < word_count { return none }
    bits = @word(index)
  }

  64 * index + first_bit(bits, direction)
}

// Counts the members from a row to the end.
pub fn RowSet.count_from(self, from: Size) -> Size {
  var count = 0
  for index in from / 64..@blocks.size * block_words {
    first = if index == from / 64 { from % 64 } else { 0 }
    count += bits_from(@word(index), first, :down).count_ones()
  }

  count
}

fn RowSet.word(self, index: Size) -> edit u64 { @blocks[index / block_words][index % block_words] }

fn row_bit(row: Size) -> u64 { u64(1) << (row % 64) }

// Keeps the bits of a word that are at a position or beyond it.
pub fn bits_from(bits: u64, position: Int, direction: Direction) -> u64 {
  require 0 <= position < 64

  match direction {
    :down => bits & (u64.max_value() <<% position)
    :up => bits & (u64.max_value() >> (63 - position))
  }
}

// The position of the first set bit that's met on the way through a word.
pub fn first_bit(bits: u64, direction: Direction) -> Int {
  require bits != 0

  match direction {
    :down => bits.trailing_zeros()
    :up => 63 - bits.leading_zeros()
  }
}

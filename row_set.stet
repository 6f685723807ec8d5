// Sets of row numbers, as bits.

// Up is toward row 0, which the chip checks first.
pub table Direction | step: Int {
  up                | -1
  down              | 1
}

pub fn Direction.opposite(self) -> Direction {
  if self is :down { :up } else { :down }
}

// Whether `row` is farther in this direction than `other`.
pub fn Direction.is_beyond(self, row: Int, other: Int) -> Bool {
  if self is :down { row > other } else { row < other }
}

// The rows from `first` to `last`, in the order that they're met in a direction. There are none if
// `first` is beyond `last`.
pub data Span { direction: Direction, first: Int, last: Int }

pub fn Span.has(self, row: Int) -> Bool {
  if @direction is :down { @first <= row <= @last } else { @last <= row <= @first }
}

// `words` has a bit for each row, and `nonzero` has one for each of those words.
pub type RowSet { pub readonly words: List<u64>, nonzero: List<u64> }
  claim @nonzero.size == @words.size.ceil_div(64)
  claim every index, word in @words { word == 0 or has_bit(@nonzero[index / 64], index % 64) }

// Makes an empty set that can hold the rows below row_count.
pub fn RowSet.new(row_count: Size) -> RowSet {
  claim result.words.size == row_count.ceil_div(64)
  claim every row: Int { not result.contains(row) }

  word_count = row_count.ceil_div(64)
  RowSet { words: List.filled(word_count, 0), nonzero: List.filled(word_count.ceil_div(64), 0) }
}

pub fn RowSet.full(row_count: Size) -> RowSet {
  claim result.words.size == row_count.ceil_div(64)
  claim every row in 0..row_count { result.contains(row) }

  RowSet { words: ones(row_count), nonzero: ones(row_count.ceil_div(64)) }
}

// Makes a set from its bits, of which each word has 64 rows'.
pub fn RowSet.of_words(take words: List<u64>) -> RowSet {
  claim result.words == old words

  var nonzero = List.filled(words.size.ceil_div(64), u64(0))
  for index, word in words {
    if word != 0 { nonzero[index / 64] |= bit_for(index) }
  }

  RowSet { words, nonzero }
}

pub spec fn RowSet.contains(self, row: Int) -> Bool {
  opaque
  0 <= row < 64 * @words.size and has_bit(@words[row / 64], row % 64)
}

pub inline fn RowSet.has(self, row: Size) -> Bool {
  claim result == @contains(row)

  (@words[row / 64] & bit_for(row)) != 0
}

pub inline fn RowSet.add(edit self, row: Size) {
  claim @words.size == old @words.size
  claim every other: Size {
    @contains(other) == (other == row or (old self).contains(other))
  }

  @words[row / 64] |= bit_for(row)
  @nonzero[row / 64 / 64] |= bit_for(row / 64)
}

pub inline fn RowSet.remove(edit self, row: Size) {
  claim @words.size == old @words.size
  claim every other: Size {
    @contains(other) == (other != row and (old self).contains(other))
  }

  @words[row / 64] &= ~bit_for(row)
  if @words[row / 64] == 0 { @nonzero[row / 64 / 64] &= ~bit_for(row / 64) }
}

// Returns the first member that's met on the way from a row, which may be that row. There's none
// if the row is outside the set's words.
pub inline fn RowSet.nearest(self, from: Int, direction: Direction) -> Size? {
  if not 0 <= from < 64 * @words.size { return none }

  bits = bits_from(@words[from / 64], from % 64, direction)
  if bits != 0 { return from / 64 * 64 + first_bit(bits, direction) }

  index = try nearest_bit(@nonzero, from / 64 + direction.step, direction)
  64 * index + first_bit(@words[index], direction)
}

// Returns the index of the first word with a member that's met on the way from a word.
pub inline fn RowSet.nearest_word(self, from: Size, direction: Direction) -> Size? {
  require from < @words.size
  claim if result is some(index) { not direction.is_beyond(from, index) }
  claim every row: Size {
    if @contains(row) and not direction.is_beyond(from, row / 64) {
      result is some(index) and not direction.is_beyond(index, row / 64)
    }
  }

  nearest_bit(@nonzero, from, direction)
}

// Passes over some of a span's members and returns the next, or else the span's last, if it has
// any.
pub simd fn RowSet.skip_within(self, span: Span, count: Size) -> Size? {
  direction = span.direction
  var from = span.first, to_skip = count, found: Size? = none
  while @nearest(from, direction) is some(row) and span.has(row) {
    start = row.round_down(64)
    var bits = bits_from(@words[row / 64], row % 64, direction)
    if start <= span.last < start + 64 {
      bits = bits_from(bits, span.last % 64, direction.opposite())
    }

    if to_skip < bits.count_ones() {
      for _ in 0..to_skip { bits ^= bit_for(first_bit(bits, direction)) }
      return start + first_bit(bits, direction)
    }

    to_skip -= bits.count_ones()
    found = start + first_bit(bits, direction.opposite())
    from = if direction is :down { start + 64 } else { start - 1 }
  }

  found
}

// Counts the members from a row to the end.
pub simd fn RowSet.count_from(self, from: Size) -> Size {
  if from >= 64 * @words.size { return 0 }

  first_word = bits_from(@words[from / 64], from % 64, :down)
  first_word.count_ones() + @words[from / 64 + 1..].sum(word => word.count_ones())
}

inline fn nearest_bit(words: [u64], from: Int, direction: Direction) -> Size? {
  claim if result is some(found) { not direction.is_beyond(from, found) }
  claim every position in 0..64 * words.size {
    if 0 <= from < 64 * words.size
        and has_bit(words[position / 64], position % 64)
        and not direction.is_beyond(from, position) {
      result is some(found) and not direction.is_beyond(found, position)
    }
  }

  if not 0 <= from < 64 * words.size { return none }

  var index = from / 64
  var bits = bits_from(words[index], from % 64, direction)
  while bits == 0 {
    invariant 0 <= index < words.size and not direction.is_beyond(from / 64, index)
    invariant every bit in 0..64 {
      has_bit(bits, bit)
        == (has_bit(words[index], bit) and not direction.is_beyond(from, 64 * index + bit))
    }

    invariant every position in 0..64 * words.size {
      if not direction.is_beyond(from, position) and direction.is_beyond(index, position / 64) {
        not has_bit(words[position / 64], position % 64)
      }
    }

    index += direction.step
    if not 0 <= index < words.size { return none }
    bits = words[index]
  }

  64 * index + first_bit(bits, direction)
}

fn ones(count: Size) -> List<u64> {
  claim result.size == count.ceil_div(64)
  claim every position in 0..count { has_bit(result[position / 64], position % 64) }

  var words = List.filled(count / 64, u64.max_value())
  if count % 64 != 0 { words.push(bit_for(count) - 1) }
  words
}

inline fn bit_for(position: Size) -> u64 { u64(1) << (position % 64) }

// Keeps the bits of a word that are at a position or beyond it.
pub fn bits_from(bits: u64, position: Int, direction: Direction) -> u64 {
  require 0 <= position < 64
  claim every bit in 0..64 {
    has_bit(result, bit) == (has_bit(bits, bit) and not direction.is_beyond(position, bit))
  }

  match direction {
    :down => bits & (u64.max_value() <<% position)
    :up => bits & (u64.max_value() >> (63 - position))
  }
}

// The position of the first set bit that's met on the way through a word.
pub fn first_bit(bits: u64, direction: Direction) -> Int {
  require bits != 0
  claim has_bit(bits, result)
  claim every bit in 0..64 {
    not (has_bit(bits, bit) and direction.is_beyond(result, bit))
  }

  match direction {
    :down => bits.trailing_zeros()
    :up => 63 - bits.leading_zeros()
  }
}

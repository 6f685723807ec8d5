// A list of Ints that keeps each in as few bytes as the largest one so far needs. Priorities, ids
// and row numbers can be any size, but most tables need just 1 to 3 bytes for them.

part proofs/packed_ints

// Each number takes `width` bytes, and `mask` has that many bytes of ones. There are 8 bytes to
// spare at the end, so that any number can be reached by one 64-bit load.
pub type PackedInts {
  pub readonly size: Size,
  pub readonly items: ProofOnly<List<Int>>,
  width: Width,
  mask: u64,
  bytes: List<u8>,
}
  claim @items.size == @size and @mask == mask_for(@width)
  claim packs(@bytes, @width, @items)

type Width = Int where 0 <= it <= 8

// It starts out wide enough for the `expected` number, which saves widening it later.
pub fn PackedInts.zeros(size: Size, expected: Int = 0) -> PackedInts {
  claim result.size == size and result.items == zero_list(size)

  width = width_for(encode(expected))
  bytes = List.filled(size * width + 8, u8(0))
  PackedInts { size, items: proof_only(zero_list(size)), width, mask: mask_for(width), bytes }
}

pub fn PackedInts.reserve(edit self, count: Size) {
  claim @items == old @items

  @bytes.reserve(count * @width)
}

// Adds zeros at the end.
pub fn PackedInts.grow_by(edit self, count: Size) {
  claim @items == old @items + zero_list(count)

  @size += count
  @bytes.grow_by(count * @width, 0)
  proof zeros_are_packed(old @bytes, @bytes, @width, @items, count)
  @items = proof_only(@items + zero_list(count))
}

pub inline fn PackedInts.get(self, index: Size) -> Int {
  require index < @size
  claim result == @items[index]

  decode(@bytes.load_le64(index * @width) & @mask)
}

pub inline fn PackedInts.set(edit self, index: Size, number: Int) {
  require index < @size
  claim @items == (old @items).with_item_at(index, number)

  code = encode(number)
  if code > @mask { @widen(code) }
  at = index * @width
  spec before = @bytes
  @bytes.store_le64(at, (@bytes.load_le64(at) & ~@mask) | code)
  proof store_sets_one_item(before, @bytes, @width, @items, index, code, number)
  @items = proof_only(@items.with_item_at(index, number))
}

pub inline fn PackedInts.prefetch(self, index: Size) { @bytes.prefetch(index * @width) }

fn PackedInts.widen(edit self, largest_code: u64) {
  proved require largest_code > @mask
  claim @items == old @items and largest_code <= @mask

  width = width_for(largest_code)

  // Zeros aren't copied, so that pages which hold nothing else are never given memory.
  var bytes = List.filled(@size * width + 8, u8(0))
  proof zeros_are_packed(List.filled(8, u8(0)), bytes, width, [], @size)
  if @width > 0 {
    for index in 0..@size {
      invariant packs(bytes, width, @items[..index] + zero_list(@size - index))

      code = @bytes.load_le64(index * @width) & @mask
      spec before = bytes
      spec items = @items[..index] + zero_list(@size - index)
      proof item_is_packed(@bytes, @width, @items, index)
      proof zeros_load_as_zero(bytes, index * width)
      if code != 0 { bytes.store_le64(index * width, code) }
      proof store_sets_one_item(before, bytes, width, items, index, code, @items[index])
    }
  } else {
    prove every index in 0..@size { @items[index] == 0 }
  }

  @bytes = bytes
  @width = width
  @mask = mask_for(width)
}

fn width_for(code: u64) -> Width {
  claim code <= mask_for(result)

  code.bit_width().ceil_div(8)
}

fn mask_for(width: Width) -> u64 {
  if width == 0 { 0 } else { u64.max_value() >> (64 - 8 * width) }
}

// The sign goes in the lowest bit, so that small negative numbers are short too.
inline fn encode(number: Int) -> u64 {
  claim decode(result) == number

  if number >= 0 { 2 * u64(number) } else { 2 * u64(-(number + 1)) + 1 }
}

inline fn decode(code: u64) -> Int { Int(code >> 1) ^ -Int(code & 1) }

pub spec fn zero_list(size: Int) -> List<Int> {
  claim result.size == max(size, 0) and every item in result { item == 0 }

  range_list(0, size).map(_ => 0)
}

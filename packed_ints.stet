// A list of Ints that keeps each in as few bytes as the largest one so far needs. Priorities, ids
// and row numbers can be any size, but most tables need just 1 to 3 bytes for them.

// Each number takes `width` bytes, and `mask` has that many bytes of ones. There are 8 bytes to
// spare at the end, so that any number can be reached by one 64-bit load.
pub type PackedInts { pub readonly size: Size, width: Width, mask: u64, bytes: List<u8> }

type Width = Int where 0 <= it <= 8

// It starts out wide enough for the `expected` number, which saves widening it later.
pub fn PackedInts.zeros(size: Size, expected: Int = 0) -> PackedInts {
  var zeros = PackedInts { size, width: 0, mask: 0, bytes: [] }
  zeros.widen(encode(expected))
  zeros
}

pub fn PackedInts.reserve(edit self, count: Size) { @bytes.reserve(count * @width) }

// Adds zeros at the end.
pub fn PackedInts.grow_by(edit self, count: Size) {
  @size += count
  @bytes.grow_by(count * @width, 0)
}

pub inline fn PackedInts.get(self, index: Size) -> Int {
  require index < @size

  decode(@bytes.load_le64(index * @width) & @mask)
}

pub inline fn PackedInts.set(edit self, index: Size, number: Int) {
  require index < @size

  code = encode(number)
  if code > @mask { @widen(code) }
  at = index * @width
  @bytes.store_le64(at, (@bytes.load_le64(at) & ~@mask) | code)
}

pub inline fn PackedInts.prefetch(self, index: Size) { @bytes.prefetch(index * @width) }

fn PackedInts.widen(edit self, largest_code: u64) {
  width = largest_code.bit_width().ceil_div(8)

  // Zeros aren't copied, so that pages which hold nothing else are never given memory.
  var bytes = List.filled(@size * width + 8, u8(0))
  if @width > 0 {
    for index in 0..@size {
      code = @bytes.load_le64(index * @width) & @mask
      if code != 0 { bytes.store_le64(index * width, code) }
    }
  }

  @bytes = bytes
  @width = width
  @mask = if width == 0 { 0 } else { u64.max_value() >> (64 - 8 * width) }
}

// The sign goes in the lowest bit, so that small negative numbers are short too.
inline fn encode(number: Int) -> u64 {
  claim decode(result) == number

  if number >= 0 { 2 * u64(number) } else { 2 * u64(-(number + 1)) + 1 }
}

inline fn decode(code: u64) -> Int { Int(code >> 1) ^ -Int(code & 1) }

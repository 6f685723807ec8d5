fn parsed(text: Str) -> Pattern<2> {
  Pattern<2>.parse(text) else panic("a test's pattern is valid")
}

test "a pattern reads from the highest bit of the first word" {
  pattern = parsed("10*1 0")
  expect pattern.value == [0x9000_0000, 0] and pattern.care == [0xd800_0000, 0]
  expect pattern.matches([0x9000_0000, 7]) and pattern.matches([0xb7ff_ffff, 0])
  expect not pattern.matches([0x9800_0000, 0])
}

test "a text that's too long or has another character is refused" {
  expect Pattern<1>.parse("1".repeat(32)) == Pattern.new([0xffff_ffff], [0xffff_ffff])
  expect Pattern<1>.parse("*".repeat(33)) is none
  expect Pattern<1>.parse("10x") is none
  expect Pattern<1>.parse("") == Pattern<1>.anything()
}

test "a field can cross words, and replaces the bits that were there" {
  pattern = parsed("1".repeat(64)).with_field(28, 8, 0x5a)
  expect pattern.value == [0xffff_fff5, 0xafff_ffff]
  expect Pattern<2>.anything().with_field(32, 32, 9) == Pattern.new([0, 9], [0, 0xffff_ffff])
  expect Pattern<2>.anything().with_field(64, 0, 0) == Pattern<2>.anything()
}

test "patterns overlap unless one has a 0 where the other has a 1" {
  expect parsed("1*").overlaps(parsed("*0"))
  expect not parsed("1*").overlaps(parsed("00"))
  expect not parsed("*".repeat(63) + "1").overlaps(parsed("*".repeat(63) + "0"))
}

// The plain version, which sets a bit at a time.
fn plain_with_field(pattern: Pattern<3>, at: Size, width: Size, bits: u32) -> Pattern<3> {
  var value = pattern.value, care = pattern.care
  for offset in 0..width {
    word = (at + offset) / 32
    mask = u32(1) << (31 - (at + offset) % 32)
    is_one = ((bits >> (width - 1 - offset)) & 1) == 1
    value[word] = if is_one { value[word] | mask } else { value[word] & ~mask }
    care[word] |= mask
  }

  Pattern.new(value, care)
}

test "a field is set as it would be a bit at a time" (
  value: [u32; 3],
  care: [u32; 3],
  number: u32,
  start: u8,
) {
  pattern = Pattern.new(value, care)
  at = start % 97
  for width in 0..=min(32, 96 - at) {
    bits = u32(u64(number) >> (32 - width))
    expect pattern.with_field(at, width, bits) == plain_with_field(pattern, at, width, bits)
  }
}

fn parsed(text: Str) -> Pattern<2> {
  Pattern<2>.parse(text) else panic("a test's pattern is valid")
}

test "a pattern reads from the highest bit of the first word" {
  pattern = parsed("10*1 0")
  expect pattern.value == [0x9000_0000, 0] and pattern.care == [0xd800_0000, 0]
  expect pattern.matches([0x9000_0000, 7]) and pattern.matches([0xb7ff_ffff, 0])
  expect not pattern.matches([0x9800_0000, 0])
}

test "a text that's too long or has another character is refused" {
  expect Pattern<1>.parse("1".repeat(32)) == Pattern.new([0xffff_ffff], [0xffff_ffff])
  expect Pattern<1>.parse("*".repeat(33)) is none
  expect Pattern<1>.parse("10x") is none
  expect Pattern<1>.parse("") == Pattern<1>.anything()
}

test "a field can cross words, and replaces the bits that were there" {
  pattern = parsed("1".repeat(64)).with_field(28, 8, 0x5a)
  expect pattern.value == [0xffff_fff5, 0xafff_ffff]
  expect Pattern<2>.anything().with_field(32, 32, 9) == Pattern.new([0, 9], [0, 0xffff_ffff])
  expect Pattern<2>.anything().with_field(64, 0, 0) == Pattern<2>.anything()
}

test "patterns overlap unless one has a 0 where the other has a 1" {
  expect parsed("1*").overlaps(parsed("*0"))
  expect not parsed("1*").overlaps(parsed("00"))
  expect not parsed("*".repeat(63) + "1").overlaps(parsed("*".repeat(63) + "0"))
}

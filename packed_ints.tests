type Position = Int where 0 <= it < 9

test "it agrees with a list as it widens" (changes: List<(Position, Int)>) {
  var packed = PackedInts.zeros(9), plain = List.filled(9, 0)
  for (index, number) in changes {
    packed.set(index, number)
    plain[index] = number
    expect List.filled_by(9, other => packed.get(other)) == plain
  }
}

test "a number at the edge of a width leaves its neighbors alone" {
  number = each(127, 128, -128, -129, 1 << 55, Int.max_value(), Int.min_value())
  var packed = PackedInts.zeros(3)
  packed.set(0, -1)
  packed.set(2, 1)
  packed.set(1, number)
  expect List.filled_by(3, index => packed.get(index)) == [-1, number, 1]
}

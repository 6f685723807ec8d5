const row_count = 8300  // This takes three words of `nonzero`, and leaves most of the last unused.

type Row = Int where 0 <= it < row_count

test "a set agrees with a list" (added: List<Row>, removed: List<Row>, from: Row) {
  var set = RowSet.new(row_count)
  for row in added { set.add(row) }
  for row in removed { set.remove(row) }
  members = Set.of(added.filter(row => not removed.has(row))).keys().map(row => Int(row))

  expect set.has(from) == members.has(from)
  expect set.nearest(from, :down) == members.filter(row => row >= from).min()
  expect set.nearest(from, :up) == members.filter(row => row <= from).max()
  expect set.count_from(from) == members.count(row => row >= from)
}

test "skipping within a span agrees with a list" (
  added: List<Row>,
  first: Row,
  last: Row,
  count: u8,
) {
  var set = RowSet.new(row_count)
  for row in added {
    for neighbor in row..min(row + 9, row_count) by 4 { set.add(neighbor) }
  }

  span = Span { direction: each(Direction.all), first, last }
  var members = List.filled_by(row_count, row => row).filter(row => set.has(row) and span.has(row))
  if span.direction is :up { members.reverse() }
  for skipped in [0, 1, 2, count] {
    expect set.skip_within(span, skipped) == (members.get(skipped) else members.last())
  }
}

test "a search crosses the edges of words" {
  member = each(0, 63, 64, 1023, 1024, 2047, 4095, 4096, 12_287)
  var set = RowSet.new(12_288)
  set.add(member)

  expect set.nearest(0, :down) == member and set.nearest(12_287, :up) == member
  expect set.nearest(member, :down) == member and set.nearest(member, :up) == member
  expect set.nearest(member + 1, :down) is none and set.nearest(member - 1, :up) is none
  expect set.count_from(member) == 1 and set.count_from(member + 1) == 0
}

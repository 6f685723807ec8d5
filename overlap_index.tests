import random { Rng }

// A pattern that cares about roughly one bit in every 2 ^ sparseness.
fn random_pattern(edit rng: Rng, sparseness: Int) -> Pattern<2> {
  var care = [u32.max_value(); 2]
  for _ in 0..sparseness {
    for edit word in care { word &= u32.wrap(rng.next()) }
  }

  Pattern.new([u32.wrap(rng.next()), u32.wrap(rng.next())], care)
}

test "the index finds what comparing every pattern does" (seed: u32) {
  var rng = random.new(seed)
  row_count = rng.between(1, 3200)
  var index = OverlapIndex<2>.new(row_count), patterns = List<Pattern<2>?>.filled(row_count, none)
  for _ in 0..rng.below(300) {
    row = rng.below(row_count)
    if patterns[row].take() is some(removed) { index.remove(row, removed) }
    if rng.chance(0.8) {
      added = random_pattern(edit rng, rng.below(4))
      index.add(row, added)
      patterns[row] = added
    }
  }

  for sparseness in 0..8 {
    wanted = random_pattern(edit rng, sparseness)
    var expected = List<Size>()
    for row, held in patterns {
      if held is some(other) and other.overlaps(wanted) { expected.push(row) }
    }

    expect index.overlapping(wanted) == expected

    var marked = RowSet.new(row_count)
    first = rng.below(row_count)
    last = rng.between(first, row_count - 1)
    index.mark_overlapping(wanted, first, last, edit marked)
    expect expected.all(row => marked.has(row) or not first <= row <= last)
    expect marked.count_from(0) == expected.count(row => marked.has(row))

    for from in [0, row_count - 1, rng.below(row_count), rng.choice(expected) else 0] {
      expect index.nearest(wanted, from, :down) == expected.first_where(row => row >= from)
      expect index.nearest(wanted, from, :up) == expected.last_where(row => row <= from)
    }
  }
}

test "nothing is found beyond either end" {
  var index = OverlapIndex<1>.new(1024)
  index.add(0, Pattern.anything())
  index.add(1023, Pattern.anything())
  expect index.nearest(Pattern.anything(), -1, :up) is none
  expect index.nearest(Pattern.anything(), 1024, :down) is none
}

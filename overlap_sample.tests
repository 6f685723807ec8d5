import ./samples { rule }

fn sample_of(texts: [Str], most: Size) -> OverlapSample<1> {
  OverlapSample.of(texts.size, most, index => rule(texts[index], 0).pattern)
}

test "an overlap counts for both of its patterns, and no pattern counts as overlapping itself" {
  expect not sample_of(["00", "01", "10", "11"], 8).has_more_overlaps_than(one_in: 100)
  expect not sample_of([], 8).has_more_overlaps_than(one_in: 100)

  sample = sample_of(["00", "000", "10", "11"], 8)
  expect sample.has_more_overlaps_than(one_in: 3) and not sample.has_more_overlaps_than(one_in: 2)
}

test "a sample is spread over all the patterns" {
  sample = sample_of(["00", "00", "01", "01", "10", "10", "11", "11"], most: 4)
  expect not sample.has_more_overlaps_than(one_in: 100)
  expect sample.is_overlapped_by(rule("1", 0).pattern, one_in: 2)
  expect not sample.is_overlapped_by(rule("11", 0).pattern, one_in: 3)
}

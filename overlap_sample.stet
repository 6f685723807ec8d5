// Estimates how much some rules overlap from a few of them, since comparing them all would take
// too long.

import ./pattern { Pattern }

pub type OverlapSample<n> { patterns: List<Pattern<n>> }

// Takes up to `most` of `count` patterns, evenly spaced.
pub fn OverlapSample.of(
  count: Size,
  most: Size,
  pattern_at: fn(Size) -> Pattern<n>,
) -> OverlapSample<n> {
  size = min(count, most)
  OverlapSample { patterns: List.filled_by(size, index => pattern_at(index * count / size)) }
}

// Whether at least one in this many of its patterns overlaps another pattern.
pub fn OverlapSample.is_overlapped_by(self, other: Pattern<n>, one_in: Size) -> Bool {
  @count_overlapping(other) * one_in >= @patterns.size
}

// Whether its patterns overlap each other more than once for every so many of them. An overlap
// counts for both of its patterns.
pub fn OverlapSample.has_more_overlaps_than(self, one_in: Size) -> Bool {
  overlaps = @patterns.sum(pattern => @count_overlapping(pattern) - 1)
  overlaps * one_in > @patterns.size
}

fn OverlapSample.count_overlapping(self, other: Pattern<n>) -> Int {
  @patterns.count(pattern => pattern.overlaps(other))
}

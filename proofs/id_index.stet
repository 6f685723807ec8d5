// Why each bucket's list has just the rows that are in the bucket. It's put in terms of when each
// row arrived, so that no proof has to follow a list.
part of id_index

// A free row's bucket is -1.
spec data Arrivals { buckets: List<Int>, times: List<Int>, now: Int }

spec fn Arrivals.with_row(self, row: Int, bucket: Int) -> Arrivals {
  require 0 <= row < @buckets.size, row < @times.size

  Arrivals {
    buckets: @buckets.with_item_at(row, bucket),
    times: @times.with_item_at(row, @now),
    now: @now + 1,
  }
}

spec fn Arrivals.without_row(self, row: Int) -> Arrivals {
  require 0 <= row < @buckets.size

  Arrivals { ..self, buckets: @buckets.with_item_at(row, -1) }
}

spec fn no_id() -> Int? { none }

spec fn bucket_of(id: Int, bucket_count: Int) -> Int {
  opaque

  claim if bucket_count > 0 { 0 <= result < bucket_count }

  fits = Int.min_value() <= id <= Int.max_value() and 0 <= bucket_count <= 1 << 56
  if fits { hash(id, bucket_count) & (bucket_count - 1) } else { 0 }
}

spec fn is_in(arrivals: Arrivals, row: Int, bucket: Int) -> Bool {
  0 <= row < arrivals.buckets.size and arrivals.buckets[row] == bucket
}

// Whether a link leads to this row, or to one that arrived later.
spec fn is_at_or_after(arrivals: Arrivals, row: Int, link: Int) -> Bool {
  0 < link <= arrivals.times.size
    and 0 <= row < arrivals.times.size
    and arrivals.times[row] <= arrivals.times[link - 1]
}

// Whether a link leads to the last of a bucket's rows that arrived before some time, if any did.
spec fn is_latest(arrivals: Arrivals, link: Int, bucket: Int, limit: Int) -> Bool {
  Arrivals { buckets, times, .. } = arrivals
  buckets.size == times.size
    and (link == 0 or (is_in(arrivals, link - 1, bucket) and times[link - 1] < limit))
    and every row in 0..buckets.size {
      if buckets[row] == bucket and times[row] < limit { is_at_or_after(arrivals, row, link) }
    }
}

spec fn are_linked(arrivals: Arrivals, firsts: [Int], nexts: [Int]) -> Bool {
  Arrivals { buckets, times, now } = arrivals
  buckets.size == times.size
    and nexts.size == times.size
    and (every bucket, link in firsts { is_latest(arrivals, link, bucket, now) })
    and every row, bucket in buckets {
      if bucket >= 0 {
        times[row] < now
          and is_latest(arrivals, nexts[row], bucket, times[row])
          and every other in 0..row { buckets[other] < 0 or times[other] != times[row] }
      }
    }
}

proof fn adding_keeps_links(
  arrivals: Arrivals,
  firsts: [Int],
  nexts: [Int],
  row: Int,
  bucket: Int,
) {
  require are_linked(arrivals, firsts, nexts), is_in(arrivals, row, -1), 0 <= bucket < firsts.size
  claim are_linked(
    arrivals.with_row(row, bucket),
    firsts.with_item_at(bucket, row + 1),
    nexts.with_item_at(row, firsts[bucket]),
  )
}

proof fn removing_first_keeps_links(
  arrivals: Arrivals,
  firsts: [Int],
  nexts: [Int],
  row: Int,
  bucket: Int,
) {
  require are_linked(arrivals, firsts, nexts),
    0 <= bucket < firsts.size,
    row >= 0,
    firsts[bucket] == row + 1
  claim are_linked(arrivals.without_row(row), firsts.with_item_at(bucket, nexts[row]), nexts)
}

proof fn removing_next_keeps_links(
  arrivals: Arrivals,
  firsts: [Int],
  nexts: [Int],
  row: Int,
  previous: Int,
) {
  require are_linked(arrivals, firsts, nexts), 0 <= previous < nexts.size, row >= 0
  require arrivals.buckets[previous] >= 0, nexts[previous] == row + 1
  claim are_linked(arrivals.without_row(row), firsts, nexts.with_item_at(previous, nexts[row]))
}

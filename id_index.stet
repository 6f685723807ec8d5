// The id in each row, and a hash table that finds the row with an id.

part proofs/id_index

import ./packed_ints { PackedInts, zero_list }

// Ids that count up get one bucket after another. `first_links` starts each bucket's list of
// rows, and `next_links` goes on from each row. A link is a row's number plus 1, or 0 at the end of
// a list. Each list has the newest row first.
pub type IdIndex {
  pub readonly held: ProofOnly<List<Int?>>,
  arrivals: ProofOnly<Arrivals>,
  ids: PackedInts,
  first_links: PackedInts,
  next_links: PackedInts,
}
  claim @ids.size == @held.size and @next_links.size == @held.size and @first_links.size > 0
  claim @arrivals.times.size == @held.size and @arrivals.buckets.size == @held.size
  claim every row, held in @held {
    if held is some(id) {
      @ids.items[row] == id and @arrivals.buckets[row] == bucket_of(id, @first_links.size)
    } else {
      @arrivals.buckets[row] == -1
    }
  }
  claim are_linked(@arrivals, @first_links.items, @next_links.items)

pub fn IdIndex.new(row_count: Size) -> IdIndex {
  claim result.held.size == row_count and every held in result.held { held is none }

  IdIndex {
    held: proof_only(range_list(0, row_count).map(_ => no_id())),
    arrivals: proof_only(
      Arrivals {
        buckets: range_list(0, row_count).map(_ => -1),
        times: zero_list(row_count),
        now: 0,
      }
    ),
    ids: PackedInts.zeros(row_count, expected: row_count),
    first_links: PackedInts.zeros(1 << (row_count - 1).bit_width(), expected: row_count),
    next_links: PackedInts.zeros(row_count),
  }
}

pub inline fn IdIndex.get(self, row: Size) -> Int {
  claim row < @held.size and if @held[row] is some(id) { result == id }

  @ids.get(row)
}

// It passes each row that it's about to look at to `prefetch`.
pub inline fn IdIndex.row_of(self, id: Int, prefetch: fn(Size)) -> Size? {
  claim if result is some(row) { row < @held.size and @held[row] == id } else { not @held.has(id) }

  var link = @first_links.get(@bucket(id))
  while link != 0 {
    invariant link == 0 or is_in(@arrivals, link - 1, bucket_of(id, @first_links.size))
    invariant every row, held in @held {
      if held == id { is_at_or_after(@arrivals, row, link) }
    }

    prefetch(link - 1)
    if @ids.get(link - 1) == id { return link - 1 }
    link = @next_links.get(link - 1)
  }

  none
}

pub inline fn IdIndex.add(edit self, row: Size, id: Int) {
  proved require row >= @held.size or @held[row] is none
  claim row < old @held.size and @held == (old @held).with_item_at(row, id)

  bucket = @bucket(id)
  @ids.set(row, id)
  @next_links.set(row, @first_links.get(bucket))
  @first_links.set(bucket, row + 1)
  @held = proof_only(@held.with_item_at(row, id))
  proof adding_keeps_links(@arrivals, old @first_links.items, old @next_links.items, row, bucket)
  @arrivals = proof_only(@arrivals.with_row(row, bucket))
}

pub inline fn IdIndex.remove(edit self, row: Size) {
  proved require row < @held.size and @held[row] is not none
  claim @held == (old @held).with_item_at(row, none)

  bucket = @bucket(@ids.get(row))
  var link = @first_links.get(bucket)
  if link == row + 1 {
    proof removing_first_keeps_links(@arrivals, @first_links.items, @next_links.items, row, bucket)
    @first_links.set(bucket, @next_links.get(row))
  } else {
    while @next_links.get(link - 1) != row + 1 {
      invariant link == 0 or is_in(@arrivals, link - 1, bucket)

      link = @next_links.get(link - 1)
    }

    proof removing_next_keeps_links(@arrivals, @first_links.items, @next_links.items, row, link - 1)
    @next_links.set(link - 1, @next_links.get(row))
  }

  @held = proof_only(@held.with_item_at(row, none))
  @arrivals = proof_only(@arrivals.without_row(row))
}

inline fn IdIndex.bucket(self, id: Int) -> Size {
  claim result == bucket_of(id, @first_links.size)

  hash(id, @first_links.size) & (@first_links.size - 1)
}

// A resume may bring ids that only differ in their upper bits, so those are mixed into the lower.
inline fn hash(id: Int, bucket_count: Size) -> Int {
  var mixed = u64.wrap(id & -bucket_count)
  for _ in 0..2 { mixed = (mixed ^ (mixed >> 32)) *% 0x9e37_79b9_7f4a_7c15 }
  id ^ Int(mixed >> 32)
}

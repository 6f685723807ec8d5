// Notices when the new rules have stopped coming among many of the old, as when routes follow an
// access list. Rules that came in no order are spread over the table, and keep the free rows from
// the new ones.

import ./entries { Entries }
import ./priority_ranges { PriorityRange, empty_range }
import ./row_set { Direction, Span }

// With fewer new rules than this, they might miss many of the old by chance.
const least_arrivals = 128

const sample_size = 256

// The old rules are only packed if they're at least one in this many of the table's.
const old_share = 8

// `range` has the priorities of the rules that have come since the last review, and the next review
// is after `wait` more.
pub type Arrivals { range: PriorityRange = empty_range, wait: Int = least_arrivals }

pub fn Arrivals.new() -> Arrivals { Arrivals {} }

// Returns whether it's time for a review.
pub inline fn Arrivals.note(edit self, priority: Int) -> Bool {
  @range.include(priority)
  @wait -= 1
  @wait <= 0
}

// Returns a span at each end of the table that's mostly free, and whose rules are beyond all of the
// new ones. There's a new rule for every few that packing those would move.
pub fn Arrivals.review<n>(edit self, entries: Entries<n>) -> List<Span> {
  range = @range
  self = Arrivals { wait: max(entries.size / 4, least_arrivals) }

  stride = entries.size / sample_size + 1
  rows = entries.used_rows().every_nth(stride)
  higher = rows.count(row => entries.priority(row) > range.highest)
  lower = rows.count(row => entries.priority(row) < range.lowest)
  downward = Span { direction: :down, first: 0, last: entries.row_count - 1 }
  upward = Span { direction: :up, first: entries.row_count - 1, last: 0 }
  [
    sparse_start(downward, rows, higher, stride),
    sparse_start(upward, rows.reversed(), lower, stride),
  ].filter_map(span => span)
}

// Returns the part of a span that has the first `count` of a sample of its rules, if those are many
// and it's mostly free. That goes by the middle one, since the last may be a stray.
fn sparse_start(span: Span, sample: [Int], count: Size, stride: Size) -> Span? {
  if count * old_share <= sample.size { return none }
  if (sample[count / 2] - span.first).abs() <= (count + 2) * stride { return none }
  Span { ..span, last: sample.get(count) else span.last }
}

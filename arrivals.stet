// Notices when the new rules have stopped coming among many of the old, as when routes follow an
// access list. Rules that came in no order are spread over the table, and keep the free rows from
// the new ones.

import ./entries { Entries }
import ./pattern { Pattern }
import ./priority_ranges { PriorityRange, empty_range }
import ./row_set { Direction, Span }

// With fewer new rules than this, they might miss many of the old by chance.
const least_arrivals = 128

const sample_size = 256

// The old rules are only packed if they're at least one in this many of the table's.
const old_share = 8

// If a new rule overlaps fewer than one in this many of them, as a route does other routes, it can
// take a free row among them.
const rival_share = 64

// `range` has the priorities of the rules that have come since the last review, and the next review
// is after `wait` more.
pub type Arrivals { range: PriorityRange = empty_range, wait: Int = least_arrivals }

pub fn Arrivals.new() -> Arrivals { Arrivals {} }

// Returns whether it's time for a review.
pub inline fn Arrivals.note(edit self, priority: Int) -> Bool {
  @range.include(priority)
  @wait -= 1
  @wait <= 0
}

// Returns a span at each end of the table that's mostly free, and whose rules are beyond all of the
// new ones and keep those out. There's a new rule for every few that packing them would move.
pub fn Arrivals.review<n>(edit self, latest: Pattern<n>, entries: Entries<n>) -> List<Span> {
  range = @range
  self = Arrivals { wait: max(entries.size / 4, least_arrivals) }

  stride = entries.size / sample_size + 1
  var spans = List<Span>(), sample = entries.every_nth_row(stride)
  for (direction, first) in [(Direction.down, 0), (Direction.up, entries.row_count - 1)] {
    if direction is :up { sample.reverse() }
    left_behind = sample.filter(row => match direction {
      :down => entries.priority(row) > range.highest
      :up => entries.priority(row) < range.lowest
    })

    count = left_behind.size
    rivals = left_behind.count(row => entries.pattern(row).overlaps(latest))
    if count * old_share <= sample.size or rivals * rival_share < count { continue }

    // This goes by the middle one, since the last may be a stray.
    if (sample[count / 2] - first).abs() > (count + 2) * stride {
      spans.push(Span {
        direction,
        first,
        last: sample.get(count) else (entries.row_count - 1 - first),
      })
    }
  }

  spans
}

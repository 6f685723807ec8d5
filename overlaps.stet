// Answers the planner's questions about which rules overlap.
//
// There are two methods, which give the same answers. Scanning the rows is quickest if few of them
// have priorities that are out of order. A tree is quickest if a rule overlaps few of those in it.
// The layout counts the effort that they take, and only keeps trees while that's the cheaper way.
part of layout

// Measures the searches for rules' bounds, in roughly nanoseconds. `effort` and `searches` count
// from the last review, and `rival_effort` is what a search took when the other method was last in
// use, or else a guess.
type Meter {
  effort: Int = 0,
  searches: Int = 0,
  rival_effort: Int = guessed_effort,
  reviews: Int = 0,
}

const guessed_effort = 300

// Trees that were slow may only have been wrong for the rules of that time, so they're tried again
// after this many reviews.
const reviews_to_retry = 128

// The effort of adding a rule to a large tree.
const upkeep_effort = 100

// Where rules overlap heavily, the tree is no quicker than a scan that takes less than this.
const slow_scan_effort = 8000

// A span is always scanned if it's no longer than this.
const short_span = 512

// A review waits until the searches have taken this much, which is about a quarter of the effort of
// building a tree.
inline fn Layout.review_effort(self) -> Int { 20_000 + 4 * @entries.size + @entries.row_count }

// Changes method if the other was cheaper.
inline fn Layout.review_method(edit self) {
  if @forest.is_outgrown() { @build_trees() }
  if @meter.effort < @review_effort() { return }

  mean = @meter.effort / @meter.searches
  if mean > @meter.rival_effort {
    if @forest.is_empty() { @build_trees() } else { @forest = Forest.empty() }
    @meter = Meter { rival_effort: mean }
  } else if @forest.is_empty() and @meter.reviews == reviews_to_retry {
    @meter = Meter {}
  } else {
    @meter = Meter { rival_effort: @meter.rival_effort, reviews: @meter.reviews + 1 }
  }
}

// Records a rule that was placed without a search, which a tree would only have slowed down.
inline fn Layout.note_no_search(edit self) {
  if not @forest.is_empty() { return }

  @meter.effort -= upkeep_effort
  if @meter.effort < 0 { (@meter.effort, @meter.searches) = (0, 0) }
}

// Records a scan that was made for a move. One plan may make such a scan for each rule in the
// table, so the tree can't wait for a review. It's built once they've taken about as long as that
// will.
fn Layout.note_scan(edit self, effort: Int) {
  if not @forest.is_empty() or effort < slow_scan_effort { return }

  @effort_without_trees += effort
  if @effort_without_trees > 4 * @review_effort() { @build_trees() }
}

fn Layout.build_trees(edit self) {
  @forest = Forest.empty()  // This frees the old ones first.
  @forest = Forest.of(@entries)
  @effort_without_trees = 0
}

// Fills `candidates` with the rows of a family that may overlap a pattern, unless it's better to
// scan this many rows.
inline fn Layout.ask_tree(
  edit self,
  family: Size,
  pattern: Pattern<n>,
  row_count: Int,
  edit effort: Int,
) -> Bool {
  claim every row: Size {
    if result and @forest.has(family, row) and overlaps_at(@entries.held, row, pattern) {
      @candidates.has(row)
    }
  }

  @candidates.clear()
  row_count > short_span
    and @forest.search(family, pattern, row_count, edit @candidates, edit effort)
}

// Returns a rule's bounds. A bound that doesn't rule out any row within `window` is replaced by the
// window's own, which saves looking for it.
fn Layout.bounds(edit self, entry: Entry<n>, window: Bounds) -> Bounds {
  claim every row in 0..@entries.row_count { result.keeps_out(@entries.held, row, entry) }

  @meter.searches += 1
  var bounds = window, effort = 0
  for family in 0..@forest.family_count() {
    invariant every done in 0..family {
      every row in 0..@entries.row_count {
        if @forest.has(done, row) { bounds.keeps_out(@entries.held, row, entry) }
      }
    }

    bounds = if @ask_tree(family, entry.rule.pattern, @entries.row_count, edit effort) {
      @bounds_among_candidates(entry, bounds)
    } else {
      @scan_for_bounds(family, entry, bounds)
    }
  }

  @meter.effort += effort
  bounds
}

inline fn Layout.bounds_among_candidates(self, entry: Entry<n>, window: Bounds) -> Bounds {
  claim result.above >= window.above and result.below <= window.below
  claim every row in @candidates { result.keeps_out(@entries.held, row, entry) }

  var bounds = window
  for index, row in @candidates {
    invariant every done in @candidates[..index] { bounds.keeps_out(@entries.held, done, entry) }

    // The range is nearly always enough, and it's in the cache when the row's own priority isn't.
    range = @entries.range_around(row)
    may_be_above = range.highest >= entry.rule.priority and row > bounds.above
    may_be_below = range.lowest <= entry.rule.priority and row < bounds.below
    if not may_be_above and not may_be_below { continue }

    precedes = @entries.precedes(row, entry)
    is_tighter = if precedes { row > bounds.above } else { row < bounds.below }
    if is_tighter and @entries.pattern(row).overlaps(entry.rule.pattern) {
      if precedes { bounds.above = row } else { bounds.below = row }
    }
  }

  bounds
}

fn Layout.scan_for_bounds(edit self, family: Size, entry: Entry<n>, window: Bounds) -> Bounds {
  claim result.above >= window.above and result.below <= window.below
  claim every row in 0..@entries.row_count {
    if @forest.has(family, row) { result.keeps_out(@entries.held, row, entry) }
  }

  Rule { pattern, priority, .. } = entry.rule
  upward = Span { direction: :up, first: @edge(:down), last: window.above + 1 }
  above = @entries.scan(
    pattern,
    upward,
    @forest.rows_in(family),
    edit @meter.effort,
    range => range.highest >= priority,
    row => @entries.precedes(row, entry),
  )

  can_win_tie = entry.id < @entries.newest_id
  downward = Span { direction: :down, first: @edge(:up), last: window.below - 1 }
  below = @entries.scan(
    pattern,
    downward,
    @forest.rows_in(family),
    edit @meter.effort,
    range => range.lowest < priority or (can_win_tie and range.lowest == priority),
    row => not @entries.precedes(row, entry),
  )

  Bounds { above: above else window.above, below: below else window.below }
}

// Whether a rule in this row would be in order with each rule that it overlaps.
fn Layout.fits(edit self, row: Size, entry: Entry<n>) -> Bool {
  claim if result { fits_at(@entries.held, row, entry) }

  window = Bounds { above: row - 1, below: row + 1 }
  @bounds(entry, window) == window
}

// A rule's fence in a direction is the nearest row that overlaps it. The rule can move anywhere
// short of that without changing any answer. This returns `limit` if there's no fence before it.
fn Layout.fence(edit self, row: Size, direction: Direction, limit: Int) -> Int {
  claim every other in 0..@entries.row_count {
    if @entries.held.get(row) is some(some(entry))
        and direction.is_beyond(limit, row)
        and direction.is_beyond(other, row)
        and direction.is_beyond(result, other) {
      not overlaps_at(@entries.held, other, entry.rule.pattern)
    }
  }

  pattern = @entries.pattern(row)
  distance = (limit - row).abs()

  // A rule that overlaps many others is slow to look up in the tree, but has its fence close by.
  near = Span {
    direction,
    first: row + direction.step,
    last: row + direction.step * min(distance - 1, short_span),
  }

  var effort = 0
  if @entries.scan_for_any(pattern, near, edit effort) is some(fence) { return fence }

  var fence = limit
  for family in 0..@forest.family_count() {
    invariant not direction.is_beyond(fence, limit)
    invariant every done in 0..family {
      every other in 0..@entries.row_count {
        if @forest.has(done, other)
            and direction.is_beyond(other, near.last)
            and direction.is_beyond(fence, other) {
          not overlaps_at(@entries.held, other, pattern)
        }
      }
    }

    far = Span { direction, first: near.last + direction.step, last: fence - direction.step }
    fence = @first_overlapping(family, pattern, far, edit effort) else fence
  }

  @note_scan(effort)
  fence
}

// Finds the first of a family's rows in a span that overlaps a pattern.
inline fn Layout.first_overlapping(
  edit self,
  family: Size,
  pattern: Pattern<n>,
  span: Span,
  edit effort: Int,
) -> Size? {
  claim if result is some(row) { span.has(row) }
  claim every row in 0..@entries.row_count {
    if span.has(row) and @forest.has(family, row) and overlaps_at(@entries.held, row, pattern) {
      result is some(found) and not span.direction.is_beyond(found, row)
    }
  }

  if not @ask_tree(family, pattern, (span.last - span.first) * span.direction.step, edit effort) {
    return @entries.scan_for_any(pattern, span, edit effort, @forest.rows_in(family))
  }

  var first: Size? = none
  for index, row in @candidates {
    invariant every done in @candidates[..index] {
      if span.has(done) and overlaps_at(@entries.held, done, pattern) {
        first is some(found) and not span.direction.is_beyond(found, done)
      }
    }

    if span.has(row)
        and (first is not some(found) or span.direction.is_beyond(found, row))
        and @entries.pattern(row).overlaps(pattern) {
      first = row
    }
  }

  first
}

// Lists the rows of a span that overlap a pattern, in any order. It may leave out those that come
// after the first `most`.
pub fn Layout.overlapping(
  edit self,
  pattern: Pattern<n>,
  span: Span,
  most: Size = 1 << 48,
) -> List<Size> {
  var rows = List<Size>(), effort = 0
  for family in 0..@forest.family_count() {
    rows += if @ask_tree(family, pattern, (span.last - span.first).abs(), edit effort) {
      @candidates.filter(row => span.has(row) and @entries.pattern(row).overlaps(pattern))
    } else {
      @entries.scan_for_all(pattern, span, most, edit effort, @forest.rows_in(family))
    }
  }

  @note_scan(effort)
  rows
}

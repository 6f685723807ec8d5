// Brings free rows to where new rules are arriving. A chain only fetches one, so once those nearby
// have gone, each rule would need a longer chain than the last, however empty the table is.
//
// The rules around that place slide up or down, and keep their order. If the new rules are sorted,
// that makes one opening, which is a run of free rows for them to fill. Otherwise it spaces the
// rules out evenly. A slide may take in the whole table, so each change makes just a part of it,
// once its own rule is in place.
part of layout

// With fewer free rows than this, a few chains are cheaper than sliding the rules.
const least_free_rows = 4

// Where the new rules aren't sorted, the opening gets one in this many of the free rows.
const opening_share = 16

// The debt behind an obstacle is mostly for searching, so only this part of it is spent on moves. A
// few rules may slide anyway.
const obstacle_debt_share = 16
const least_obstacle_window = 32

// What's left of a slide. The rules in each span are to be packed toward its first row, and the
// last span is the next. It names no rules, so it's safe whatever happens to those rows meanwhile.
type Slide { spans: List<Span>, aim: Aim }

// An opening is for a sorted load that's going in that direction.
type Aim = even_spacing | opening(Direction) | packed_load

// The rows from `first` up to `end`. `used` lists those that have rules, and a new rule belongs
// just above the row `place`.
type Window { first: Int, end: Int, used: List<Size>, place: Int }

fn Window.free_count(self) -> Int { @end - @first - @used.size }

// Packs the rules that the new ones have left behind. A resume knows what's to come instead.
fn Layout.review_arrivals(edit self, latest: Pattern<n>) {
  spans = @arrivals.review(latest, @entries)
  if spans.is_empty() or @mode is not :ordinary { return }

  @slide = Slide { spans, aim: :even_spacing }
}

// Returns a slide if one would pay, now that a rule with these bounds has needed a chain.
fn Layout.plan_slide(edit self, entry: Entry<n>, bounds: Bounds) -> Slide? {
  match @mode {
    :ordinary => @plan_ordinary_slide(entry, bounds)
    :resuming(_) => @plan_resume_slide(entry, bounds)
    :sorting(_) => none  // A sort plans its slides as its gap fills.
  }
}

fn Layout.plan_ordinary_slide(edit self, entry: Entry<n>, bounds: Bounds) -> Slide? {
  if @homes.load.rows_to_pack(@entries.size, @entries.row_count) is some(span) {
    return Slide { spans: [span], aim: :packed_load }
  }

  if @window_at_obstacle() is some(window) { return window.spaced_evenly() }

  window = try @window_to_space(entry, bounds)
  if @congestion.trend() is some(trend) {
    window.with_opening(trend)
  } else {
    window.spaced_evenly()
  }
}

// Rules can jump as far as an obstacle, so they only need free rows on their side of it. That's
// about half of those around it, and there has to be one for each move.
fn Layout.window_at_obstacle(self) -> Window? {
  if not @congestion.is_due() { return none }

  count = least_obstacle_window + @congestion.debt / obstacle_debt_share
  window = try @window_around((try @congestion.obstacle).row, count)
  if window.free_count() >= 2 * window.used.size { window } else { none }
}

// Takes as many rules on each side of a new one as there are moves in the debt.
fn Layout.window_to_space(edit self, entry: Entry<n>, bounds: Bounds) -> Window? {
  is_worth_reading = bounds.below - bounds.above <= @congestion.debt * rows_per_move
  if not is_worth_reading or not @congestion.start_review() { return none }

  // This is where the rule would be if those between its bounds were sorted.
  var place = bounds.above + 1
  for row in bounds.above + 1..bounds.below {
    if @entries.is_used(row) and @entries.precedes(row, entry) { place += 1 }
  }

  @window_around(place, @congestion.debt)
}

// Takes some rules on each side of a place. It returns none if those have less than half their
// share of the free rows, since a wider window will do better.
fn Layout.window_around(self, place: Int, count: Size) -> Window? {
  (size, row_count) = (@entries.size, @entries.row_count)
  above = @entries.first_used(Span { direction: :up, first: place - 1, last: 0 }, count + 1)
  below = @entries.first_used(Span { direction: :down, first: place, last: row_count }, count + 1)
  window = Window {
    first: (above.get(count) else @edge(:up)) + 1,
    end: below.get(count) else @edge(:down),
    used: above.first_items(count).reversed() + below.first_items(count),
    place,
  }

  has_its_share = 2 * window.free_count() * size >= window.used.size * (row_count - size)
  if has_its_share and window.free_count() >= least_free_rows { window } else { none }
}

// The side that the load is coming from goes first, so that it can go on from where that ends.
fn Window.with_opening(self, trend: Direction) -> Slide {
  above = Span { direction: :down, first: @first, last: @place - 1 }
  below = Span { direction: :up, first: @end - 1, last: @place }
  Slide {
    spans: if trend is :down { [below, above] } else { [above, below] },
    aim: :opening(trend),
  }
}

// Leaves a small opening at the new rule's place, and spaces the rules evenly over the other rows.
fn Window.spaced_evenly(self) -> Slide {
  opening_size = 1 + @free_count() / opening_share
  targets = List.filled_by(@used.size, rank => {
    offset = (2 * rank + 1) * (@end - @first - opening_size) / (2 * @used.size)
    @first + offset + if @used[rank] < @place { 0 } else { opening_size }
  })

  slide_to(targets, from: @used)
}

// Takes the rules in some rows to others, in the same order.
fn slide_to(targets: [Int], from: [Size]) -> Slide {
  var rising = List<Span>(), sinking = List<Span>()
  for rank, row in from {
    target = targets[rank]
    if target < row {
      rising.push(Span { direction: :down, first: target, last: row })
    }

    if target > row {
      sinking.push(Span { direction: :up, first: target, last: row })
    }
  }

  // In this order, the other rules have left each span by the time that its turn comes.
  Slide { spans: sinking + rising.reversed(), aim: :even_spacing }
}

// Records a new rule's row. If it's where an opening is to be made, that will be beyond it instead.
fn Slide.note_row(edit self, row: Size) {
  if @aim is :opening(trend) and @spans[0].last == row {
    for edit span in @spans { span.last += trend.step }
  }
}

pub inline fn Layout.is_sliding(self) -> Bool { @slide is not none }

// Plans the next moves of the slide that's under way, if any is.
pub fn Layout.continue_slide(edit self, most_moves: Size) -> List<Move<n>> {
  claim after_moves(old @entries.held, result) == @entries.held
  claim result.size <= most_moves

  var moves = List<Move<n>>()
  @planned_from = proof_only(@entries.held)
  var slide = @slide.take() else return moves
  while moves.size < most_moves and edit slide.spans.last() is some(span) {
    if @next_to_pack(edit span) is some(from) {
      @move(from, span.first, edit moves)
    } else {
      @redirect_load(slide.aim, span)
      _ = slide.spans.pop()
    }
  }

  @homes.note_moves(moves.size)
  if slide.spans.is_empty() { @end_slide() } else { @slide = slide }
  moves
}

fn Layout.end_slide(edit self) {
  @slide = none
  @congestion.clear_debt()
}

// Has a span start at its first free row, and returns the row of the next rule after that.
fn Layout.next_to_pack(self, edit span: Span) -> Size? {
  while span.has(span.first) and @entries.is_used(span.first) { span.first += span.direction.step }

  var effort = 0
  @entries.scan_for_any(Pattern<n>.anything(), span, edit effort)
}

// Points a sorted load at the rows that packing a span has freed for it, if it's still going on.
fn Layout.redirect_load(edit self, aim: Aim, freed: Span) {
  match aim {
    :opening(trend) if freed.direction == trend and @congestion.trend() == trend =>
      @homes.load = SortedLoad.resumed(@congestion.latest, trend, next_row: freed.first)
    :packed_load if @homes.load.is_steady() => @homes.load.note_packed(next_row: freed.first)
    else => {}
  }
}

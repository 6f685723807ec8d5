// Frees a row by a chain of moves, in which each rule takes the row of the next, and the last takes
// a free row. A rule only passes rules that it doesn't overlap, so no move changes any answer.
part of layout

// A chain that's being found. `span` has the rows that the last of the `displaced` rules can reach
// and the earlier ones can't, and `free_row` is the nearest free row in that direction.
data Chain { displaced: List<Size>, span: Span, free_row: Size, obstacle: Obstacle? = none }

// What the search of a span found: the rule in `row` can go farthest, which is as far as `fence`.
// The search went past `rows_passed` rows, and only tried `rows_tried` of them one by one. The
// others overlap a fence that many share, and the last of those that it used was `common_fence`.
data Search { row: Int, fence: Int, common_fence: Int, rows_passed: Int, rows_tried: Int }

// A fence only counts as an obstacle if it holds back more rows than this.
const least_held_back = 4096

// Frees a row in one of the spans by as few moves as any chain in one direction takes, and returns
// it. There has to be a free row in or beyond one of them. `rule` is the one that needs the row.
// Each span ends at its fence, which it can take because the rule there moves on first.
fn Layout.make_room(edit self, spans: [Span], rule: Rule<n>, edit moves: List<Move<n>>) -> Size {
  proved require @has_made(moves)
  claim @has_made(moves)

  var chains = spans.filter_map(span => {
    Chain { displaced: [], span, free_row: try @entries.free.nearest(span.first, span.direction) }
  })

  if chains.is_empty() { panic("there's a free row for a chain to end at") }

  // The chains grow in turn, so no more of a long one is searched than the shortest one takes.
  loop {
    for edit chain in chains {
      if chain.reaches_free_row(chain.span.last) { return @follow(chain, rule, edit moves) }
      @lengthen(edit chain)
    }
  }
}

fn Chain.reaches_free_row(self, fence: Int) -> Bool { @span.direction.is_beyond(fence, @free_row) }

// Displaces whichever rule in the span can go farthest. After any number of moves, that reaches at
// least as far as another choice would have, so the chain is a shortest one.
fn Layout.lengthen(edit self, edit chain: Chain) {
  Span { direction, last, .. } = chain.span
  search = @search_for_farthest(chain.span, limit: chain.free_row + direction.step)
  @charge_for(search)
  if search.rows_passed > max(least_held_back, 2 * search.rows_tried) {
    row = search.common_fence
    chain.obstacle = Obstacle { row, priority: @entries.priority(row) }
  }

  chain.displaced.push(search.row)
  chain.span = Span { direction, first: last + direction.step, last: search.fence }
}

// Finds the rule in a span whose fence is farthest on, and stops at one that can reach `limit`.
fn Layout.search_for_farthest(edit self, span: Span, limit: Int) -> Search {
  Span { direction, first, last } = span
  var best_row = last, best_fence = @note_fence(last, direction, limit), rows_tried = 1
  var rest = Span { direction: direction.opposite(), first: last - direction.step, last: first }

  // A broad rule may be the fence of nearly all the others, so once it has held one back, those
  // that overlap it are passed over a group at a time.
  var common_fence = best_fence
  while rest.has(rest.first) and best_fence != limit {
    start = rest.first.round_down(group_rows)
    var bits = @entries.rows_clear_of(@entries.pattern(common_fence), rest)
    while bits != 0 and best_fence != limit {
      position = first_bit(bits, rest.direction)
      bits ^= u64(1) << position
      rows_tried += 1
      row = start + position
      if @was_fenced_by(row, direction, best_fence) { continue }

      fence = @note_fence(row, direction, limit)
      if direction.is_beyond(fence, best_fence) {
        (best_row, best_fence) = (row, fence)
      } else if bits != 0 {
        clear = bits & @entries.rows_clear_of(@entries.pattern(fence), rest)
        if clear != bits { (common_fence, bits) = (fence, clear) }
      }
    }

    rest.first = if rest.direction is :down { start + group_rows } else { start - 1 }
  }

  rows_passed = (last - rest.first).abs()
  Search { row: best_row, fence: best_fence, common_fence, rows_passed, rows_tried }
}

// Adds a search's time to the debt that pays for slides. A resume or a sort knows how many rules
// are to come, so it needn't be charged for the rows that were passed over by the group.
fn Layout.charge_for(edit self, search: Search) {
  for_groups = if @mode is :ordinary { n * search.rows_passed / group_rows } else { 0 }
  @congestion.note_link(search.rows_tried + for_groups)
}

// Finds a row's fence, and keeps it for later chains.
fn Layout.note_fence(edit self, row: Size, direction: Direction, limit: Int) -> Int {
  fence = @fence(row, direction, limit)
  if fence != limit { @past_fences[Int(direction)].set(row, (fence - row).abs()) }
  fence
}

// Whether a row's past fence shows that its rule can't get beyond `limit`, which saves a search.
fn Layout.was_fenced_by(self, row: Size, direction: Direction, limit: Int) -> Bool {
  fence = row + direction.step * @past_fences[Int(direction)].get(row)
  fence != row
    and not direction.is_beyond(fence, limit)
    and @entries.is_used(fence)
    and @entries.pattern(fence).overlaps(@entries.pattern(row))
}

// Makes a chain's moves, from its free end back, and returns the row that's left free.
fn Layout.follow(edit self, chain: Chain, rule: Rule<n>, edit moves: List<Move<n>>) -> Size {
  proved require @has_made(moves)
  claim @has_made(moves)

  @congestion.obstacle = chain.obstacle
  if chain.displaced.first() is some(first) {
    @congestion.note_jumps(chain.displaced.size, (chain.free_row - first).abs(), @entries)
  }

  var span = chain.span, last_rule = rule
  if chain.displaced.last() is some(row) {
    // The search stopped at the nearest free row, but this rule may belong farther on.
    last_rule = @entries.rule(row)
    best = @free_row_within(@whole_table(), last_rule) else panic("a row is free")
    if span.direction.is_beyond(best, chain.free_row) {
      span.last = @fence(row, span.direction, limit: best + span.direction.step)
    }
  }

  before_first = span.first - span.direction.step
  bounds = Bounds { above: min(before_first, span.last), below: max(before_first, span.last) }
  var to = @free_row_within(bounds, last_rule) else panic("a finished chain's span has a free row")
  for from in reverse chain.displaced {
    @move(from, to, edit moves)
    to = from
  }

  to
}

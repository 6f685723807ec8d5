// Frees a row by a chain of moves, in which each rule takes the row of the next, and the last takes
// a free row. A rule only passes rules that it doesn't overlap, so no move changes any answer.
part of layout

// A chain that's being found. `span` has the rows that the last of the `displaced` rules can reach
// and the earlier ones can't, and `free_row` is the nearest free row in that direction.
data Chain { displaced: List<Size>, span: Span, free_row: Size, wall: Wall? = none }

// A wall holds back at least this many rows.
const least_walled = 4096

// Frees a row in one of the spans by as few moves as any chain in one direction takes, and returns
// it. There has to be a free row in or beyond one of them. `rule` is the one that needs the row.
// Each span ends at its fence, which it can take because the rule there moves on first.
fn Layout.make_room(edit self, spans: [Span], rule: Rule<n>, edit moves: List<Move<n>>) -> Size {
  proved require @has_made(moves)
  claim @has_made(moves)

  var chains = spans.filter_map(span => {
    Chain { displaced: [], span, free_row: try @entries.free.nearest(span.first, span.direction) }
  })

  if chains.is_empty() { panic("there's a free row for a chain to end at") }

  // The chains grow in turn, so no more of a long one is searched than the shortest one takes.
  loop {
    for edit chain in chains {
      if chain.reaches_free_row(chain.span.last) { return @follow(chain, rule, edit moves) }
      @lengthen(edit chain)
    }
  }
}

fn Chain.reaches_free_row(self, fence: Int) -> Bool { @span.direction.is_beyond(fence, @free_row) }

// Displaces whichever rule in the span can go farthest. After any number of moves, that reaches at
// least as far as another choice would have, so the chain is a shortest one.
fn Layout.lengthen(edit self, edit chain: Chain) {
  Span { direction, first, last } = chain.span
  limit = chain.free_row + direction.step
  var best_row = last, best_fence = @note_fence(last, direction, limit), rows_searched = 1
  var rest = Span { direction: direction.opposite(), first: last - direction.step, last: first }

  // A broad rule may be the fence of nearly all the others, so once it has held one back, those
  // that overlap it are passed over a group at a time.
  var wall = best_fence
  while rest.has(rest.first) and best_fence != limit {
    start = rest.first.round_down(group_rows)
    var bits = @entries.rows_clear_of(@entries.pattern(wall), rest)
    while bits != 0 and best_fence != limit {
      position = first_bit(bits, rest.direction)
      bits ^= u64(1) << position
      rows_searched += 1
      row = start + position
      if @was_fenced_by(row, direction, best_fence) { continue }

      fence = @note_fence(row, direction, limit)
      if direction.is_beyond(fence, best_fence) {
        (best_row, best_fence) = (row, fence)
      } else if bits != 0 {
        clear = bits & @entries.rows_clear_of(@entries.pattern(fence), rest)
        if clear != bits { (wall, bits) = (fence, clear) }
      }
    }

    rest.first = if rest.direction is :down { start + group_rows } else { start - 1 }
  }

  rows_passed = (last - rest.first).abs()
  if rows_passed > max(least_walled, 2 * rows_searched) {
    chain.wall = Wall { row: wall, priority: @entries.priority(wall) }
  }

  // A resume knows how many rules are to come, so it needn't let their searches pay for a slide.
  if @mode is :ordinary { rows_searched += n * rows_passed / group_rows }
  @congestion.note_link(rows_searched)
  chain.displaced.push(best_row)
  chain.span = Span { direction, first: last + direction.step, last: best_fence }
}

// Finds a row's fence, and keeps it for later chains.
fn Layout.note_fence(edit self, row: Size, direction: Direction, limit: Int) -> Int {
  fence = @fence(row, direction, limit)
  if fence != limit { @past_fences[Int(direction)].set(row, (fence - row).abs()) }
  fence
}

// Whether a row's past fence shows that its rule can't get beyond `limit`, which saves a search.
fn Layout.was_fenced_by(self, row: Size, direction: Direction, limit: Int) -> Bool {
  fence = row + direction.step * @past_fences[Int(direction)].get(row)
  fence != row
    and not direction.is_beyond(fence, limit)
    and @entries.is_used(fence)
    and @entries.pattern(fence).overlaps(@entries.pattern(row))
}

// Makes a chain's moves, from its free end back, and returns the row that's left free.
fn Layout.follow(edit self, chain: Chain, rule: Rule<n>, edit moves: List<Move<n>>) -> Size {
  proved require @has_made(moves)
  claim @has_made(moves)

  @congestion.wall = chain.wall
  if chain.displaced.first() is some(first) {
    @congestion.note_jumps(chain.displaced.size, (chain.free_row - first).abs(), @entries)
  }

  var span = chain.span, last_rule = rule
  if chain.displaced.last() is some(row) {
    // The search stopped at the nearest free row, but this rule may belong farther on.
    last_rule = @entries.rule(row)
    best = @free_row_within(@whole_table(), last_rule) else panic("a row is free")
    if span.direction.is_beyond(best, chain.free_row) {
      span.last = @fence(row, span.direction, limit: best + span.direction.step)
    }
  }

  before_first = span.first - span.direction.step
  bounds = Bounds { above: min(before_first, span.last), below: max(before_first, span.last) }
  var to = @free_row_within(bounds, last_rule) else panic("a finished chain's span has a free row")
  for from in reverse chain.displaced {
    @move(from, to, edit moves)
    to = from
  }

  to
}

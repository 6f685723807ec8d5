// Frees a row by a chain of moves, in which each rule takes the row of the next, and the last takes
// a free row. A rule only passes rules that it doesn't overlap, so no move changes any answer.
part of layout

// The rows that a rule could take, in the order that they're met in a direction. The last is its
// fence, which it can take because the rule that's there moves on first.
data Span { direction: Direction, first: Int, last: Int }

// A chain that's being found. `span` has the rows that the last of the `displaced` rules can reach
// and the earlier ones can't, and `free_row` is the nearest free row in that direction.
data Chain { displaced: List<Size>, span: Span, free_row: Size }

// Frees a row in one of the spans by as few moves as any chain in one direction takes, and returns
// it. There has to be a free row in or beyond one of them. `priority` is that of the row's new
// rule.
fn Layout.make_room(edit self, spans: [Span], priority: Int, edit moves: List<Move<n>>) -> Size {
  var chains = spans.filter_map(span => {
    Chain { displaced: [], span, free_row: try @entries.free.nearest(span.first, span.direction) }
  })

  if chains.is_empty() { panic("there's a free row for a chain to end at") }

  // The chains grow in turn, so no more of a long one is searched than the shortest one takes.
  loop {
    for edit chain in chains {
      if chain.reaches_free_row(chain.span.last) { return @follow(chain, priority, edit moves) }
      @lengthen(edit chain)
    }
  }
}

fn Chain.reaches_free_row(self, fence: Int) -> Bool { @span.direction.is_beyond(fence, @free_row) }

// Displaces whichever rule in the span can go farthest. After any number of moves, that reaches at
// least as far as another choice would have, so the chain is a shortest one.
fn Layout.lengthen(edit self, edit chain: Chain) {
  Span { direction, first, last } = chain.span
  var best_row = last, best_fence = @fence(last, direction), row = last
  while row != first and not chain.reaches_free_row(best_fence) {
    row -= direction.step
    fence = @fence(row, direction)
    if direction.is_beyond(fence, best_fence) { (best_row, best_fence) = (row, fence) }
  }

  chain.displaced.push(best_row)
  chain.span = Span { direction, first: last + direction.step, last: best_fence }
}

// Makes a chain's moves, from its free end back, and returns the row that's left free.
fn Layout.follow(edit self, chain: Chain, priority: Int, edit moves: List<Move<n>>) -> Size {
  Span { direction, first, last } = chain.span
  before_first = first - direction.step
  bounds = Bounds { above: min(before_first, last), below: max(before_first, last) }
  last_priority = chain.displaced.last().map(row => @entries.priority(row)) else priority
  var to =
    @free_row_within(bounds, last_priority) else panic("a finished chain's span has a free row")
  for from in reverse chain.displaced {
    @move(from, to, edit moves)
    to = from
  }

  to
}

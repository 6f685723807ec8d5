// Builds a record of rules that have their rows already, as they do when a chip is resumed.
part of layout

// Records a rule in a free row, unless it would be out of order there. Then it returns the row of
// a rule that's on the wrong side of it.
pub fn Layout.adopt(edit self, row: Size, entry: Entry<n>) -> Size? {
  spec before = old @entries.held
  claim if result is none {
    before.get(row) == some(none) and @entries.held == before.with_item_at(row, entry)
  } else {
    @entries.held == before
  }

  @review_method()
  window = Bounds { above: row - 1, below: row + 1 }
  bounds = @bounds(entry, window)
  if bounds.above != window.above { return bounds.above }
  if bounds.below != window.below { return bounds.below }

  @put(row, entry)
  none
}

// Records a rule in the first of some rows where it would be in order, if there is one. The rows
// have to be sorted, and free unless their rules overlap this one.
pub fn Layout.adopt_in_any(edit self, rows: [Size], entry: Entry<n>) {
  @review_method()
  bounds = @bounds(entry, @whole_table())
  row = rows.get(rows.partition_point(row => row <= bounds.above)) else return
  if bounds.above < row < bounds.below { @put(row, entry) }
}

// Records the newest rule in a row below all the others, with as much of its priority as it can
// have there.
pub fn Layout.adopt_last(edit self, row: Size, entry: Entry<n>) {
  if @adopt(row, entry) is none { return }

  rule = Rule { ..entry.rule, priority: @lowest_priority(entry.rule, row) }
  if @adopt(row, Entry { ..entry, rule }) is not none { panic("the newest rule loses every tie") }
}

// The lowest among a rule and those that overlap it above a row.
fn Layout.lowest_priority(edit self, rule: Rule<n>, row: Size) -> Int {
  var lowest = rule.priority, effort = 0
  for family in 0..@forest.family_count() {
    if @ask_tree(family, rule.pattern, row, edit effort) {
      for other in @candidates {
        if @entries.pattern(other).overlaps(rule.pattern) {
          lowest = min(lowest, @entries.priority(other))
        }
      }

      continue
    }

    var rest = Span { direction: :up, first: row - 1, last: 0 }
    loop {
      other = @entries.scan(
        rule.pattern,
        rest,
        @forest.rows_in(family),
        edit effort,
        range => range.lowest < lowest,
        other => @entries.priority(other) < lowest,
      ) else break

      (lowest, rest.first) = (@entries.priority(other), other - 1)
    }
  }

  @meter.effort += effort
  lowest
}

// Gets ready for changes. The searches so far say nothing about what theirs will cost.
pub fn Layout.finish_adopting(edit self, take homes: Homes) {
  claim @entries.held == old @entries.held

  (@homes, @forest, @meter) = (homes, Forest.empty(), Meter {})
}

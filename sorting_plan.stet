// A plan for a resume that writes every rule again from the top down, while those still to come
// slide out of the way (sorting.stet). Once many rules have to rise past others, the table may fill
// up and every chain be long, and then this is the cheaper plan.
part of changeover

// A sort is only thought of if a rule has changed for one in this many of the free rows, or of the
// rules if those are fewer.
const changed_share = 4

// It needs a free row for one in this many rules, or each would slide too often.
const least_free_share = 64

// A sample this large tells routes from access rules, and is quick to compare pair by pair. The
// benchmarks' routes have hardly any overlaps in it, and their access rules have hundreds. One for
// every four rules, or 64, is far from both.
const overlap_sample_size = 256
const overlap_share = 4

// Whether the plan that keeps rows would write more of them than a sort does at its worst.
fn is_worth_sorting<n>(comparison: Comparison<n>, keeping: Plan<n>) -> Bool {
  size = comparison.by_pattern.sum(group => max(group.ranks.size, 1))
  free_count = comparison.found.size - size
  changed = keeping.interim.entries.size + keeping.steps.size - size
  if changed * changed_share <= min(free_count, size) or free_count * least_free_share < size {
    return false
  }

  if not overlap_much(comparison.rules) { return false }

  // At worst, all that are still to come slide each time that the free rows have been filled.
  keeping.writes_more_rows_than(size + size * size / (2 * free_count))
}

// Rules that overlap as little as routes do have short chains even in a full table.
fn overlap_much<n>(rules: [Rule<n>]) -> Bool {
  sample = OverlapSample.of(rules.size, overlap_sample_size, rank => rules[rank].pattern)
  sample.has_more_overlaps_than(one_in: overlap_share)
}

// Tries the steps on a copy of the interim table.
fn Plan.writes_more_rows_than(self, most: Int) -> Bool {
  var layout = copy @interim, written = 0
  for step in @steps {
    if layout.entries.row_of(step.id) is some(row) and layout.can_overwrite(row, step) {
      layout.overwrite(row, step)
      continue
    }

    placement = layout.place(step)
    written += 1 + placement.moves.size + layout.continue_slide(placement.moves_to_spare()).size
    if written > most { return true }
  }

  false
}

// Every row is below every rank at first, so each rule rises above all those that are still to
// come. The rules leave half of the free rows among them for later changes.
fn sorting_plan<n>(comparison: Comparison<n>) -> Plan<n>? {
  Comparison { found, rules, .. } = comparison
  outline = Outline.of(comparison, one_row_for_each_pattern(comparison))
  lowest = List.filled(found.size, priority_for(rules.size))
  var interim = interim_layout(found, lowest, outline.hidden_rows), steps = List<Entry<n>>()
  for rank, rule in rules {
    :interim(id) = outline.sources[rank] else continue
    steps.push(Entry { id, rule: Rule { ..rule, priority: priority_for(rank) } })
  }

  free_count = found.size - interim.entries.size - steps.count(step => outline.is_new(step))
  rows = List.filled_by(steps.size, index => index + index * (free_count / 2) / steps.size)
  interim.finish_adopting(Homes.expecting(steps.size, steps.map(step => step.rule.priority), rows))
  interim.start_sorting()
  outline.finish(interim, steps)
}

// No rule stays in its row, so it only matters that the change takes as few rows as it can. Each
// pattern's first rule then frees the row that it had as it's written.
fn one_row_for_each_pattern<n>(comparison: Comparison<n>) -> List<Size?> {
  var kept = List<Size?>.filled(comparison.rules.size, none)
  for group in comparison.by_pattern { keep_one_row(group, edit kept) }
  kept
}

// The usual plan for a resume. It leaves the rows that are right and in order, and only writes the
// other rules.
part of changeover

// Tries keeping other rows than `kept` too, if that may fit or take fewer steps. It returns none if
// there are too few rows.
fn best_keeping_plan<n>(comparison: Comparison<n>, kept: [Size?]) -> Plan<n>? {
  first = keeping_plan(comparison, kept)
    else return keeping_plan(comparison, sparing_rows(comparison, kept))

  if not first.rewrites_a_right_row(kept, comparison.found) { return first }
  second = keeping_plan(comparison, comparison.without_strays(kept))
  if second is some(other) and other.steps.size < first.steps.size { other } else { first }
}

fn Plan.rewrites_a_right_row(self, kept: [Size?], found: [Rule<n>?]) -> Bool {
  @steps.any(
    step => kept[rank_for(step.rule.priority)] is some(row)
      and found[row]?.action == step.rule.action
  )
}

// Keeps other rows, so that the change takes fewer rows but more writes. One pattern after another
// gets down to a single row, until one is spare.
fn sparing_rows<n>(comparison: Comparison<n>, take kept: List<Size?>) -> List<Size?> {
  var total = total_rows_needed(comparison, kept)
  for group in comparison.by_pattern {
    if total < comparison.found.size { break }
    total -= rows_needed(group, kept) - 1
    keep_one_row(group, edit kept)
  }

  kept
}

fn keeping_plan<n>(comparison: Comparison<n>, kept: [Size?]) -> Plan<n>? {
  outline = Outline.of(comparison, kept)
  var interim =
    interim_layout(comparison.found, wished_priorities(comparison, kept), outline.hidden_rows)
  steps = steps_for(comparison.rules, outline.sources, interim)
  arriving = steps.filter(step => outline.is_new(step)).map(step => step.rule.priority)
  interim.finish_adopting(homes_among(kept, arriving.size, outline.row_count))
  interim.start_resuming(arriving)
  outline.finish(interim, steps)
}

// Returns a priority for each row, which for a kept row is its rank's. A stale row is put above
// every rule that's kept below it, and otherwise about where a sorted table would have it. A wall
// is put between its two zones.
fn wished_priorities<n>(comparison: Comparison<n>, kept: [Size?]) -> List<Int> {
  var ranks = List<Size?>.filled(comparison.found.size, none)
  for rank, place in kept {
    if place is some(row) { ranks[row] = rank }
  }

  var priorities = List.filled(ranks.size, 0), best_below = kept.size
  for row, keeper in reverse ranks {
    if keeper is some(rank) {
      best_below = min(best_below, rank)
      priorities[row] = priority_for(rank)
    } else if comparison.walls.get(row) is some(first_below) {
      best_below = min(best_below, first_below)
      priorities[row] = priority_for(first_below) + 1
    } else {
      priorities[row] = priority_for(min(best_below, row * kept.size / ranks.size)) + 1
    }
  }

  priorities
}

// New rules belong beside the kept ones of about their rank, wherever that leaves a row for each,
// and are otherwise spread evenly. Taking them for a sorted load would pack them in at the top.
fn homes_among(kept: [Size?], new_count: Size, row_count: Size) -> Homes {
  ranks = List.filled_by(kept.size, rank => rank).filter(rank => kept[rank] is not none)
  var kept_rows = kept.filter_map(row => row)
  kept_rows.sort_by_int(row => row)

  var priorities: List<Int> = [priority_for(-1)], rows: List<Int> = [-1], free_above = 0
  for index in 0..ranks.size by ranks.size / sample_size + 1 {
    (rank, row) = (ranks[index], kept_rows[index])
    if free_above <= row - rank <= row_count - kept.size {
      free_above = row - rank
      priorities.push(priority_for(rank))
      rows.push(row)
    }
  }

  Homes.expecting(new_count, priorities + [priority_for(kept.size)], rows + [row_count])
}

// Lists the rules that have to be written, in order of rank. A rule that was lowered
// is only one of those if it wouldn't otherwise end up above the rules that it should beat.
fn steps_for<n>(rules: [Rule<n>], sources: [Source], interim: Layout<n>) -> List<Entry<n>> {
  var first_lowered = 0
  while sources.get(first_lowered) is some(source)
      and (held_for(source, interim) is not some(held)
        or held.rule.priority == priority_for(first_lowered)) {
    first_lowered += 1
  }

  // A rule's row here is its rank, so this only takes priorities that keep the list's order.
  var by_rank = Layout<n>.new(interim.entries.row_count), steps = List<Entry<n>>()
  for rank, rule in reverse rules {
    :interim(id) = sources[rank] else continue
    if held_for(sources[rank], interim) is some(held)
        and held.rule.action == rule.action
        and (rank < first_lowered or by_rank.adopt(rank, held) is none) {
      continue
    }

    step = Entry { id, rule: Rule { ..rule, priority: priority_for(rank) } }
    steps.push(step)
    if rank > first_lowered and by_rank.adopt(rank, step) is not none {
      panic("no rule is raised above its rank")
    }
  }

  steps.reverse()
  steps
}

fn held_for<n>(source: Source, interim: Layout<n>) -> Entry<n>? {
  :interim(id) = source else return none
  interim.entries.entry(try interim.entries.row_of(id))
}

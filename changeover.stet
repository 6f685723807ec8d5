// Plans how a chip gets from the rules that it's found with to those of a list, as one change.
//
// The missing rules go in by rank (matching.stet), and then the stale rows go out from the
// last up. A new row only answers a packet once every rule that could beat it is there, so it gives
// the new answer. A stale row only answers while every row that was above it is there, so it gives
// the old one. That holds wherever the new rows are among the stale ones.
//
// Only the first row with each pattern can answer a packet, and only the first rule. The others are
// hidden, so a stale one can go before the change, and if rows are short, a missing one can come
// after it.
//
// Meanwhile the rows make an interim table, which takes the missing rules as any table would. A
// stale row has no priority, so that table has made-up ones, and each row's number as its id.
// Throughout, `kept` has the row that each rank's rule keeps, if any.

import ./entries { Entry, RuleId }
import ./homes { Homes, sample_size }
import ./layout { Layout }
import ./matching { Comparison, Group }
import ./overlap_sample { OverlapSample }
import ./pattern { Rule }
import ./zones

// A sort is only thought of if a rule has changed for one in this many of the free rows, or of the
// rules if those are fewer.
const changed_share = 4

// It needs a free row for one in this many rules, or each would slide too often.
const least_free_share = 64

// A sample this large tells routes from access rules, and is quick to compare pair by pair. The
// benchmarks' routes have hardly any overlaps in it, and their access rules have hundreds. One for
// every four rules, or 64, is far from both.
const overlap_sample_size = 256
const overlap_share = 4

// The rows in `hidden_rows` go first, and each is given with the row that hides it. The rest are in
// `interim`. Each of the `steps` is inserted there, or replaces the entry with its id.
pub data Plan<n> {
  hidden_rows: Map<Size, Size>,
  interim: Layout<n>,
  steps: List<Entry<n>>,
  sources: List<Source>,
}

// A rule ends up in the row of an interim entry, or comes last behind the rule at some index.
pub type Source = interim(RuleId) | hidden_by(Size)

// The indexes of the rules that need a new row.
pub data Shortage { indexes: List<Size> }

// Takes the wanted rules oldest first. The sources and the indexes go by that order too.
pub fn plan<n>(found: [Rule<n>?], wanted: [Rule<n>]) -> Plan<n> fails Shortage {
  by_priority = Comparison.by_priority(found, wanted)
  kept = by_priority.rows_to_keep()

  // If rows are short, it matters which rule is the last.
  has_room = total_rows_needed(by_priority, kept) < found.size
  if has_room and zones.rerank(by_priority, kept) is some(reranking) {
    by_zone = by_priority.reranked(reranking)
    return cheapest_plan(by_zone, reranking.order.map(rank => kept[rank]))
  }

  cheapest_plan(by_priority, kept)
}

fn cheapest_plan<n>(comparison: Comparison<n>, kept: [Size?]) -> Plan<n> fails Shortage {
  var best = best_keeping_plan(comparison, kept) else fail shortage(comparison, kept)
  if best.sorted_if_cheaper(comparison) is some(sorted) { best = sorted }
  best.sources = by_index(best.sources, comparison.indexes)
  best
}

// Turns sources that go by rank into ones that go by the caller's list.
fn by_index(by_rank: [Source], indexes: [Size]) -> List<Source> {
  var sources = copy by_rank
  for rank, source in by_rank {
    sources[indexes[rank]] = match source {
      :interim(_) => source
      :hidden_by(hider) => :hidden_by(indexes[hider])
    }
  }

  sources
}

// Returns none if there are too few rows.
fn best_keeping_plan<n>(comparison: Comparison<n>, kept: [Size?]) -> Plan<n>? {
  first = plan_keeping(comparison, kept) else return plan_keeping(
    comparison,
    sparing_rows(kept, comparison.found.size, comparison.by_pattern),
  )

  if not first.rewrites_a_right_row(kept, comparison.found) { return first }
  second = plan_keeping(comparison, comparison.without_strays(kept))
  if second is some(other) and other.steps.size < first.steps.size { other } else { first }
}

// Once many rules have to rise past others, the table may fill up and every chain be long. It's
// then cheaper to write every rule again from the top down, while those still to come slide out of
// the way.
fn Plan.sorted_if_cheaper(self, comparison: Comparison<n>) -> Plan<n>? {
  Comparison { found, rules, by_pattern, .. } = comparison
  size = by_pattern.sum(group => max(group.ranks.size, 1))
  free_count = found.size - size
  changed = @interim.entries.size + @steps.size - size
  if changed * changed_share <= min(free_count, size) or free_count * least_free_share < size {
    return none
  }

  if not overlap_much(rules) { return none }

  // At worst, all that are still to come slide each time that the free rows have been filled.
  if not @writes_more_rows_than(size + size * size / (2 * free_count)) { return none }

  kept = sparing_rows(List.filled(rules.size, none), 0, by_pattern)
  plan_keeping(comparison, kept, is_sorting: true)
}

// Rules that overlap as little as routes do have short chains even in a full table.
fn overlap_much<n>(rules: [Rule<n>]) -> Bool {
  sample = OverlapSample.of(rules.size, overlap_sample_size, rank => rules[rank].pattern)
  sample.has_more_overlaps_than(one_in: overlap_share)
}

// Tries the steps on a copy of the interim table.
fn Plan.writes_more_rows_than(self, most: Int) -> Bool {
  var layout = copy @interim, written = 0
  for step in @steps {
    if layout.entries.row_of(step.id) is some(row) and layout.can_overwrite(row, step) {
      layout.overwrite(row, step)
      continue
    }

    placement = layout.place(step)
    written += 1 + placement.moves.size + layout.continue_slide(placement.moves_to_spare()).size
    if written > most { return true }
  }

  false
}

fn Plan.rewrites_a_right_row(self, kept: [Size?], found: [Rule<n>?]) -> Bool {
  @steps.any(
    step => kept[rank_for(step.rule.priority)] is some(row)
      and found[row]?.action == step.rule.action
  )
}

// Keeps other rows, so that the change takes fewer rows but more writes. One pattern after another
// gets down to a single row, until one is spare. Its first rule keeps its first row even if that's
// out of order, since a rule can rise above the rows in its way without keeping the one it leaves.
fn sparing_rows(take kept: List<Size?>, row_count: Size, groups: [Group]) -> List<Size?> {
  var total = groups.sum(group => rows_needed(group, kept))
  for group in groups {
    if total < row_count { break }
    total -= rows_needed(group, kept) - 1
    for index, rank in group.ranks {
      kept[rank] = if index == 0 { group.rows.first() } else { none }
    }
  }

  kept
}

// The rows that a pattern takes up once the new rules are in, and before the stale rows are out.
fn rows_needed(group: Group, kept: [Size?]) -> Int {
  has_stale_row = group.rows.first() is some(row) and not group.ranks.any(rank => kept[rank] == row)
  has_new_rule = group.ranks.first() is some(rank) and kept[rank] is none
  group.ranks.count(rank => kept[rank] is not none) + Int(has_stale_row) + Int(has_new_rule)
}

fn total_rows_needed<n>(comparison: Comparison<n>, kept: [Size?]) -> Int {
  comparison.by_pattern.sum(group => rows_needed(group, kept))
}

fn shortage<n>(comparison: Comparison<n>, kept: [Size?]) -> Shortage {
  Comparison { found, rules, indexes, by_pattern, .. } = comparison

  // An interim table needs a spare row, even to change an action.
  has_spare = by_pattern.count(group => not group.rows.is_empty()) < found.size
  var ranks = List<Size>()
  for rank, rule in rules {
    if kept[rank] is not some(row) or not (has_spare or found[row]?.action == rule.action) {
      ranks.push(rank)
    }
  }

  Shortage { indexes: ranks.map(rank => indexes[rank]).sorted() }
}

// Returns none if there are too few rows.
fn plan_keeping<n>(comparison: Comparison<n>, kept: [Size?], is_sorting: Bool = false) -> Plan<n>? {
  Comparison { found, rules, by_pattern: groups, walls, .. } = comparison
  var ranks = List<Size?>.filled(found.size, none)
  for rank, place in kept {
    if place is some(row) { ranks[row] = rank }
  }

  var total = total_rows_needed(comparison, kept)
  missing_hidden =
    groups.sum(group => group.ranks.count(rank => rank != group.ranks[0] and kept[rank] is none))
  is_short = total + missing_hidden >= found.size
  var sources =
    List.filled_by(rules.size, rank => Source.interim(RuleId(kept[rank] else (found.size + rank))))
  var hidden_rows = Map<Size, Size>(), stale_rows = List<Size>()
  for group in groups {
    for index, row in group.rows {
      if ranks[row] is not none { continue }
      if index == 0 { stale_rows.push(row) } else { hidden_rows[row] = group.rows[0] }
    }

    for index, rank in group.ranks {
      if is_short and index > 0 and kept[rank] is none {
        sources[rank] = :hidden_by(group.ranks[0])
      }
    }
  }

  var (interim, steps) = if is_sorting {
    sorting_steps(found, rules, sources, hidden_rows)
  } else {
    var layout = interim_layout(found, wished_priorities(ranks, rules.size, walls), hidden_rows)
    needed = steps_for(rules, sources, layout)
    arriving = needed.filter(step => Int(step.id) >= found.size).map(step => step.rule.priority)
    layout.finish_adopting(homes_among(kept, arriving.size, found.size))
    layout.start_resuming(arriving)
    (layout, needed)
  }

  // The last new rule can replace an only stale row, which works even in a full table.
  if stale_rows is [row] and edit steps.last() is some(step) and Int(step.id) >= found.size {
    sources[Int(step.id) - found.size] = :interim(RuleId(row))
    step.id = RuleId(row)
    total -= 1
  }

  if total >= found.size and not steps.is_empty() { return none }
  Plan { hidden_rows, interim, steps, sources }
}

// Every row is below every rank at first, so each rule rises above all those that are still to
// come. The rules leave half of the free rows among them for later changes.
fn sorting_steps<n>(
  found: [Rule<n>?],
  rules: [Rule<n>],
  sources: [Source],
  left_out: Map<Size, Size>,
) -> (Layout<n>, List<Entry<n>>) {
  var layout = interim_layout(found, List.filled(found.size, priority_for(rules.size)), left_out)
  var steps = List<Entry<n>>()
  for rank, rule in rules {
    :interim(id) = sources[rank] else continue
    steps.push(Entry { id, rule: Rule { ..rule, priority: priority_for(rank) } })
  }

  free_count = found.size - layout.entries.size - steps.count(step => Int(step.id) >= found.size)
  priorities = steps.map(step => step.rule.priority)
  rows = List.filled_by(steps.size, index => index + index * (free_count / 2) / steps.size)
  layout.finish_adopting(Homes.expecting(steps.size, priorities, rows))
  layout.start_sorting()
  (layout, steps)
}

// The odd numbers are left for stale rows.
fn priority_for(rank: Int) -> Int { -2 * rank }

fn rank_for(priority: Int) -> Int { priority / -2 }

// Takes the rank of the rule that keeps each row. A stale row is put above every rule that's kept
// below it, and otherwise about where a sorted table would have it. A wall is put between
// its two zones.
fn wished_priorities(ranks: [Size?], rule_count: Size, walls: Map<Size, Size>) -> List<Int> {
  var priorities = List.filled(ranks.size, 0), best_below = rule_count
  for row, keeper in reverse ranks {
    if keeper is some(rank) {
      best_below = min(best_below, rank)
      priorities[row] = priority_for(rank)
    } else if walls.get(row) is some(first_below) {
      best_below = min(best_below, first_below)
      priorities[row] = priority_for(first_below) + 1
    } else {
      priorities[row] = priority_for(min(best_below, row * rule_count / ranks.size)) + 1
    }
  }

  priorities
}

// A row's priority is lowered to that of any row that overlaps it from above.
fn interim_layout<n>(found: [Rule<n>?], priorities: [Int], left_out: Map<Size, Size>) -> Layout<n> {
  var layout = Layout<n>.new(found.size)
  for row, contents in found {
    if contents is some(rule) and not left_out.has(row) {
      layout.adopt_last(row, Entry {
        id: RuleId(row),
        rule: Rule { ..rule, priority: priorities[row] },
      })
    }
  }

  layout
}

// New rules belong beside the kept ones of about their rank, wherever that leaves a row for each,
// and are otherwise spread evenly. Taking them for a sorted load would pack them in at the top.
fn homes_among(kept: [Size?], new_count: Size, row_count: Size) -> Homes {
  ranks = List.filled_by(kept.size, rank => rank).filter(rank => kept[rank] is not none)
  var kept_rows = kept.filter_map(row => row)
  kept_rows.sort_by_int(row => row)

  var priorities: List<Int> = [priority_for(-1)], rows: List<Int> = [-1], free_above = 0
  for index in 0..ranks.size by ranks.size / sample_size + 1 {
    (rank, row) = (ranks[index], kept_rows[index])
    if free_above <= row - rank <= row_count - kept.size {
      free_above = row - rank
      priorities.push(priority_for(rank))
      rows.push(row)
    }
  }

  Homes.expecting(new_count, priorities + [priority_for(kept.size)], rows + [row_count])
}

// Lists the rules that have to be written, in order of rank. A rule that was lowered
// is only one of those if it wouldn't otherwise end up above the rules that it should beat.
fn steps_for<n>(rules: [Rule<n>], sources: [Source], interim: Layout<n>) -> List<Entry<n>> {
  var first_lowered = 0
  while sources.get(first_lowered) is some(source)
      and (held_for(source, interim) is not some(held)
        or held.rule.priority == priority_for(first_lowered)) {
    first_lowered += 1
  }

  // A rule's row here is its rank, so this only takes priorities that keep the list's order.
  var by_rank = Layout<n>.new(interim.entries.row_count), steps = List<Entry<n>>()
  for rank, rule in reverse rules {
    :interim(id) = sources[rank] else continue
    if held_for(sources[rank], interim) is some(held)
        and held.rule.action == rule.action
        and (rank < first_lowered or by_rank.adopt(rank, held) is none) {
      continue
    }

    step = Entry { id, rule: Rule { ..rule, priority: priority_for(rank) } }
    steps.push(step)
    if rank > first_lowered and by_rank.adopt(rank, step) is not none {
      panic("no rule is raised above its rank")
    }
  }

  steps.reverse()
  steps
}

fn held_for<n>(source: Source, interim: Layout<n>) -> Entry<n>? {
  :interim(id) = source else return none
  interim.entries.entry(try interim.entries.row_of(id))
}

// Plans how a chip gets from the rules that it's found with to those of a list, as one change.
//
// The missing rules go in by rank (matching.stet), and then the stale rows go out from the last up.
// A new row only answers a packet once every rule that could beat it is there, so it gives the new
// answer. A stale row only answers while every row that was above it is there, so it gives the old
// one. That holds wherever the new rows are among the stale ones.
//
// Only the first row with each pattern can answer a packet, and only the first rule. The others are
// hidden, so a stale one can go before the change, and if rows are short, a missing one can come
// after it.
//
// Meanwhile the rows make an interim table, which takes the missing rules as any table would. A
// stale row has no priority, so that table has made-up ones, and each row's number as its id.
//
// A plan either leaves most rows where they are (keeping_plan.stet), or writes every rule again
// (sorting_plan.stet). Throughout, `kept` has the row that each rank's rule keeps, if any.

part keeping_plan, sorting_plan

import ./entries { Entry, RuleId }
import ./homes { Homes, sample_size }
import ./layout { Layout }
import ./matching { Comparison, Group }
import ./overlap_sample { OverlapSample }
import ./pattern { Rule }
import ./zones

// The rows in `hidden_rows` go first, and each is given with the row that hides it. The rest are in
// `interim`. Each of the `steps` is inserted there, or replaces the entry with its id.
pub data Plan<n> {
  hidden_rows: Map<Size, Size>,
  interim: Layout<n>,
  steps: List<Entry<n>>,
  sources: List<Source>,
}

// A rule ends up in the row of an interim entry, or comes last behind the rule at some index.
pub type Source = interim(RuleId) | hidden_by(Size)

// The indexes of the rules that need a new row.
pub data Shortage { indexes: List<Size> }

// Takes the wanted rules oldest first. The sources and the indexes go by that order too.
pub fn plan<n>(found: [Rule<n>?], wanted: [Rule<n>]) -> Plan<n> fails Shortage {
  by_priority = Comparison.by_priority(found, wanted)
  kept = by_priority.rows_to_keep()

  // If rows are short, it matters which rule is the last.
  has_room = total_rows_needed(by_priority, kept) < found.size
  if has_room and zones.rerank(by_priority, kept) is some(reranking) {
    by_zone = by_priority.reranked(reranking)
    return cheapest_plan(by_zone, reranking.order.map(rank => kept[rank]))
  }

  cheapest_plan(by_priority, kept)
}

fn cheapest_plan<n>(comparison: Comparison<n>, kept: [Size?]) -> Plan<n> fails Shortage {
  var best = best_keeping_plan(comparison, kept) else fail shortage(comparison, kept)
  if is_worth_sorting(comparison, best) and sorting_plan(comparison) is some(other) { best = other }
  best.sources = by_index(best.sources, comparison.indexes)
  best
}

// Turns sources that go by rank into ones that go by the caller's list.
fn by_index(by_rank: [Source], indexes: [Size]) -> List<Source> {
  var sources = copy by_rank
  for rank, source in by_rank {
    sources[indexes[rank]] = match source {
      :interim(_) => source
      :hidden_by(hider) => :hidden_by(indexes[hider])
    }
  }

  sources
}

// Has a pattern's first rule keep its first row, and its other rules keep none. That's so even if
// the row is out of order, since a rule can rise above the rows in its way without keeping the one
// that it leaves.
fn keep_one_row(group: Group, edit kept: [Size?]) {
  for index, rank in group.ranks {
    kept[rank] = if index == 0 { group.rows.first() } else { none }
  }
}

// The rows that a pattern takes up once the new rules are in, and before the stale rows are out.
fn rows_needed(group: Group, kept: [Size?]) -> Int {
  has_stale_row = group.rows.first() is some(row) and not group.ranks.any(rank => kept[rank] == row)
  has_new_rule = group.ranks.first() is some(rank) and kept[rank] is none
  group.ranks.count(rank => kept[rank] is not none) + Int(has_stale_row) + Int(has_new_rule)
}

fn total_rows_needed<n>(comparison: Comparison<n>, kept: [Size?]) -> Int {
  comparison.by_pattern.sum(group => rows_needed(group, kept))
}

fn shortage<n>(comparison: Comparison<n>, kept: [Size?]) -> Shortage {
  Comparison { found, rules, indexes, by_pattern, .. } = comparison

  // An interim table needs a spare row, even to change an action.
  has_spare = by_pattern.count(group => not group.rows.is_empty()) < found.size
  var ranks = List<Size>()
  for rank, rule in rules {
    if kept[rank] is not some(row) or not (has_spare or found[row]?.action == rule.action) {
      ranks.push(rank)
    }
  }

  Shortage { indexes: ranks.map(rank => indexes[rank]).sorted() }
}

// What follows from the rows that are kept, whichever way the rules are then written. The stale
// rows stay until the steps are done, and `rows_needed` is how many rows are in use by then.
type Outline {
  row_count: Size,
  hidden_rows: Map<Size, Size>,
  stale_rows: List<Size>,
  sources: List<Source>,
  rows_needed: Int,
}

// A rule that keeps a row has its number as an id, and a new rule's id is beyond all of those.
fn Outline.of<n>(comparison: Comparison<n>, kept: [Size?]) -> Outline {
  (row_count, groups) = (comparison.found.size, comparison.by_pattern[..])
  var is_kept = List.filled(row_count, false)
  for place in kept {
    if place is some(row) { is_kept[row] = true }
  }

  needed = total_rows_needed(comparison, kept)
  missing_hidden =
    groups.sum(group => group.ranks.count(rank => rank != group.ranks[0] and kept[rank] is none))
  is_short = needed + missing_hidden >= row_count
  var sources =
    List.filled_by(kept.size, rank => Source.interim(RuleId(kept[rank] else (row_count + rank))))
  var hidden_rows = Map<Size, Size>(), stale_rows = List<Size>()
  for group in groups {
    for index, row in group.rows {
      if is_kept[row] { continue }
      if index == 0 { stale_rows.push(row) } else { hidden_rows[row] = group.rows[0] }
    }

    for index, rank in group.ranks {
      if is_short and index > 0 and kept[rank] is none {
        sources[rank] = :hidden_by(group.ranks[0])
      }
    }
  }

  Outline { row_count, hidden_rows, stale_rows, sources, rows_needed: needed }
}

fn Outline.is_new<n>(self, step: Entry<n>) -> Bool { Int(step.id) >= @row_count }

// Returns none if there are too few rows.
fn Outline.finish<n>(take self, take interim: Layout<n>, take steps: List<Entry<n>>) -> Plan<n>? {
  // The last new rule can replace an only stale row, which works even in a full table.
  if @stale_rows is [row] and edit steps.last() is some(step) and @is_new(step) {
    @sources[Int(step.id) - @row_count] = :interim(RuleId(row))
    step.id = RuleId(row)
    @rows_needed -= 1
  }

  if @rows_needed >= @row_count and not steps.is_empty() { return none }
  Plan { hidden_rows: @hidden_rows, interim, steps, sources: @sources }
}

// The odd numbers are left for stale rows.
fn priority_for(rank: Int) -> Int { -2 * rank }

fn rank_for(priority: Int) -> Int { priority / -2 }

// A row's priority is lowered to that of any row that overlaps it from above.
fn interim_layout<n>(found: [Rule<n>?], priorities: [Int], left_out: Map<Size, Size>) -> Layout<n> {
  var layout = Layout<n>.new(found.size)
  for row, contents in found {
    if contents is some(rule) and not left_out.has(row) {
      layout.adopt_last(row, Entry {
        id: RuleId(row),
        rule: Rule { ..rule, priority: priorities[row] },
      })
    }
  }

  layout
}

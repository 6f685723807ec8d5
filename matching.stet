// Works out which of a chip's rows can stay when it's resumed. A row has no id or priority, so all
// that ties it to a rule is its pattern, its action and its order among the rows that it overlaps.

import ./entries { Entry, RuleId }
import ./layout { Layout }
import ./pattern { Rule }
import ./row_set { Span }

// Some rules and rows that are alike, each in order.
pub data Group { ranks: List<Size> = [], rows: List<Size> = [] }

// The chip's rows beside the wanted rules, which is what each step of planning a resume works from.
// - `found` has what's in each enabled row.
// - `rules` has the wanted rules, and a rule's position there is its rank. Each comes before those
//   that it overlaps and beats. Only the ranks are used, since the priorities needn't be in order.
// - `indexes` has each rank's position in the caller's list.
// - `by_pattern` has a group for each pattern.
// - `walls` is empty unless the ranks go by zone (zones.stet).
pub type Comparison<n> {
  pub readonly found: [Rule<n>?],
  pub readonly rules: List<Rule<n>>,
  pub readonly indexes: List<Size>,
  pub readonly by_pattern: List<Group>,
  pub readonly walls: Map<Size, Size>,
}

// `order` has the old ranks in their new order. Each wall's row is given with the first new rank
// that's below it.
pub data Reranking { order: List<Size>, walls: Map<Size, Size> }

// Takes the wanted rules oldest first, and ranks them from the highest priority down.
pub fn Comparison.by_priority(found: [Rule<n>?], wanted: [Rule<n>]) -> Comparison<n> {
  var indexes = List.filled_by(wanted.size, index => Size(index))
  indexes.sort_by_int(index => ~wanted[index].priority)
  rules = indexes.map(index => wanted[index])
  by_pattern = groups(found, rules, _ => 0)
  Comparison { found, rules, indexes, by_pattern, walls: Map() }
}

pub fn Comparison.reranked(take self, reranking: Reranking) -> Comparison<n> {
  rules = reranking.order.map(rank => @rules[rank])
  indexes = reranking.order.map(rank => @indexes[rank])
  by_pattern = groups(@found, rules, _ => 0)
  Comparison { found: @found, rules, indexes, by_pattern, walls: reranking.walls }
}

// Returns a row for each rank whose rule can keep one. Those rows have their rules' patterns and
// are in order, but may have other actions. If the chip has all the rules in order, whatever else
// it has, every rule gets a row that's right.
pub fn Comparison.rows_to_keep(self) -> List<Size?> {
  var kept = Layout<n>.new(@found.size)
  twins = groups(@found, @rules, rule => rule.action)

  // Of two rules that are out of order, either may be the one that has changed, so both are put
  // aside. The other then gets its row back below, and a rule that has changed displaces no more.
  for group in twins {
    if group.ranks.size != group.rows.size { continue }
    for index, rank in group.ranks {
      if kept.adopt(group.rows[index], @ranked(rank)) is some(rival) {
        _ = kept.remove(kept.entries.id(rival))
      }
    }
  }

  @keep_more(edit kept, twins)

  // If most of the chip's patterns are leaving, those that are in the list too are there by chance.
  // Their rows could be anywhere, and would cost more moves than they save writes.
  on_chip = @by_pattern.count(group => not group.rows.is_empty())
  leaving = @by_pattern.count(group => group.ranks.is_empty())
  if 2 * leaving <= on_chip { @keep_more(edit kept, @by_pattern) }

  List.filled_by(@rules.size, rank => kept.entries.row_of(RuleId(rank)))
}

// Gives each rule that has no row the first of its group's that will do, which leaves the most rows
// for the rules below it.
fn Comparison.keep_more(self, edit kept: Layout<n>, groups: [Group]) {
  var waiting = List<(Int, Size, Size)>()
  for index, group in groups {
    if group.rows.is_empty() { continue }
    for rank in group.ranks {
      if kept.entries.row_of(RuleId(rank)) is none { waiting.push((group.doubt(), rank, index)) }
    }
  }

  waiting.sort()
  for (_, rank, index) in waiting { kept.adopt_in_any(groups[index].rows, @ranked(rank)) }
}

// How likely one of its rules is to take another's row, and so get in the way of surer ones.
fn Group.doubt(self) -> Int {
  if @ranks.size > @rows.size { 2 } else if @rows.size > 1 { 1 } else { 0 }
}

// A rule whose priority has dropped may still be in order with the other kept rules, but not with
// those below a stale row that it overlaps. They'd all have to rise above that row for a new rule
// to go between. This gives up the rows of such rules, unless the others are fewer.
pub fn Comparison.without_strays(self, take kept: List<Size?>) -> List<Size?> {
  var layout = Layout<n>.new(@found.size)
  for rank, place in kept {
    if place is some(row) { _ = layout.adopt(row, @ranked(rank)) }
  }

  for row, contents in reverse @found {
    if contents is not some(rule) or layout.entries.is_used(row) { continue }

    above = rivals(edit layout, rule, Span { direction: :up, first: row - 1, last: 0 })
    below = rivals(edit layout, rule, Span { direction: :down, first: row + 1, last: @found.size })
    priority = cheapest_priority(above, below) else -@rules.size
    for stray in above.filter(other => other.rule.priority <= priority) {
      kept[Int(stray.id)] = none
      _ = layout.remove(stray.id)
    }

    for other in below.filter(other => other.rule.priority > priority) {
      _ = layout.remove(other.id)
    }

    // The id is the lowest yet, so it wins a tie with any row below.
    _ = layout.adopt(row, Entry { id: RuleId(row - @found.size), rule: Rule { ..rule, priority } })
  }

  kept
}

fn rivals<n>(edit layout: Layout<n>, rule: Rule<n>, span: Span) -> List<Entry<n>> {
  layout.overlapping(rule.pattern, span).map(row => layout.entries.entry(row))
}

// Finds the priority for a row that leaves the fewest of its rivals on the wrong side of it. It's
// that of one below it, or none if it's best to be lower than all of those.
fn cheapest_priority<n>(above: [Entry<n>], below: [Entry<n>]) -> Int? {
  highest = try below.map(entry => entry.rule.priority).max()
  blocking =
    above.map(entry => entry.rule.priority).filter(priority => priority <= highest).sorted()
  if blocking.is_empty() { return highest }

  var best: Int? = none, fewest = below.size
  for index, priority in below.map(entry => entry.rule.priority).sorted() {
    count = blocking.partition_point(other => other <= priority) + (below.size - 1 - index)
    if count <= fewest { (best, fewest) = (priority, count) }
  }

  best
}

// Groups the rules and rows that have the same pattern and the same tag.
fn groups<n>(found: [Rule<n>?], rules: [Rule<n>], tag: fn(Rule<n>) -> u32) -> List<Group> {
  var alike = Map<([u32; n], [u32; n], u32), Group>()
  for rank, rule in rules {
    alike.get_or_insert((rule.pattern.value, rule.pattern.care, tag(rule)), Group {}).ranks
      .push(rank)
  }

  for row, contents in found {
    rule = contents else continue
    alike.get_or_insert((rule.pattern.value, rule.pattern.care, tag(rule)), Group {}).rows.push(row)
  }

  var all = List<Group>()
  for _, group in take alike { all.push(group) }
  all
}

// A rule whose id and priority both stand for its rank, so that it ties with no other.
fn Comparison.ranked(self, rank: Size) -> Entry<n> {
  Entry { id: RuleId(rank), rule: Rule { ..@rules[rank], priority: -rank } }
}

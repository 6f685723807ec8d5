// Plans how a chip gets from the rules that it's found with to those of a list, as one change.
//
// The missing rules go in from the highest priority down, and then the stale rows go out from the
// last up. A new row only answers a packet once every rule that could beat it is there, so it gives
// the new answer. A stale row only answers while every row that was above it is there, so it gives
// the old one. That holds wherever the new rows are among the stale ones.
//
// Meanwhile the rows make an interim table, which takes the missing rules as any table would. A
// stale row has no priority, so that table has made-up ones, and each row's number as its id.
// `found`, `rules` and ranks are as in matching.stet, and `kept` has the row that each rule keeps.

import ./entries { Entry, RuleId }
import ./layout { Layout }
import ./matching
import ./pattern { Rule }

// `steps` are to be inserted in the interim table, or to replace the entries with their ids.
// `ids` has each rule's id there.
pub data Plan<n> { interim: Layout<n>, steps: List<Entry<n>>, ids: List<RuleId> }

// The ranks of the rules that need a new row.
pub data Shortage { ranks: List<Size> }

pub fn plan<n>(found: [Rule<n>?], rules: [Rule<n>]) -> Plan<n> fails Shortage {
  kept = matching.rows_to_keep(found, rules)
  plan_keeping(kept, found, rules) else fail shortage(kept, found, rules)
}

fn shortage<n>(kept: [Size?], found: [Rule<n>?], rules: [Rule<n>]) -> Shortage {
  // An interim table needs a spare row, even to change an action.
  has_spare = found.has(none)
  var ranks = List<Size>()
  for rank, rule in rules {
    if kept[rank] is not some(row) or not (has_spare or found[row]?.action == rule.action) {
      ranks.push(rank)
    }
  }

  Shortage { ranks }
}

// Returns none if there are too few rows.
fn plan_keeping<n>(kept: [Size?], found: [Rule<n>?], rules: [Rule<n>]) -> Plan<n>? {
  interim = interim_layout(kept, found)
  ids = List.filled_by(rules.size, rank => RuleId(kept[rank] else (found.size + rank)))
  steps = steps_for(rules, ids, interim)
  rows_needed = interim.entries.size + kept.count(row => row is none)
  if not steps.is_empty() and rows_needed >= found.size { return none }
  Plan { interim, steps, ids }
}

// The odd numbers are left for stale rows.
fn priority_for(rank: Size) -> Int { -2 * rank }

// A stale row is put above every rule that's kept below it, and otherwise about where a sorted
// table would have it. Any row is then lowered to the priority of those that overlap it from above.
fn interim_layout<n>(kept: [Size?], found: [Rule<n>?]) -> Layout<n> {
  var priorities = List.filled_by(found.size, row => priority_for(row * kept.size / found.size) + 1)
  var is_kept = List.filled(found.size, false), highest_below = priority_for(kept.size)
  for rank, place in kept {
    if place is some(row) { (priorities[row], is_kept[row]) = (priority_for(rank), true) }
  }

  for row, edit priority in reverse priorities {
    if is_kept[row] {
      highest_below = max(highest_below, priority)
    } else {
      priority = max(priority, highest_below + 1)
    }
  }

  var layout = Layout<n>.new(found.size)
  for row, contents in found {
    rule = contents else continue
    layout.adopt_last(row, Entry {
      id: RuleId(row),
      rule: Rule { ..rule, priority: priorities[row] },
    })
  }

  layout.finish_adopting()
  layout
}

// Lists the rules that have to be written, from the highest priority down. A rule that was lowered
// is only one of those if it wouldn't otherwise end up above the rules that it should beat.
fn steps_for<n>(rules: [Rule<n>], ids: [RuleId], interim: Layout<n>) -> List<Entry<n>> {
  // Each rule's row here is its rank, so this only takes priorities that keep the list's order.
  var by_rank = Layout<n>.new(interim.entries.row_count), steps = List<Entry<n>>()
  for rank, rule in reverse rules {
    if interim.entries.row_of(ids[rank]) is some(row) {
      held = interim.entries.entry(row)
      if held.rule.action == rule.action and by_rank.adopt(rank, held) is none { continue }
    }

    step = Entry { id: ids[rank], rule: Rule { ..rule, priority: priority_for(rank) } }
    if by_rank.adopt(rank, step) is not none { panic("no rule is raised above its rank") }
    steps.push(step)
  }

  steps.reverse()
  steps
}

// Ranks a resume's rules so that a broad stale row doesn't keep the new ones from the free rows.
//
// Such a row is a wall: nothing that it overlaps can pass it until it goes, so the walls cut the
// chip into zones. A new rule is safe in any zone, but its rank decides which it's given. Any
// ranking will do in which each rule comes before those that it overlaps and beats. So the rules
// are ranked zone by zone, and a new one goes in a zone with free rows unless its rivals hold it in
// another.
//
// Throughout, `kept` has the row that each rank's rule keeps, if any.

import ./entries { Entry, RuleId }
import ./layout { Layout }
import ./matching { Comparison, Reranking }
import ./overlap_sample { OverlapSample }
import ./pattern { Rule }

// With fewer new rules than this, it costs little to get each past a wall.
const sample_size = 64

// If the sample has more than one overlap for this many rules, few are free to change zones.
const overlap_share = 8

// A wall overlaps at least one in this many of the new rules.
const wall_share = 8

// With more walls than this, as on a chip that's full of noise, the new rules are better left
// sorted.
const most_walls = 16

// Returns none if there's no wall, or too many.
pub fn rerank<n>(comparison: Comparison<n>, kept: [Size?]) -> Reranking? {
  walls = walls_for(comparison, kept)
  if not 1 <= walls.size <= most_walls { none } else { rank_by_zone(comparison, kept, walls) }
}

fn rank_by_zone<n>(comparison: Comparison<n>, kept: [Size?], walls: [Size]) -> Reranking {
  Comparison { found, rules, .. } = comparison

  // No rule can be in a later zone than a kept one that it has to beat.
  latest = least_so_far(
    rules.reversed(),
    kept.reversed().map(row => { zone_of(row else found.size, walls) }),
  ).reversed()

  var wished = copy latest
  for (rank, row) in free_rows_for(kept, found) {
    wished[rank] = min(zone_of(row, walls), latest[rank])
  }

  zones = least_so_far(rules, wished.map(zone => -zone)).map(zone => -zone)
  var order = List<Size>.filled_by(rules.size, rank => rank), ranks = Map<Size, Size>()
  order.sort_by_int(rank => zones[rank])
  for zone, row in walls {
    ranks[row] = order.partition_point(rank => zones[rank] <= zone)
  }

  Reranking { order, walls: ranks }
}

fn missing_ranks(kept: [Size?]) -> List<Size> {
  var ranks = List<Size>()
  for rank, place in kept {
    if place is none { ranks.push(rank) }
  }

  ranks
}

fn zone_of(row: Size, walls: [Size]) -> Int { walls.partition_point(wall => wall < row) }

fn walls_for<n>(comparison: Comparison<n>, kept: [Size?]) -> List<Size> {
  Comparison { found, rules, .. } = comparison
  missing = missing_ranks(kept)
  if missing.size < sample_size { return [] }

  sample = OverlapSample.of(missing.size, sample_size, index => rules[missing[index]].pattern)
  if sample.has_more_overlaps_than(one_in: overlap_share) { return [] }

  var is_kept = List.filled(found.size, false), walls = List<Size>()
  for place in kept {
    if place is some(row) { is_kept[row] = true }
  }

  for row, contents in found {
    if contents is some(stale)
        and not is_kept[row]
        and sample.is_overlapped_by(stale.pattern, one_in: wall_share) {
      walls.push(row)
    }
  }

  walls
}

// Pairs each missing rank with a free row of its own, in order, near the kept rules of about that
// rank. If there are too few, it gives none.
fn free_rows_for<n>(kept: [Size?], found: [Rule<n>?]) -> List<(Size, Size)> {
  missing = missing_ranks(kept)
  free = List<Size>.filled_by(found.size, row => row).filter(row => found[row] is none)
  if free.size < missing.size { return [] }

  var kept_rows = kept.filter_map(row => row), rows = List<(Size, Size)>(), next = 0
  kept_rows.sort_by_int(row => row)
  for index, rank in missing {
    home = kept_rows.get(rank - index - 1) else 0
    taken = max(free.partition_point(row => row < home), next)
    next = min(taken, free.size - (missing.size - index)) + 1
    rows.push((rank, free[next - 1]))
  }

  rows
}

// Lowers each rule's number to the least that any earlier rule which overlaps it has ended up with.
fn least_so_far<n>(rules: [Rule<n>], numbers: [Int]) -> List<Int> {
  var layout = Layout<n>.new(rules.size)
  for row, rule in rules {
    layout.adopt_last(row, Entry { id: RuleId(row), rule: Rule { ..rule, priority: numbers[row] } })
  }

  List.filled_by(rules.size, row => layout.entries.priority(row))
}

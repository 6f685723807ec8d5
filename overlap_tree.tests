import random { Rng }
import ./entries { Entry, RuleId }
import ./pattern { Rule }
import ./samples { random_pattern }

type Shape = prefixes | scattered | alike

fn pattern_of(shape: Shape, edit rng: Rng) -> Pattern<2> {
  match shape {
    :prefixes => {
      length = max(rng.below(33), rng.below(33))
      Pattern<2>.anything().with_field(20, length, u32(rng.below(1 << length)))
    }
    :scattered => random_pattern(edit rng, rng.below(3))
    :alike => Pattern<2>.anything().with_field(0, 8, u32(Int(rng.chance(0.02))))
  }
}

test "the tree misses no overlap, as it splits and loses rows" (seed: u32, shape: Shape) {
  var rng = random.new(seed)
  row_count = rng.between(1, 900)
  var entries = Entries<2>.new(row_count), tree = OverlapTree.of(entries, entries.used_rows())
  for id in 0..row_count {
    row = rng.below(row_count)
    if entries.is_used(row) {
      tree.remove(row, entries.pattern(row))
      entries.vacate(row)
    }

    pattern = pattern_of(shape, edit rng)
    entries.put(row, Entry { id: RuleId(id), rule: Rule { pattern, priority: 0, action: 0 } })
    tree.add(row, pattern, entries)
    if rng.chance(0.002) { tree = OverlapTree.of(entries, entries.used_rows()) }
  }

  used = List<Size>.filled_by(row_count, row => row).filter(row => entries.is_used(row))
  for wanted in List.filled_by(8, _ => pattern_of(shape, edit rng)) + [Pattern<2>.anything()] {
    var found = List<Size>()
    _ = tree.search(wanted, Int.max_value(), edit found)
    expect found.sorted().filter(row => entries.pattern(row).overlaps(wanted))
      == used.filter(row => entries.pattern(row).overlaps(wanted))

    var found_in_time = List<Size>()
    budget = rng.below(400)
    expect tree.search(wanted, budget, edit found_in_time) > budget or found_in_time == found
  }
}

test "a search among many prefixes visits few nodes" {
  var entries = Entries<1>.new(4096)
  for row in 0..4096 {
    pattern = Pattern<1>.anything().with_field(0, 24, u32(0x0a_0000 + row))
    entries.put(row, Entry { id: RuleId(row), rule: Rule { pattern, priority: 0, action: 0 } })
  }

  var found = List<Size>()
  effort = OverlapTree.of(entries, entries.used_rows())
    .search(entries.pattern(77), Int.max_value(), edit found)
  expect found == [77] and effort <= 8 * step_effort
}

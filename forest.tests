import ./entries { RuleId }
import ./pattern { Rule }

fn exact(word: Size, bits: Int) -> Pattern<2> {
  Pattern<2>.anything().with_field(32 * word, 32, u32(bits))
}

// The first rows have blocks, which go by the first word, and the rest have routes.
fn blocks_and_routes(block_count: Size) -> Entries<2> {
  var entries = Entries<2>.new(2048)
  for row in 0..2000 {
    rule = Rule { pattern: exact(Int(row >= block_count), row), priority: 0, action: 0 }
    entries.put(row, Entry { id: RuleId(row), rule })
  }

  entries
}

test "a route is looked up among the routes, and the blocks are left to a scan" {
  block_count = each(300, 1700)
  entries = blocks_and_routes(block_count)
  forest = Forest.of(entries)
  for family in 0..forest.family_count() {
    var found = List<Size>(), effort = 0
    is_answered = forest.search(family, entries.pattern(1999), 2048, edit found, edit effort)
    rows = forest.rows_in(family) else panic("it has families")
    expect is_answered == not rows.has(0) and effort < 100
    expect found == (if rows.has(1999) { [1999] } else { [] })
    expect [0, block_count, 2000 - block_count].has(rows.count_from(0))
  }
}

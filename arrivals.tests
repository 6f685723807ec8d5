import ./entries { Entry, RuleId }
import ./samples { rule }

// Reviews a table of 1,000 rows whose priorities go from 100 down to 1, a few rows apart.
fn spans_to_pack(rows_apart: Size, new_priorities: [Int], text: Str = "0") -> List<Span> {
  var entries = Entries<1>.new(1000), arrivals = Arrivals.new()
  for rank in 0..100 {
    entries.put(rank * rows_apart, Entry { id: RuleId(rank), rule: rule("0", 100 - rank) })
  }

  for priority in new_priorities { _ = arrivals.note(priority) }
  arrivals.review(rule(text, 0).pattern, entries)
}

test "rules that are spread out are packed away from where the new ones belong" {
  expect spans_to_pack(10, [0, -5]) == [Span { direction: :down, first: 0, last: 999 }]
  expect spans_to_pack(10, [200]) == [Span { direction: :up, first: 999, last: 0 }]
  expect spans_to_pack(10, [51, 50]) == [
    Span { direction: :down, first: 0, last: 490 },
    Span { direction: :up, first: 999, last: 500 },
  ]
}

test "nothing is packed if it's close together, or if the new rules are among it or can be" {
  expect spans_to_pack(10, [0, -5], text: "1").is_empty()
  expect spans_to_pack(1, [0, -5]).is_empty()
  expect spans_to_pack(10, [95, 5]).is_empty()
}

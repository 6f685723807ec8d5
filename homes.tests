import ./entries { Entry, RuleId }
import ./pattern { Rule }
import ./samples { rule }

// Puts each rule in the first free row from its home on, and returns those rows.
fn load(rules: [Rule<1>], edit homes: Homes, edit entries: Entries<1>) -> List<Int> {
  var rows = List<Int>()
  for id, added in rules {
    homes.note_arrival(added.priority, entries)
    home = homes.band_for(added.priority, entries).middle().clamp(0, entries.row_count - 1)
    row = entries.free.nearest(home, :down)
      else entries.free.nearest(home, :up)
      else panic("a row is free")
    homes.load.note_row(row, added, entries)
    entries.put(row, Entry { id: RuleId(id), rule: added })
    rows.push(row)
  }

  rows
}

// The home of a priority in a table of 120 rows, after rules that all overlap.
fn home_after(priorities: [Int], priority: Int) -> Int {
  var homes = Homes.new(), entries = Entries<1>.new(120)
  _ = load(priorities.map(other => rule("*", other)), edit homes, edit entries)
  homes.fitted_size = 0
  homes.band_for(priority, entries).middle()
}

test "priorities that arrive in no order are spread over the table" {
  expect [45, 25, -5].map(priority => home_after([20, 40, 10, 30, 0], priority)) == [11, 48, 109]
}

test "priorities that arrive in order are packed at one end" {
  expect home_after([40, 30, 20], 10) == 3
  expect home_after([20, 30, 40], 50) == 116
}

test "rules that arrive in order and don't overlap leave holes, unless their priorities are equal" {
  step = each(0, 1)
  var homes = Homes.new(), entries = Entries<1>.new(120)
  rules = List.filled_by(20, number => rule(number.to_radix(2, 5), priority: -step * number))
  expect load(rules, edit homes, edit entries)
    == List.filled_by(20, number => number + step * ((number - 1) / 9))
}

// Fills a backbone switch's two tables, and then checks rows and packets after each write of some
// changes and repairs.
import random { Rng }
import tcam { Rule }
import ../bench/workloads
import ./support/checked_table { CheckedTable }

fn fill_and_change<n>(
  row_count: Size,
  size: Size,
  changes: Int,
  make_rule: fn(edit Rng) -> Rule<n>,
) {
  var rng = random.new(size)
  var table = CheckedTable<n>.open(row_count, edit rng)
  table.checked.is_thorough = false
  for _ in 0..size { table.insert(make_rule(edit rng)) }

  table.checked.is_thorough = true
  for _ in 0..changes {
    table.corrupt_and_repair(rng.below(row_count))
    table.remove_any(edit rng)
    table.insert(make_rule(edit rng))
    table.replace_any(make_rule(edit rng), edit rng)
  }

  table.check_all(edit rng)

  table.remove_many(changes * 2, edit rng)
  for _ in 0..changes { table.insert(make_rule(edit rng)) }
  table.check_all(edit rng)
}

fn main() {
  fill_and_change(
    1_048_576,
    940_000,
    changes: 40,
    (edit rng) => workloads.route(edit rng, 1_048_576, 0),
  )
  fill_and_change(32_768, 29_500, changes: 500, (edit rng) => workloads.access_rule(edit rng, 0))

  // With one row free, these take long chains of moves.
  fill_and_change(32_768, 32_767, changes: 60, (edit rng) => workloads.access_rule(edit rng, 0))
}

// The proofs say that no plan is unsafe, but not that one is always found. So this fills tables to
// their last row, again and again, with rules that overlap heavily and come in awkward orders.
import random { Rng }
import tcam { Rule }
import ./support/checked_table { CheckedTable }
import ./support/draws { PriorityOrder, random_pattern }

const orders: List<PriorityOrder> = [
  :shuffled(1000),
  :in_two_ties,
  :falling,
  :rising,
  :inward,
  :outward,
  :sawtooth,
  :extreme,
]

fn fill_and_drain(edit rng: Rng) {
  // These are the sizes at which the driver's groups, bands and scans change.
  row_count = max([4, 64, 128, 256, 512, 768][rng.below(6)] + rng.between(-2, 2), 2)
  var table = CheckedTable<1>.open(row_count, edit rng)
  table.checked.is_thorough = false
  for _ in 0..4 {
    order = orders[rng.below(orders.size)]
    (width, chance_of_care) = (rng.between(1, 24), rng.float())
    for step in 0..row_count + 20 {
      priority = order.priority_at(step, edit rng)
      rule = Rule { pattern: random_pattern(edit rng, width, chance_of_care), priority, action: 0 }
      if table.size() < row_count - 1 {
        table.insert(rule)
      } else if rng.chance(0.9) {
        table.replace_any(rule, edit rng)
      } else {
        table.corrupt_and_repair(rng.below(row_count))
      }
    }

    table.check_all(edit rng)
    left = if rng.chance(0.2) { 0 } else { rng.below(row_count) }
    if rng.chance(0.3) { table.remove_many(max(table.size() - left, 0), edit rng) }
    while table.size() > left { table.remove_any(edit rng) }
  }
}

// Its argument is the number of seeds to try.
fn main() {
  for seed in 0..(Env.args().first()?.to_int() else 300) {
    var rng = random.new(seed)
    fill_and_drain(edit rng)
  }
}

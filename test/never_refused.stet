// The proofs say that no plan is unsafe, but not that one is always found. So this fills tables to
// their last row, again and again, with rules that overlap heavily and come in awkward orders.
import random { Rng }
import tcam { Pattern, Rule }
import ./support/checked_table { CheckedTable }

type Order = shuffled | tied | falling | rising | inward | outward | sawtooth | extreme

fn priority_for(order: Order, step: Int, edit rng: Rng) -> Int {
  sign = 1 - 2 * (step % 2)
  match order {
    :shuffled => rng.between(-1000, 1000)
    :tied => rng.below(2)
    :falling => -step
    :rising => step
    :inward => sign * (10_000 - step)
    :outward => sign * step
    :sawtooth => -(step % 50)
    :extreme => if rng.chance(0.5) {
      Int.min_value() + rng.below(3)
    } else {
      Int.max_value() - rng.below(3)
    }
  }
}

// It cares about each of the first `width` bits by chance, so chains of overlaps are long.
fn random_rule(priority: Int, width: Size, chance_of_care: F64, edit rng: Rng) -> Rule<1> {
  var pattern = Pattern<1>.anything()
  for at in 0..width {
    if rng.chance(chance_of_care) { pattern = pattern.with_field(at, 1, u32(rng.below(2))) }
  }

  Rule { pattern, priority, action: 0 }
}

fn fill_and_drain(edit rng: Rng) {
  // These are the sizes at which the driver's groups, bands and scans change.
  row_count = max([4, 64, 128, 256, 512, 768][rng.below(6)] + rng.between(-2, 2), 2)
  var table = CheckedTable<1>.open(row_count, edit rng)
  table.checked.is_thorough = false
  for _ in 0..4 {
    order = Order.all[rng.below(Order.all.size)]
    (width, chance_of_care) = (rng.between(1, 24), rng.float())
    for step in 0..row_count + 20 {
      rule = random_rule(priority_for(order, step, edit rng), width, chance_of_care, edit rng)
      if table.size() < row_count - 1 {
        table.insert(rule)
      } else if rng.chance(0.9) {
        table.replace_any(rule, edit rng)
      } else {
        table.corrupt_and_repair(rng.below(row_count))
      }
    }

    table.check_all(edit rng)
    left = if rng.chance(0.2) { 0 } else { rng.below(row_count) }
    if rng.chance(0.3) { table.remove_many(max(table.size() - left, 0), edit rng) }
    while table.size() > left { table.remove_any(edit rng) }
  }
}

// Its argument is the number of seeds to try.
fn main() {
  for seed in 0..(Env.args().first()?.to_int() else 300) {
    var rng = random.new(seed)
    fill_and_drain(edit rng)
  }
}

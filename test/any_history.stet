// No change makes more moves for later rules than it needs itself, or than 500 if that's more,
// however full the table is and whichever calls came before. The checked table judges each one.
import random { Rng }
import tcam { Pattern, Rule }
import ./support/checked_table { CheckedTable }
import ./support/draws { PriorityOrder }

const orders: List<PriorityOrder> = [:falling, :rising, :tied, :shuffled(10_000), :inward, :outward]

// Two rules overlap if they're of the same kind. No rule can then link two that were unrelated, so
// each change needs just a chain, whose length the checked table can work out.
fn random_rule(priority: Int, kinds: Size, edit rng: Rng) -> Rule<1> {
  pattern = Pattern<1>.anything().with_field(0, 16, u32(rng.below(kinds)))
  Rule { pattern, priority, action: 0 }
}

fn make_another_call(edit table: CheckedTable<1>, rule: Rule<1>, edit rng: Rng) {
  match rng.below(4) {
    0 => table.replace_any(rule, edit rng)
    1 => table.corrupt_and_repair(rng.between(0, table.table.capacity()))
    else => table.remove_any(edit rng)
  }
}

fn try_history(edit rng: Rng) {
  row_count = rng.between(1500, 6000)
  kinds = [1, 2, 6, 40, 1000][rng.below(5)]
  var table = CheckedTable<1>.open(row_count, edit rng)
  table.checked.is_thorough = false
  for _ in 0..5 {
    order = orders[rng.below(orders.size)]
    middle = rng.between(-5000, 5000)
    chance_of_another_call = [0.0, 0.02, 0.3][rng.below(3)]
    size = if rng.chance(0.4) {
      row_count - 1
    } else {
      rng.between(max(table.size(), 1), row_count - 1)
    }

    var step = 0
    while table.size() < size {
      table.insert(random_rule(middle + order.priority_at(step, edit rng), kinds, edit rng))
      step += 1
      if rng.chance(chance_of_another_call) {
        rule = random_rule(rng.between(-15_000, 15_000), kinds, edit rng)
        make_another_call(edit table, rule, edit rng)
      }
    }

    table.check_all(edit rng)
    left = [0, rng.between(0, table.size()), table.size()][rng.below(3)]
    while table.size() > left { table.remove_any(edit rng) }
  }
}

// Its argument is the number of seeds to try.
fn main() {
  for seed in 0..(Env.args().first()?.to_int() else 60) {
    var rng = random.new(seed)
    try_history(edit rng)
  }
}

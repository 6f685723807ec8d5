// Compares the driver with a plain list of rules, on tables that are large enough for its tree, its
// stretches and its holes to come into use. Rows and packets are checked after each write, of
// a change or of a repair.
import random { Rng }
import tcam { Rule }
import ../bench/workloads
import ./support/checked_table { CheckedTable }

type Priorities = as_made | few | extreme | falling | rising

fn priority_for(kind: Priorities, made: Int, step: Int, edit rng: Rng) -> Int {
  match kind {
    :as_made => made
    :few => 16 * rng.below(3)
    :extreme => if rng.chance(0.5) { Int.min_value() + made } else { Int.max_value() - made }
    :falling => if rng.chance(0.02) { -rng.between(0, step) } else { -step }
    :rising => step / 2
  }
}

fn compare<n>(
  edit rng: Rng,
  row_count: Size,
  kind: Priorities,
  make_rule: fn(edit Rng, u32) -> Rule<n>,
) {
  var checked = CheckedTable<n>.open(row_count, edit rng)
  capacity = checked.table.capacity()
  size = if rng.chance(0.5) { capacity } else { rng.between(row_count / 2, capacity) }
  for step in 0..size + row_count / 4 {
    if rng.chance(0.05) { checked.corrupt_and_repair(rng.below(row_count)) }

    var rule = make_rule(edit rng, 0)
    rule.priority = priority_for(kind, rule.priority, step, edit rng)
    if checked.size() == size or (checked.size() > 0 and rng.chance(0.02)) {
      if rng.chance(0.3) {
        checked.replace_any(rule, edit rng)
        continue
      }

      checked.remove_any(edit rng)
    }

    checked.insert(rule)
  }

  checked.check_all(edit rng)
}

// Its argument is the number of seeds to try.
fn main() {
  for seed in 0..(Env.args().first()?.to_int() else 20) {
    var rng = random.new(seed)
    for kind in Priorities.all {
      row_count = rng.between(1000, 4000)
      compare(
        edit rng,
        row_count,
        kind,
        (edit source, action) => workloads.route(edit source, row_count, action),
      )
      compare(edit rng, row_count / 2, kind, workloads.access_rule)
    }
  }
}

// While a fifth of the table is free, inserts take few moves on average, whatever order they come
// in and whatever the table held before. Each table gets several batches of rules, one after
// another.
import random { Rng }
import tcam { Rule }
import ../bench/workloads
import ./support/checked_table { CheckedTable }

// The limits are moves for each rule in a batch or in the table before it. A rule that had to push
// all its neighbors along would take hundreds.
table Order     | most_moves: Int {
  falling       | 8
  rising        | 8
  tied          | 8
  rising_groups | 8
  shuffled      | 20
  mostly_sorted | 50
  sawtooth      | 50
  inward        | 50
  outward       | 50
}

// A batch's priorities are within `width` of `middle`.
data Batch { order: Order, count: Size, middle: Int, width: Int }

data TooManyMoves { seed: Int, batch: Batch, size_before: Size, moves: Int }

fn Batch.priority(self, step: Int, edit rng: Rng) -> Int {
  (done, sign) = (step * @width / @count, 1 - 2 * (step % 2))
  @middle + match @order {
    :falling => -done
    :rising => done
    :tied => 0
    :rising_groups => step * 5 / @count
    :shuffled => rng.below(@width)
    :mostly_sorted => if rng.chance(0.1) { -rng.below(@width) } else { -done }
    :sawtooth => -(8 * done % @width)
    :inward => sign * (@width - done)
    :outward => sign * done
  }
}

fn try_batches<n>(seed: Int, row_count: Size, make_rule: fn(edit Rng, u32) -> Rule<n>) {
  var rng = random.new(seed)
  var checked = CheckedTable<n>.open(row_count, edit rng)
  checked.checked.is_thorough = false
  most_rules = row_count * 4 / 5
  for _ in 0..6 {
    batch = Batch {
      order: Order.all[rng.below(Order.all.size)],
      count: if rng.chance(0.2) { rng.between(3, 100) } else { rng.between(100, most_rules) },
      middle: rng.below(1_000_000),
      width: if rng.chance(0.5) { 20_000 } else { 1_000_000 },
    }

    (size_before, moves_before) = (checked.size(), checked.table.moves)
    for step in 0..batch.count {
      if checked.size() == most_rules { checked.remove_any(edit rng) }
      checked.insert(Rule { ..make_rule(edit rng, 0), priority: batch.priority(step, edit rng) })
    }

    moves = checked.table.moves - moves_before
    if moves > batch.order.most_moves * (size_before + batch.count) {
      fail TooManyMoves { seed, batch, size_before, moves }
    }

    checked.check_all(edit rng)
    left = [1, rng.between(0, checked.size()), checked.size()][rng.below(3)]
    while checked.size() > left { checked.remove_any(edit rng) }
  }
}

// Its argument is the number of seeds to try.
fn main() {
  for seed in 0..(Env.args().first()?.to_int() else 20) {
    try_batches(seed, 4096, workloads.tangled_rule)
    try_batches(seed, 8192, workloads.access_rule)
  }
}

// No one insert holds up the switch, in loads that need free rows from far away. This prints the
// mean and the most moves for an insert of each load. Its argument is the number of draws to try.
import random { Rng }
import tcam { Pattern, Rule }
import ../bench/workloads
import ./support/checked_table { CheckedTable }

const row_count = 32_768
const list_size = 20_000

// The last four go into a table that has the list. `count` doesn't include the earlier rules.
table Load     | count: Size | most_mean: Int | most_moves: Int {
  sorted       | 31_000      | 3              | 1000
  after_three  | 26_000      | 2              | 1000
  into_middle  | 6000        | 12             | 1000
  on_top       | 6000        | 16             | 1000
  anywhere     | 6000        | 25             | 1000
  all_matching | 6000        | 17             | 40_000
}

fn Load.earlier_priorities(self) -> List<Int> {
  match self {
    :sorted => []
    :after_three => [13_000, 20_000, 6000]
    else => List.filled_by(list_size, step => 10_000 * (list_size - step))
  }
}

fn Load.priority(self, step: Int, edit rng: Rng) -> Int {
  match self {
    :sorted | :after_three => @count - step
    :into_middle => 100_009_999 - step
    :on_top | :all_matching => 200_000_001 + step
    :anywhere => rng.below(200_000_000)
  }
}

fn Load.rule(self, priority: Int, edit rng: Rng) -> Rule<4> {
  if self is :all_matching {
    return Rule { pattern: Pattern<4>.anything(), priority, action: 0 }
  }

  Rule { ..workloads.access_rule(edit rng, 0), priority }
}

fn Load.open(self, edit rng: Rng) -> CheckedTable<4> {
  var checked = CheckedTable<4>.open(row_count, edit rng)
  checked.checked.is_thorough = false
  for priority in @earlier_priorities() { checked.insert(@rule(priority, edit rng)) }
  checked
}

// Returns whether the load kept to its limits in each draw.
fn Load.measure(self, draws: Size) -> Bool {
  var totals = List<Int>(), worst = 0
  for seed in 0..draws {
    var rng = random.new(seed), checked = @open(edit rng)
    start = checked.table.moves
    for step in 0..@count {
      before = checked.table.moves
      checked.insert(@rule(@priority(step, edit rng), edit rng))
      worst = max(worst, checked.table.moves - before)
    }

    checked.check_all(edit rng)
    totals.push(checked.table.moves - start)
  }

  means = totals.sorted().map(total => (F64(total) / F64(@count)).to_fixed(1))
  Console.print("{@name}: a mean of {means[0]} to {means[draws - 1]} moves, and at worst {worst}")
  worst <= @most_moves and totals.all(total => total <= @most_mean * @count)
}

fn any_of_list(checked: CheckedTable<4>, edit rng: Rng) -> Size {
  loop {
    index = rng.below(checked.size())
    if checked.checked.staying[index].age < list_size { return index }
  }
}

// Rows and packets are checked after each write of the other calls, and of every nth insert.
pub fn mix_other_calls_into_a_load(nth: Size, edit rng: Rng) {
  load = Load.into_middle
  var checked = load.open(edit rng)
  for step in 0..load.count {
    checked.checked.is_thorough = step % nth == 0
    checked.insert(load.rule(load.priority(step, edit rng), edit rng))
    checked.checked.is_thorough = true
    if step % 10 == 9 {
      checked.remove(any_of_list(checked, edit rng))
      index = any_of_list(checked, edit rng)
      rule = checked.checked.staying[index].rule
      checked.replace(index, Rule { ..rule, priority: rng.below(200_000_000) })
    }

    if step % 100 == 99 {
      id = checked.checked.staying[rng.below(checked.size())].id
      row = checked.table.row_of(id) else panic("the rule is in the table")
      checked.corrupt_and_repair(row, most_registers: 1)
      checked.read_back_healthy(row_count)
    }
  }

  checked.check_all(edit rng)
}

fn fill_every_row(edit rng: Rng) {
  load = Load.sorted
  var checked = load.open(edit rng)
  for priority in reverse 1..row_count { checked.insert(load.rule(priority, edit rng)) }
  checked.check_all(edit rng)
  checked.insert_in_vain(load.rule(0, edit rng))
}

fn main() -> u8 {
  draws = Env.args().first()?.to_int() else 5
  failed = Load.all.filter(load => not load.measure(draws))

  var rng = random.new(1)
  mix_other_calls_into_a_load(nth: 20, edit rng)  // slow/every_insert.stet checks them all.
  fill_every_row(edit rng)

  if failed.is_empty() { return 0 }
  Console.print("too many moves: {failed}")
  1
}

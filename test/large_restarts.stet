// However much of the list differs from the chip, a resume takes few moves for each rule, and
// leaves a table that's about as cheap to change as one that was loaded in no order.
import random { Rng }
import tcam { Rule }
import ../bench/switch { Switch }
import ../bench/workloads
import ../registers { Registers }
import ./support/resumed_chip

// This is for each rule on the chip or in the list.
const most_moves_per_rule = 2

// Later changes may take this many times their usual writes.
const most_slowdown = 2

data TooCostly { title: Text, moves: Int, later_writes: Int, usual_writes: Int }

fn writes_to_change<n>(edit switch: Switch<n>, added: [Rule<n>]) -> Int {
  var rng = random.new(1), ids = switch.table.list().entries.map(entry => entry.id)
  start = switch.mark()
  with Registers = edit switch.chip {
    for rule in added {
      _ = switch.table.remove(ids.swap_remove(rng.below(ids.size)))
      ids.push(switch.table.insert(rule))
    }
  }

  switch.cost_since(start).writes
}

type Trial<n> { row_count: Size, later: List<Rule<n>> }

fn Trial.resume(self, title: Str, had: [Rule<n>], wanted: [Rule<n>]) {
  var usual = Switch<n>.load(@row_count, wanted)
  listing = usual.table.list()
  var (resumed, _) = Switch<n>.resume(Switch<n>.load(@row_count, had).chip, listing)
  resumed_chip.check_holds(resumed.chip, resumed.table, listing)

  moves = resumed.table.moves
  later_writes = writes_to_change(edit resumed, @later)
  usual_writes = writes_to_change(edit usual, @later)
  if moves > most_moves_per_rule * (had.size + wanted.size)
      or later_writes > most_slowdown * usual_writes {
    fail TooCostly { title, moves, later_writes, usual_writes }
  }
}

fn try_differences<n>(seed: Int, row_count: Size, make_rule: fn(edit Rng, u32) -> Rule<n>) {
  var rng = random.new(seed)
  size = row_count * 17 / 20
  rules = List.filled_by(size, number => make_rule(edit rng, u32(number)))
  trial = Trial { row_count, later: List.filled_by(size / 2, _ => make_rule(edit rng, 0)) }
  sorted = rules.sorted_by(rule => -rule.priority)

  trial.resume("a blank chip", [], rules)
  trial.resume("three of the rules", rules[..3], rules)
  trial.resume("a tenth of them", rules[..size / 10], rules)
  trial.resume("half of them", rules[..size / 2], rules)
  trial.resume("the highest half", sorted[..size / 2], rules)
  trial.resume("half, packed", rules[..size / 2].sorted_by(rule => -rule.priority), rules)
  trial.resume("all but the middle", sorted[..size / 3] + sorted[size * 2 / 3..], rules)
  trial.resume("half replaced", rules[..size / 2], rules[size / 4..size * 3 / 4])
  trial.resume("all replaced", rules[..size / 2], rules[size / 2..])

  var reordered = copy rules
  for index in 0..size by 20 { reordered[index].priority = rng.below(1_000_000) }
  trial.resume("one priority in 20 changed", rules, reordered)
}

// Its argument is the number of seeds to try.
fn main() {
  for seed in 0..(Env.args().first()?.to_int() else 4) {
    try_differences(seed, 4096, workloads.tangled_rule)
    try_differences(seed, 16_384, workloads.access_rule)
  }
}

// Fills a simulated chip to its capacity, keeps changing its rules, and prints what each insert
// costs. It fails if the chip then gives any wrong answer. Its argument is the number of rows.
import random { Rng }
import tcam { Rule, RuleId }
import ../registers { Registers }
import ./switch { Cost, Switch }
import ./workloads

type Order = shuffled | highest_first | lowest_first
data WrongAnswer { workload: Text }

// The costs of some inserts, added up.
type Tally {
  inserts: Int = 0,
  moves: Int = 0,
  most_moves: Int = 0,
  writes: Int = 0,
  time: Duration = 0s,
}

fn Tally.add(edit self, cost: Cost) {
  @inserts += 1
  @moves += cost.moves
  @most_moves = max(@most_moves, cost.moves)
  @writes += cost.writes
  @time += cost.time
}

// `rules` are the ones in the switch's table.
unique type Trial<n> { switch: Switch<n>, rules: List<(RuleId, Rule<n>)> = [] }

fn Trial.insert(edit self, rule: Rule<n>) -> Cost {
  start = @switch.mark()
  id = with Registers = edit @switch.chip { @switch.table.insert(rule) }
  cost = @switch.cost_since(start)
  @rules.push((id, rule))
  cost
}

fn Trial.remove_any(edit self, edit rng: Rng) {
  (id, _) = @rules.swap_remove(rng.below(@rules.size))
  _ = with Registers = edit @switch.chip { @switch.table.remove(id) }
}

// Sends packets that are aimed at rules, and compares the answers with a search of all the rules.
fn Trial.answers_correctly(self, edit rng: Rng) -> Bool {
  for _ in 0..300 {
    key = workloads.key_for(@rules[rng.below(@rules.size)].1, edit rng)
    matching = @rules.filter(((_, rule)) => rule.pattern.matches(key))
    winner = matching.max_by(((id, rule)) => (rule.priority, -Int(id)))
    if @switch.chip.lookup(key) != winner?.1.action { return false }
  }

  true
}

fn Tally.print(self, title: Str) {
  per_insert = [F64(@moves), F64(@writes), F64(@time.micros())].map(
    total => (total / F64(@inserts)).to_fixed(2).pad_start(9)
  )
  Console.print("{title.pad_end(36)}{per_insert.join("")}{"{@most_moves}".pad_start(12)}")
}

fn measure<n>(name: Str, row_count: Size, order: Order, make_rule: fn(edit Rng, u32) -> Rule<n>) {
  var rng = random.new(1), trial = Trial { switch: Switch<n>.load(row_count, []) }
  var rules =
    List.filled_by(trial.switch.table.capacity(), number => make_rule(edit rng, u32(number)))
  match order {
    :shuffled => {}
    :highest_first => rules.sort_by_int(rule => -rule.priority)
    :lowest_first => rules.sort_by_int(rule => rule.priority)
  }

  var filling = Tally {}
  for rule in rules { filling.add(trial.insert(rule)) }
  filling.print("{name}, filling {order.name.replace("_", " ")}")

  if order is :shuffled {
    for percent in [100, 90] {
      var churning = Tally {}
      for _ in 0..min(row_count, 20_000) {
        while trial.rules.size >= rules.size * percent / 100 { trial.remove_any(edit rng) }
        churning.add(trial.insert(make_rule(edit rng, u32.wrap(rng.next()))))
      }

      churning.print("{name}, changing at {percent}% full")
    }
  }

  repaired = with Registers = edit trial.switch.chip { trial.switch.table.scrub(row_count) }
  if not repaired.is_empty() or not trial.answers_correctly(edit rng) {
    fail WrongAnswer { workload: name }
  }
}

pub fn run(row_count: Size) {
  Console.print("{"per insert".pad_end(36)}    moves   writes       us  most moves")
  for order in Order.all {
    measure(
      "routes",
      row_count,
      order,
      (edit rng, action) => workloads.route(edit rng, row_count, action),
    )
  }

  // These overlap far more, and real tables of them are far smaller.
  for order in Order.all {
    measure("access", row_count / 16, order, workloads.access_rule)
  }

  for order in Order.all {
    measure("tangled", min(row_count, 1024), order, workloads.tangled_rule)
  }
}

fn main() -> u8 {
  row_count = (Env.args().first()?.to_int() else 0)
  if row_count < 256 {
    Log.line("usage: bench ROWS, where ROWS is at least 256")
    return 2
  }

  run(row_count)
  0
}

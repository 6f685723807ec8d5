// Checks that the driver's own time stays in proportion, on a chip of a backbone switch's size.
// Times are compared with that of a plain load, so that they don't depend on the machine.
import random { Rng }
import tcam { Pattern, Rule, RuleId, Table }
import ../bench/workloads { Order }
import ../registers { Registers }
import ../simulator { SimulatedChip }

const row_count = 1_048_576
const route_count = row_count * 9 / 10

// Work that grows with the square of the table's size takes hundreds of times as long as the load.
const most_loads = 100

// A key's second word says which of several networks a packet is on.
fn routes(edit rng: Rng, count: Size, order: Order, network: u32) -> List<Rule<2>> {
  rules = workloads.distinct_prefixes(edit rng, count).map(prefix => {
    Rule { pattern, priority, action } = prefix.route(0)
    wide = Pattern.new([pattern.value[0], network], [pattern.care[0], 0xff])
    Rule { pattern: wide, priority, action }
  })

  workloads.in_order(rules, order)
}

fn time_to_insert(edit table: Table<2>, rules: [Rule<2>]) -> Duration {
  start = Clock.monotonic()
  for rule in rules { _ = table.insert(rule) }
  Clock.monotonic() - start
}

// `is_passing` until a change takes longer than `limit`.
type Judge { limit: Duration, is_passing: Bool = true }

fn Judge.insert(edit self, title: Str, edit table: Table<2>, rules: [Rule<2>]) {
  @note(title, time_to_insert(edit table, rules))
}

fn Judge.note(edit self, title: Str, time: Duration) {
  if time > @limit {
    Console.print("{title} took {time}, and the limit is {@limit}")
    @is_passing = false
  }
}

// Each of these overlaps at least a quarter of the routes, and may belong anywhere among them.
fn Judge.try_broad_rules(edit self, order: Order, networks: Size, edit rng: Rng) {
  with Registers = SimulatedChip<2>.new(row_count) {
    var table = Table<2>.open()
    for network in 0..networks {
      loaded = routes(edit rng, route_count / networks, order, u32(network))
      @insert("loading network {network} {order}", edit table, loaded)
    }

    for priority in [23, rng.between(8, 24), 100] {
      width = if priority == 23 { 0 } else { rng.below(3) }
      pattern = Pattern<2>.anything().with_field(0, width, u32(rng.below(1 << width)))
      title = "a /{width} at {priority} among {networks} networks loaded {order}"
      @insert(title, edit table, [Rule { pattern, priority, action: 0 }])
    }
  }
}

// An engineer loads routes until the table is four fifths full, and withdraws all but the last few.
fn Judge.try_reloads(edit self, orders: [Order], left: Size, edit rng: Rng) {
  with Registers = SimulatedChip<2>.new(row_count) {
    var table = Table<2>.open(), first_id = 0
    for index, order in orders {
      loaded = routes(edit rng, row_count * 4 / 5 - table.size(), order, network: 0)
      @insert("loading {orders[..=index]} in turn, with {left} left", edit table, loaded)
      while table.size() > left {
        _ = table.remove(RuleId(first_id))
        first_id += 1
      }
    }
  }
}

// An engineer makes room between the priorities, which leaves the rules in the same order.
fn Judge.try_renumbering(edit self, edit rng: Rng) {
  with Registers = SimulatedChip<2>.new(row_count) {
    var table = Table<2>.open()
    @insert("loading", edit table, routes(edit rng, route_count, :shuffled, network: 0))
    (entries, start) =
      (table.list().entries.sorted_by(entry => -entry.rule.priority), Clock.monotonic())
    for entry in entries {
      table.replace(entry.id, Rule { ..entry.rule, priority: 10 * entry.rule.priority })
    }

    @note("renumbering", Clock.monotonic() - start)
  }
}

// Returns whether everything was done in good time. The reloads are of each pair of `reloaded`.
pub fn run(reloaded: [Order]) -> Bool {
  var rng = random.new(1)
  plain_load = with Registers = SimulatedChip<2>.new(row_count) {
    var table = Table<2>.open()
    time_to_insert(edit table, routes(edit rng, route_count, :shuffled, network: 0))
  }

  var judge = Judge { limit: plain_load * most_loads }
  for order in Order.all {
    for networks in 1..=2 { judge.try_broad_rules(order, networks, edit rng) }
  }

  for first in reloaded {
    for second in reloaded {
      judge.try_reloads([first, second], left: 1, edit rng)
      judge.try_reloads([first, second], left: row_count * 2 / 5, edit rng)
    }
  }

  judge.try_renumbering(edit rng)
  judge.is_passing
}

// slow/every_reload.stet tries the other orders.
fn main() -> u8 {
  if run(reloaded: [:shortest_first]) { 0 } else { 1 }
}

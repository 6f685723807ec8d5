// Checks that the driver's own time stays in proportion, on a chip of a backbone switch's size.
// Times are compared with that of a plain load, so that they don't depend on the machine.
import random { Rng }
import tcam { Pattern, Rule, RuleId, Table }
import ../bench/workloads { Order }
import ../registers { Registers }
import ../simulator { SimulatedChip }
import ./support/time_limits { Limit, Pace }

const row_count = 1_048_576
const route_count = row_count * 9 / 10

// Work that grows with the square of the table's size takes hundreds of times as long as the load.
const limit = Limit { loads: 100 }

// A key's second word says which of several networks a packet is on.
fn routes(edit rng: Rng, count: Size, order: Order, network: u32) -> List<Rule<2>> {
  rules = workloads.distinct_prefixes(edit rng, count).map(prefix => {
    Rule { pattern, priority, action } = prefix.route(0)
    wide = Pattern.new([pattern.value[0], network], [pattern.care[0], 0xff])
    Rule { pattern: wide, priority, action }
  })

  workloads.in_order(rules, order)
}

fn insert(title: Str, edit table: Table<2>, rules: [Rule<2>], pace: Pace) {
  start = Clock.monotonic()
  for rule in rules { _ = table.insert(rule) }
  pace.check(title, Clock.monotonic() - start, limit)
}

// Each of these overlaps at least a quarter of the routes, and may belong anywhere among them.
fn try_broad_rules(order: Order, networks: Size, pace: Pace, edit rng: Rng) {
  with Registers = SimulatedChip<2>.new(row_count) {
    var table = Table<2>.open()
    for network in 0..networks {
      loaded = routes(edit rng, route_count / networks, order, u32(network))
      insert("loading network {network} {order}", edit table, loaded, pace)
    }

    for priority in [23, rng.between(8, 24), 100] {
      width = if priority == 23 { 0 } else { rng.below(3) }
      pattern = Pattern<2>.anything().with_field(0, width, u32(rng.below(1 << width)))
      title = "a /{width} at {priority} among {networks} networks loaded {order}"
      insert(title, edit table, [Rule { pattern, priority, action: 0 }], pace)
    }
  }
}

// An engineer loads routes until the table is four fifths full, and withdraws all but the last few.
fn try_reloads(orders: [Order], left: Size, pace: Pace, edit rng: Rng) {
  with Registers = SimulatedChip<2>.new(row_count) {
    var table = Table<2>.open(), first_id = 0
    for index, order in orders {
      loaded = routes(edit rng, row_count * 4 / 5 - table.size(), order, network: 0)
      insert("loading {orders[..=index]} in turn, with {left} left", edit table, loaded, pace)
      while table.size() > left {
        _ = table.remove(RuleId(first_id))
        first_id += 1
      }
    }
  }
}

// An engineer makes room between the priorities, which leaves the rules in the same order.
fn try_renumbering(pace: Pace, edit rng: Rng) {
  with Registers = SimulatedChip<2>.new(row_count) {
    var table = Table<2>.open()
    insert("loading", edit table, routes(edit rng, route_count, :shuffled, network: 0), pace)
    (entries, start) =
      (table.list().entries.sorted_by(entry => -entry.rule.priority), Clock.monotonic())
    for entry in entries {
      table.replace(entry.id, Rule { ..entry.rule, priority: 10 * entry.rule.priority })
    }

    pace.check("renumbering", Clock.monotonic() - start, limit)
  }
}

// The reloads are of each pair of `reloaded`.
pub fn run(reloaded: [Order]) {
  var rng = random.new(1)
  pace = Pace.of(routes(edit rng, route_count, :shuffled, network: 0))
  for order in Order.all {
    for networks in 1..=2 { try_broad_rules(order, networks, pace, edit rng) }
  }

  for first in reloaded {
    for second in reloaded {
      try_reloads([first, second], left: 1, pace, edit rng)
      try_reloads([first, second], left: row_count * 2 / 5, pace, edit rng)
    }
  }

  try_renumbering(pace, edit rng)
}

// slow/every_reload.stet tries the other orders.
fn main() { run(reloaded: [:shortest_first]) }

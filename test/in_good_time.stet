// Checks that the driver's own time stays in proportion, on a chip of a backbone switch's size.
// Times are compared with that of a plain load, so that they don't depend on the machine.
import random { Rng }
import tcam { Pattern, Rule, Table }
import ../bench/workloads
import ../registers { Registers }
import ../simulator { SimulatedChip }

const row_count = 1_048_576

// Work that grows with the square of the table's size takes hundreds of times as long as the load.
const most_loads = 80

data TooSlow { change: Text, time: Duration, limit: Duration }

fn routes(edit rng: Rng, count: Size) -> List<Rule<1>> {
  workloads.distinct_prefixes(edit rng, count).map(prefix => prefix.route(0))
}

fn time_to_insert<n>(edit table: Table<n>, rules: [Rule<n>]) -> Duration {
  start = Clock.monotonic()
  for rule in rules { _ = table.insert(rule) }
  Clock.monotonic() - start
}

fn main() {
  var rng = random.new(1)
  with Registers = SimulatedChip<1>.new(row_count) {
    var table = Table<1>.open()
    limit = time_to_insert(edit table, routes(edit rng, row_count * 9 / 10)) * most_loads
    catch_all = Rule { pattern: Pattern<1>.anything(), priority: 23, action: 0 }
    time = time_to_insert(edit table, [catch_all])
    if time > limit {
      fail TooSlow { change: "a catch-all among the routes", time, limit }
    }
  }
}

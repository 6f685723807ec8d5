// Times routes in each order beside lists of many sizes, which takes too long for the gate.
// To run it: stet build slow/every_list.stet -o tmp/every_list && tmp/every_list
import ../bench/workloads { Order }
import ../timed/any_list { Above, Trial }
import ../timed/support/time_limits { Pace }

fn main() {
  pace = Pace.measure()
  blocklists = [2, 10, 100, 1000, 5000, 20_000, 100_000, 500_000].map(count => Above.blocks(count))
  access_lists = [100, 2000, 20_000].map(count => Above.access_rules(count))
  for seed, above in blocklists + access_lists {
    for order in Order.all {
      for is_list_first in [false, true] { Trial { above, is_list_first, order, seed }.run(pace) }
    }
  }
}

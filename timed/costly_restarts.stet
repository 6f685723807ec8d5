// A restart takes seconds and few moves, though a row is corrupt, the table has had a long history
// or many priorities have changed.
import random { Rng }
import tcam { Entry, Listing, Pattern, Rule, RuleId }
import ../bench/switch { Cost, Switch }
import ../bench/workloads { Order, in_order }
import ../registers { Registers }
import ../simulator { SimulatedChip }
import ../test/support/resumed_chip { check_holds }
import ../test/support/route_chip
import ./support/time_limits { Pace, seconds }
import ./support/timed_switch { row_count }

const route_count = 940_000
const added_count = 25_000
const access_rule_count = 29_500

data TooCostly { title: Text, cost: Cost }

fn resume<n>(
  title: Str,
  chip: SimulatedChip<n>,
  listing: Listing<n>,
  most_moves: Int,
  pace: Pace,
) -> ignorable Cost {
  (switch, cost) = Switch<n>.resume(chip, listing)
  pace.check(title, cost.time, seconds(10))
  if cost.moves > most_moves { fail TooCostly { title, cost } }
  check_holds(switch.chip, switch.table, listing)
  Console.print("{title}: {cost.moves} moves and {cost.writes} writes in {cost.time.ms()} ms")
  cost
}

// Returns a chip of routes, and its list with some more.
pub fn with_routes_to_add(order: Order, edit rng: Rng) -> (SimulatedChip<1>, Listing<1>) {
  routes = workloads.routes<1>(edit rng, 1_200_000, word: 0)
  switch = Switch<1>.load(row_count, in_order(routes[..route_count], order))
  var listing = switch.table.list()
  rng.shuffle(edit listing.entries)
  for rule in routes[route_count..route_count + added_count] {
    listing.entries.push(Entry { id: listing.next_id, rule })
    listing.next_id = RuleId(Int(listing.next_id) + 1)
  }

  (switch.chip, listing)
}

// Leaves a row caring about just its first few bits.
pub fn widened(take chip: SimulatedChip<1>, row: Size, length: Size) -> SimulatedChip<1> {
  chip.corrupt(row, :care(0), chip.rows[row].care[0] & (u32.max_value() >> length))
  chip
}

pub fn add_routes(title: Str, chip: SimulatedChip<1>, listing: Listing<1>, pace: Pace) {
  resume(title, chip, listing, most_moves: added_count, pace)
}

// A default route stays, while all but some of the others are withdrawn and more are loaded.
pub fn resume_after_a_reload(orders: [Order; 2], kept: Size, seed: Int, pace: Pace) {
  var rng = random.new(seed)
  routes = workloads.routes<1>(edit rng, 2 * route_count, word: 0)
  default = Rule { pattern: Pattern<1>.anything(), priority: 0, action: 0 }
  var switch = Switch<1>.load(row_count, [default] + in_order(routes[..route_count], orders[0]))
  var ids = List.filled_by(route_count, index => RuleId(1 + index))
  rng.shuffle(edit ids)
  with Registers = edit switch.chip {
    _ = switch.table.remove_many(ids[kept..])
    for rule in in_order(routes[route_count..2 * route_count - kept], orders[1]) {
      _ = switch.table.insert(rule)
    }
  }

  title = "a reload {orders} that kept {kept}, from seed {seed}"
  cost = resume(title, switch.chip, switch.table.list(), most_moves: 0, pace)
  if cost.writes > 0 { fail TooCostly { title, cost } }
}

// Gives every nth access rule a new priority. The order is that of routes with such priorities.
pub fn change_priorities(nth: Size, order: Order, seed: Int, pace: Pace) {
  var rng = random.new(seed)
  rules =
    List.filled_by(access_rule_count, _ => workloads.access_rule(edit rng, u32(rng.below(64))))
  switch = Switch<4>.load(32_768, in_order(rules, order))
  var listing = switch.table.list()
  for index in 0..access_rule_count by nth {
    listing.entries[index].rule.priority = rng.below(1_000_000)
  }

  title = "one priority in {nth} changed, of rules loaded {order} from seed {seed}"
  resume(title, switch.chip, listing, most_moves: 10 * access_rule_count, pace)
}

fn main() {
  pace = Pace.measure()
  for order in [Order.shortest_first, :longest_first] {
    var rng = random.new(3)
    (chip, listing) = with_routes_to_add(order, edit rng)
    corrupt = widened(chip, row: rng.below(row_count), length: 0)
    add_routes("a corrupt row among routes loaded {order}", corrupt, listing, pace)
    route_chip.check_resume(corrupt, listing)
  }

  resume_after_a_reload([:by_address, :shortest_first], kept: 240_000, seed: 1, pace)
  for seed in 0..3 {
    for nth in [3, 10] { change_priorities(nth, :shuffled, seed, pace) }
  }

  // These have hardly any free rows near the top, where a sort begins.
  change_priorities(3, :by_address, seed: 11, pace)
}

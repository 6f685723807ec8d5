// A blocklist or an access list above the routes doesn't turn seconds of work into minutes.
import random
import ../bench/workloads { blocks, in_order }
import ./support/time_limits { Pace }
import ./support/timed_switch { TimedSwitch }

data TooManyMoves { moves: Int }

fn add_routes_below_many_blocks(pace: Pace) {
  var rng = random.new(1), switch = TimedSwitch<2>.open(pace)
  routes = workloads.routes<2>(edit rng, 900_100, word: 1)
  switch.insert("routes", in_order(routes[..900_000], :shortest_first), seconds: 10)
  switch.insert("20,000 blocks", blocks(20_000), seconds: 10)
  switch.insert("100 routes below 20,000 blocks", routes[900_000..], seconds: 1)
  switch.check(edit rng)

  destination = routes[900_000].pattern.value[1]
  (blocked, allowed) = ([0x0a00_0005, destination], [0x0b00_0001, destination])
  if switch.lookup(blocked) != 99 or switch.lookup(allowed) != switch.right_answer(allowed) {
    panic("a packet got a wrong answer")
  }
}

fn add_routes_below_ten_blocks(pace: Pace) {
  var rng = random.new(1), switch = TimedSwitch<2>.open(pace)
  routes = workloads.routes<2>(edit rng, 910_000, word: 1)
  switch.insert("routes", in_order(routes[..900_000], :shortest_first), seconds: 10)
  switch.insert("10 blocks", blocks(10), seconds: 1)
  moves = switch.insert("10,000 routes below 10 blocks", routes[900_000..], seconds: 2)
  if moves > 20_000 { fail TooManyMoves { moves } }
  switch.check(edit rng)
}

fn load_routes_below_access_rules(pace: Pace) {
  var rng = random.new(1), switch = TimedSwitch<4>.open(pace)
  access_rules = List.filled_by(20_000, _ => workloads.access_rule(edit rng, u32(rng.below(64))))
  switch.insert("access rules", access_rules, seconds: 10)
  routes = workloads.routes<4>(edit rng, 800_000, word: 1)
  switch.insert("routes below access rules", routes, seconds: 10)
  switch.check(edit rng)
}

fn load_routes_below_blocks(pace: Pace) {
  var rng = random.new(1), switch = TimedSwitch<2>.open(pace)
  switch.insert("20,000 blocks", blocks(20_000), seconds: 10)
  switch.insert("routes below blocks", workloads.routes<2>(edit rng, 900_000, word: 1), seconds: 10)
  switch.check(edit rng)
}

fn add_blocks_above_routes(pace: Pace) {
  var rng = random.new(1), switch = TimedSwitch<2>.open(pace)
  routes = workloads.routes<2>(edit rng, 900_000, word: 1)
  switch.insert("routes", in_order(routes, :longest_first), seconds: 10)
  switch.insert("10,000 blocks above routes", blocks(10_000), seconds: 10)
  switch.check(edit rng)
}

fn main() {
  pace = Pace.measure()
  add_routes_below_ten_blocks(pace)
  add_routes_below_many_blocks(pace)
  load_routes_below_access_rules(pace)
  load_routes_below_blocks(pace)
  add_blocks_above_routes(pace)
}

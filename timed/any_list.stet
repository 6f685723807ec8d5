// Routes and a list above them load in seconds, whichever is first and in whatever order the routes
// come, and later routes are still cheap.
import random { Rng }
import tcam { Rule }
import ../bench/workloads { Order }
import ./support/time_limits { Pace }
import ./support/timed_switch { TimedSwitch }

const later_count = 10_000
const most_later_moves = 2 * later_count

pub type Above = blocks(Size) | access_rules(Size)

pub data Trial { above: Above, is_list_first: Bool, order: Order, seed: Int }

data TooManyMoves { trial: Trial, moves: Int }

pub fn Trial.run(self, pace: Pace) {
  var rng = random.new(@seed)
  match @above {
    :blocks(count) => {
      @load(workloads.blocks(count), min(900_000, 940_000 - count), pace, edit rng)
    }
    :access_rules(count) => {
      list = List.filled_by(count, _ => workloads.access_rule(edit rng, u32(rng.below(64))))
      @load(list, 800_000, pace, edit rng)
    }
  }
}

fn Trial.load<n>(self, list: [Rule<n>], route_count: Size, pace: Pace, edit rng: Rng) {
  routes = workloads.routes<n>(edit rng, route_count + later_count, word: 1)
  var switch = TimedSwitch<n>.open(pace)
  if @is_list_first { switch.insert("the list of {self}", list, seconds: 10) }
  loaded = workloads.in_order(routes[..route_count], @order)
  switch.insert("the routes of {self}", loaded, seconds: 10)
  if not @is_list_first { switch.insert("the list of {self}", list, seconds: 10) }

  moves = switch.insert("the later routes of {self}", routes[route_count..], seconds: 2)

  // A slide that was begun for an access list may still be going on.
  if @above is :blocks(_) and moves > most_later_moves { fail TooManyMoves { trial: self, moves } }
  switch.check(edit rng)
}

// slow/every_list.stet tries more sizes and draws.
fn main() {
  var rng = random.new(2)
  pace = Pace.measure()
  for order in Order.all {
    for is_list_first in [false, true] {
      for above in [Above.blocks(rng.between(2, 50_000)), :access_rules(20_000)] {
        Trial { above, is_list_first, order, seed: rng.below(1000) }.run(pace)
      }
    }
  }
}

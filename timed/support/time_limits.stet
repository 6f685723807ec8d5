// The one way to limit a test's time. A limit can allow for a slow machine, by going by how long a
// plain load of routes takes there.
import random
import tcam { Rule }
import ../../bench/switch { Switch }
import ../../bench/workloads

// Some work may take `time`, or as long as that many plain loads if that's longer.
pub data Limit { time: Duration = 0s, loads: Size = 0 }

// On a slow machine, each second is as long as five plain loads.
pub fn seconds(count: Size) -> Limit { Limit { time: 1s * count, loads: 5 * count } }

// How long this machine takes to insert some 940,000 routes in no order.
pub type Pace { plain_load: Duration }

pub data TooSlow { title: Text, time: Duration, allowed: Duration }

pub fn Pace.measure() -> Pace {
  var rng = random.new(1)
  Pace.of(workloads.routes<1>(edit rng, 940_000, word: 0))
}

// Goes by a test's own routes.
pub fn Pace.of<n>(routes: [Rule<n>]) -> Pace {
  var switch = Switch<n>.load(1_048_576, [])
  start = switch.mark()
  switch.insert_all(routes)
  Pace { plain_load: switch.cost_since(start).time }
}

pub fn Pace.check(self, title: Str, time: Duration, limit: Limit) fails TooSlow {
  allowed = max(limit.time, @plain_load * limit.loads)
  if time > allowed { fail TooSlow { title, time, allowed } }
}

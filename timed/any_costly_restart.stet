// Draws restarts of the kinds that costly_restarts.stet has examples of, with the same limits.
import random
import ../bench/workloads { Order }
import ./costly_restarts
import ./support/time_limits { Pace }
import ./support/timed_switch { row_count }

// Each part of the table gets one corrupt row in turn, which matches everything or a large share.
pub fn try_corrupt_rows(order: Order, parts: Size, seed: Int, pace: Pace) {
  var rng = random.new(seed)
  (chip, listing) = costly_restarts.with_routes_to_add(order, edit rng)
  used = List<Size>.filled_by(row_count, row => row).filter(row => chip.rows[row].is_enabled())
  for part in used.chunks(used.size.ceil_div(parts)) {
    (row, length) = (part[rng.below(part.size)], [0, 0, 0, rng.between(1, 4)][rng.below(4)])
    title = "a /{length} in row {row} of routes loaded {order} from seed {seed}"
    costly_restarts.add_routes(
      title,
      costly_restarts.widened(copy chip, row, length),
      listing,
      pace,
    )
  }
}

// slow/every_restart.stet tries more.
fn main() {
  var rng = random.new(1)
  pace = Pace.measure()
  for order in Order.all {
    try_corrupt_rows(order, parts: 3, seed: rng.below(1000), pace)
    orders = [order, Order.all[rng.below(4)]]
    costly_restarts.resume_after_a_reload(orders, rng.below(500_000), rng.below(1000), pace)
    costly_restarts.change_priorities(rng.between(1, 12), order, rng.below(1000), pace)
  }
}

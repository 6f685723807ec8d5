// Times many more costly restarts than the gate has time for.
// To run it: stet build slow/every_restart.stet -o tmp/every_restart && tmp/every_restart
import ../bench/workloads { Order }
import ../timed/any_costly_restart
import ../timed/costly_restarts
import ../timed/support/time_limits { Pace }

fn main() {
  pace = Pace.measure()
  for seed, order in Order.all {
    any_costly_restart.try_corrupt_rows(order, parts: 30, seed, pace)
    for other in Order.all {
      for kept in [1, 100_000, 700_000] {
        costly_restarts.resume_after_a_reload([order, other], kept, seed, pace)
      }
    }

    for nth in 1..=20 {
      for draw in 0..3 {
        costly_restarts.change_priorities(nth, order, 3 * nth + draw, pace)
      }
    }
  }
}

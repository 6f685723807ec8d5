// Times a load of routes in each order after one in each other, which takes too long for the gate.
// To run it: stet build slow/every_reload.stet -o tmp/every_reload && tmp/every_reload
import ../bench/workloads { Order }
import ../timed/in_good_time

fn main() { in_good_time.run(reloaded: Order.all) }

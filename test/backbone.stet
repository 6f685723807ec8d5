// Runs a backbone switch's updates at their full size, which checks the answers at the end.
import ../bench/backbone

fn main() { backbone.run() }

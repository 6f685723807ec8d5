// Checks rows and packets after every write of a load that has other calls mixed into it, which
// takes too long for the gate.
// To run it: stet build slow/every_insert.stet -o tmp/every_insert && tmp/every_insert
import random
import ../test/worst_insert

fn main() {
  var rng = random.new(1)
  worst_insert.mix_other_calls_into_a_load(nth: 1, edit rng)
}

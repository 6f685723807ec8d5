// Runs the benchmark's workloads on a chip of a real size, which checks the answers at the end.
import ../bench/main as bench

fn main() { bench.run(65_536) }

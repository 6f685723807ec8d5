// Made-up rules that overlap roughly as real ones do.
import random { Rng }
import tcam { Pattern, Rule }

// How many of each 1,000 routes have each prefix length, from /8 to /24.
const length_weights: [F64; 17] = [
  0.02, 0.02, 0.05, 0.1, 0.3, 0.6, 1.2, 2.0, 14.0, 9.0, 15.0, 27.0, 47.0, 55.0, 115.0, 104.0, 610.0,
]

// An IPv4 route, in which the longest prefix wins. A small table draws on fewer addresses, so that
// its routes are nested as often as a large one's.
pub fn route(edit rng: Rng, row_count: Size, action: u32) -> Rule<1> {
  length = 8 + (rng.weighted(length_weights) else panic("the weights are positive"))
  address = u32(rng.below(min(row_count * 4096, 1 << 32)))
  Rule { pattern: with_prefix(Pattern<1>.anything(), 0, length, address), priority: length, action }
}

// An access rule on source, destination, ports and protocol, whose priority has nothing to do with
// how specific it is. Any field may be a wildcard.
pub fn access_rule(edit rng: Rng, action: u32) -> Rule<4> {
  var pattern = Pattern<4>.anything()
  for at in [0, 32] {
    length = [0, 8, 16, 16, 24, 24, 24, 32, 32, 32][rng.below(10)]
    address = (rng.below(16) << 24) | (rng.below(16) << 16) | (rng.below(16) << 8) | rng.below(16)
    pattern = with_prefix(pattern, at, length, u32(address))
  }

  if rng.chance(0.1) { pattern = pattern.with_field(64, 16, u32(rng.below(32))) }
  if rng.chance(0.7) { pattern = pattern.with_field(80, 16, u32(rng.below(32))) }
  if rng.chance(0.9) {
    pattern = pattern.with_field(96, 8, if rng.chance(0.7) { 6 } else { 17 })
  }

  Rule { pattern, priority: rng.below(1_000_000), action }
}

// The worst case: every two of these overlap, so no move can skip a rule.
pub fn tangled_rule(edit rng: Rng, action: u32) -> Rule<1> {
  care = u32.wrap(rng.next())
  Rule { pattern: Pattern.new([care], [care]), priority: rng.below(1_000_000), action }
}

fn with_prefix<n>(pattern: Pattern<n>, at: Size, length: Size, address: u32) -> Pattern<n> {
  pattern.with_field(at, length, u32(u64(address) >> (32 - length)))
}

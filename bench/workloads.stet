// Made-up rules that overlap roughly as real ones do.
import random { Rng }
import tcam { Pattern, Rule }

// How many of each 1,000 routes have each prefix length, from /8 to /24.
const length_weights: [F64; 17] = [
  0.02, 0.02, 0.05, 0.1, 0.3, 0.6, 1.2, 2.0, 14.0, 9.0, 15.0, 27.0, 47.0, 55.0, 115.0, 104.0, 610.0,
]

pub data Prefix { address: u32, length: u8 }

// An IPv4 route, in which the longest prefix wins.
pub fn Prefix.route(self, action: u32) -> Rule<1> {
  pattern = with_prefix(Pattern<1>.anything(), 0, @length, @address)
  Rule { pattern, priority: @length, action }
}

// A small table draws on fewer addresses, so that its routes are nested as often as a large one's.
pub fn route(edit rng: Rng, row_count: Size, action: u32) -> Rule<1> {
  length = random_length(edit rng)
  Prefix { address: u32(rng.below(min(row_count * 4096, 1 << 32))), length }.route(action)
}

// Prefixes in no order, of which no two are the same, as in a routing table.
pub fn distinct_prefixes(edit rng: Rng, count: Size) -> List<Prefix> {
  var prefixes = List<Prefix>(), seen = List.filled(1 << 22, u8(0))
  prefixes.reserve(count)
  while prefixes.size < count {
    length = random_length(edit rng)
    bits = rng.below(1 << Int(length))
    number = (1 << Int(length)) | bits
    flag = u8(1) << (number % 8)
    if (seen[number / 8] & flag) != 0 { continue }
    seen[number / 8] |= flag
    prefixes.push(Prefix { address: u32(bits << (32 - length)), length })
  }

  rng.shuffle(edit prefixes)
  prefixes
}

// Routes with 64 next hops, whose destination is the given word of the key.
pub fn routes<n>(edit rng: Rng, count: Size, word: Size) -> List<Rule<n>> {
  distinct_prefixes(edit rng, count).map(prefix => Rule {
    pattern: with_prefix(Pattern<n>.anything(), 32 * word, prefix.length, prefix.address),
    priority: prefix.length,
    action: u32(rng.below(64)),
  })
}

pub type Order = shuffled | by_address | longest_first | shortest_first

// Takes routes that are in no order.
pub fn in_order<n>(take rules: List<Rule<n>>, order: Order) -> List<Rule<n>> {
  match order {
    :shuffled => {}
    :by_address => rules.sort_by(rule => (rule.pattern.value, rule.priority))
    :longest_first => rules.sort_by_int(rule => -rule.priority)
    :shortest_first => rules.sort_by_int(rule => rule.priority)
  }

  rules
}

// A blocklist, in which each rule is for one source and any destination, so it overlaps every
// route.
pub fn blocks(count: Size) -> List<Rule<2>> {
  List.filled_by(count, index => Rule {
    pattern: Pattern<2>.anything().with_field(0, 32, u32(0x0a00_0000 + index)),
    priority: 1000,
    action: 99,
  })
}

fn random_length(edit rng: Rng) -> u8 {
  u8(8 + (rng.weighted(length_weights) else panic("the weights are positive")))
}

// An access rule on source, destination, ports and protocol, whose priority has nothing to do with
// how specific it is. Any field may be a wildcard.
pub fn access_rule(edit rng: Rng, action: u32) -> Rule<4> {
  var pattern = Pattern<4>.anything()
  for at in [0, 32] {
    length = [0, 8, 16, 16, 24, 24, 24, 32, 32, 32][rng.below(10)]
    address = (rng.below(16) << 24) | (rng.below(16) << 16) | (rng.below(16) << 8) | rng.below(16)
    pattern = with_prefix(pattern, at, length, u32(address))
  }

  if rng.chance(0.1) { pattern = pattern.with_field(64, 16, u32(rng.below(32))) }
  if rng.chance(0.7) { pattern = pattern.with_field(80, 16, u32(rng.below(32))) }
  if rng.chance(0.9) {
    pattern = pattern.with_field(96, 8, if rng.chance(0.7) { 6 } else { 17 })
  }

  Rule { pattern, priority: rng.below(1_000_000), action }
}

// The worst case: every two of these overlap, so no move can skip a rule.
pub fn tangled_rule(edit rng: Rng, action: u32) -> Rule<1> {
  care = u32.wrap(rng.next())
  Rule { pattern: Pattern.new([care], [care]), priority: rng.below(1_000_000), action }
}

// A packet that a rule matches.
pub fn key_for<n>(rule: Rule<n>, edit rng: Rng) -> [u32; n] {
  var key = rule.pattern.value
  for word in 0..n { key[word] |= u32.wrap(rng.next()) & ~rule.pattern.care[word] }
  key
}

fn with_prefix<n>(pattern: Pattern<n>, at: Size, length: Size, address: u32) -> Pattern<n> {
  pattern.with_field(at, length, u32(u64(address) >> (32 - length)))
}

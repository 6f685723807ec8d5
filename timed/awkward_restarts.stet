// Checks that a resume's own time stays in proportion on a chip of a backbone switch's size, and
// that it writes no more than it has to, whatever the chip and the list are like.
import random { Rng }
import tcam { Entry, Listing, Pattern, Rule, RuleId }
import ../bench/switch { Cost, Switch }
import ../bench/workloads
import ../simulator { SimulatedChip }
import ../test/support/resumed_chip { check_holds }
import ./support/time_limits { Limit, Pace }

const row_count = 1_048_576
const size = row_count * 9 / 10

// Work that grows with the square of the table's size takes thousands of times as long as a load.
const limit = Limit { loads: 400 }

data TooCostly { title: Text, cost: Cost }

// Returns the chip as the resume leaves it.
fn resume(
  title: Str,
  chip: SimulatedChip<1>,
  rules: [Rule<1>],
  most_writes: Int,
  pace: Pace,
) -> ignorable SimulatedChip<1> {
  entries = List.filled_by(rules.size, id => Entry { id: RuleId(id), rule: rules[id] })
  listing = Listing { entries, next_id: RuleId(rules.size) }
  (switch, cost) = Switch<1>.resume(chip, listing)
  pace.check(title, cost.time, limit)
  if cost.writes > most_writes { fail TooCostly { title, cost } }
  check_holds(switch.chip, switch.table, listing)
  switch.chip
}

fn blank() -> SimulatedChip<1> { SimulatedChip<1>.new(row_count) }

fn routes(edit rng: Rng, count: Size) -> List<Rule<1>> {
  workloads.distinct_prefixes(edit rng, count).map(prefix => prefix.route(u32(rng.below(64))))
}

fn try_a_full_table(pace: Pace, edit rng: Rng) {
  var rules = routes(edit rng, row_count - 1)
  full = resume("a full list", blank(), rules, 4 * rules.size, pace)
  rules[0] = Rule { pattern: Pattern<1>.anything(), priority: 0, action: 1 }
  resume("one rule changed in a full table", full, rules, 1000, pace)
}

fn try_twins(pace: Pace, edit rng: Rng) {
  var rules = List.filled_by(size, _ => Rule {
    pattern: Pattern<1>.anything(),
    priority: rng.below(2),
    action: u32(rng.below(2)),
  })

  loaded = resume("catch-alls that tie", blank(), rules, 2 * size, pace)
  rules.retain(_ => rng.chance(0.5))
  resume("half of those", loaded, rules, size - rules.size, pace)
}

// Rules that don't overlap can be in any order, until a corrupt row links them.
fn try_two_networks(pace: Pace, edit rng: Rng) {
  var rules = routes(edit rng, size)
  rules.sort_by_int(rule => Int(rule.pattern.value[0] >> 31) * 100 - rule.priority)
  var chip = blank()
  for row, rule in rules {
    chip.corrupt(row, :value(0), rule.pattern.value[0])
    chip.corrupt(row, :care(0), rule.pattern.care[0])
    chip.corrupt(row, :action, rule.action)
    chip.corrupt(row, :enable, 1)
  }

  resume("two networks", chip, rules, 0, pace)
  middle = rules.partition_point(rule => rule.pattern.value[0] >> 31 == 0)
  chip.corrupt(middle, :care(0), rules[middle].pattern.care[0])
  chip.corrupt(middle, :action, 64)
  resume("a corrupt catch-all between them", chip, rules, 100, pace)
}

fn try_noise(pace: Pace, edit rng: Rng) {
  var chip = blank()
  for row in 0..row_count {
    chip.corrupt(row, :value(0), u32.wrap(rng.next()))
    chip.corrupt(row, :care(0), u32.wrap(rng.next()))
    chip.corrupt(row, :enable, u32.wrap(rng.next()))
  }

  resume("noise, and no rules", chip, [], row_count, pace)
  resume("noise, and routes", chip, routes(edit rng, row_count * 2 / 5), 6 * row_count, pace)
}

fn main() {
  var rng = random.new(1)
  pace = Pace.of(routes(edit rng, size))
  try_a_full_table(pace, edit rng)
  try_twins(pace, edit rng)
  try_two_networks(pace, edit rng)
  try_noise(pace, edit rng)
}

// Checks that a resume's own time stays in proportion on a chip of a backbone switch's size, and
// that it writes no more than it has to, whatever the chip and the list are like.
import random { Rng }
import tcam { Entry, Listing, Pattern, Rule, RuleId }
import ../bench/switch { Cost, Switch }
import ../bench/workloads
import ../simulator { SimulatedChip }
import ./support/resumed_chip { check_holds }

const row_count = 1_048_576
const size = row_count * 9 / 10

// Work that grows with the square of the table's size takes thousands of times as long as a load.
const most_loads = 400

data TooCostly { title: Text, cost: Cost }

type Judge { limit: Duration }

// Returns the chip as the resume leaves it.
fn Judge.resume(
  self,
  title: Str,
  chip: SimulatedChip<1>,
  rules: [Rule<1>],
  most_writes: Int,
) -> ignorable SimulatedChip<1> {
  entries = List.filled_by(rules.size, id => Entry { id: RuleId(id), rule: rules[id] })
  listing = Listing { entries, next_id: RuleId(rules.size) }
  (switch, cost) = Switch<1>.resume(chip, listing)
  if cost.time > @limit or cost.writes > most_writes { fail TooCostly { title, cost } }
  check_holds(switch.chip, switch.table, listing)
  switch.chip
}

fn blank() -> SimulatedChip<1> { SimulatedChip<1>.new(row_count) }

fn routes(edit rng: Rng, count: Size) -> List<Rule<1>> {
  workloads.distinct_prefixes(edit rng, count).map(prefix => prefix.route(u32(rng.below(64))))
}

fn Judge.try_a_full_table(self, edit rng: Rng) {
  var rules = routes(edit rng, row_count - 1)
  full = @resume("a full list", blank(), rules, 4 * rules.size)
  rules[0] = Rule { pattern: Pattern<1>.anything(), priority: 0, action: 1 }
  @resume("one rule changed in a full table", full, rules, 1000)
}

fn Judge.try_twins(self, edit rng: Rng) {
  var rules = List.filled_by(size, _ => Rule {
    pattern: Pattern<1>.anything(),
    priority: rng.below(2),
    action: u32(rng.below(2)),
  })

  loaded = @resume("catch-alls that tie", blank(), rules, 2 * size)
  rules.retain(_ => rng.chance(0.5))
  @resume("half of those", loaded, rules, size - rules.size)
}

// Rules that don't overlap can be in any order, until a corrupt row links them.
fn Judge.try_two_networks(self, edit rng: Rng) {
  var rules = routes(edit rng, size)
  rules.sort_by_int(rule => Int(rule.pattern.value[0] >> 31) * 100 - rule.priority)
  var chip = blank()
  for row, rule in rules {
    chip.corrupt(row, :value(0), rule.pattern.value[0])
    chip.corrupt(row, :care(0), rule.pattern.care[0])
    chip.corrupt(row, :action, rule.action)
    chip.corrupt(row, :enable, 1)
  }

  @resume("two networks", chip, rules, 0)
  middle = rules.partition_point(rule => rule.pattern.value[0] >> 31 == 0)
  chip.corrupt(middle, :care(0), rules[middle].pattern.care[0])
  chip.corrupt(middle, :action, 64)
  @resume("a corrupt catch-all between them", chip, rules, 100)
}

fn Judge.try_noise(self, edit rng: Rng) {
  var chip = blank()
  for row in 0..row_count {
    chip.corrupt(row, :value(0), u32.wrap(rng.next()))
    chip.corrupt(row, :care(0), u32.wrap(rng.next()))
    chip.corrupt(row, :enable, u32.wrap(rng.next()))
  }

  @resume("noise, and no rules", chip, [], row_count)
  @resume("noise, and routes", chip, routes(edit rng, row_count * 2 / 5), 6 * row_count)
}

fn main() {
  var rng = random.new(1)
  (plain, start) = (routes(edit rng, size), Clock.monotonic())
  _ = Switch<1>.load(row_count, plain)
  judge = Judge { limit: (Clock.monotonic() - start) * most_loads }
  judge.try_a_full_table(edit rng)
  judge.try_twins(edit rng)
  judge.try_two_networks(edit rng)
  judge.try_noise(edit rng)
}

// Checks packets after each write of resumes that are large enough to be ranked by zone or sorted
// again, on chips that have twins, ties and corrupt rows.
import random
import tcam { Entry, RuleId, TooFewRows }
import ../bench/switch { Switch }
import ../test/support/draws { Rules }
import ../test/support/resumed_chip { ResumedChip }

fn try_resume(seed: Int) {
  var rng = random.new(seed)
  row_count = rng.between(8, 400)
  (width, chance_of_care) = if rng.chance(0.5) { (16, 0.9) } else { (10, rng.float()) }
  priorities = [4, 1000][rng.below(2)]
  count = rng.between(row_count / 2, row_count - 1)
  kind = Rules { width, chance_of_care, priorities, actions: 8 }
  rules = List.filled_by(count, _ => kind.draw(edit rng))
  missing = [0, rng.below(4), rng.below(count)][rng.below(3)]
  var switch = Switch<1>.load(row_count, rules[missing..]), listing = switch.table.list()
  for rule in rules[..missing] {
    listing.entries.push(Entry { id: listing.next_id, rule })
    listing.next_id = RuleId(Int(listing.next_id) + 1)
  }

  chance_of_change = [0.0, rng.float()][rng.below(2)]
  for edit entry in listing.entries {
    if rng.chance(chance_of_change) { entry.rule.priority = rng.below(priorities) }
  }

  for _ in 0..rng.below(4) {
    row = rng.below(row_count)
    switch.chip.corrupt(row, :care(0), switch.chip.rows[row].care[0])
  }

  // A refusal is only for more patterns than the chip has room for.
  var patterns = Set.of(rules.map(rule => (rule.pattern.value, rule.pattern.care)))
  for rule in switch.chip.rows.filter_map(row => resumed_chip.rule_in(row)) {
    patterns.add((rule.pattern.value, rule.pattern.care))
  }

  var chip = ResumedChip.new(switch.chip, [])
  _ = chip.resume(listing) catch TooFewRows { .. } {
    if patterns.size < row_count { panic("seed {seed} was refused") }
  }
}

// Its argument is the number of seeds to try.
fn main() {
  for seed in 0..(Env.args().first()?.to_int() else 3000) { try_resume(seed) }
}

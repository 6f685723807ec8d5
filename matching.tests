import random { Rng }
import ./samples { random_text, rule }

fn kept_in(chip: [Rule<1>], rules: [Rule<1>]) -> List<Size?> {
  found = chip.map(each => some(each))
  Comparison.by_priority(found, rules).rows_to_keep()
}

// These have few patterns and actions, so many are twins.
fn random_rules(edit rng: Rng, count: Size) -> List<Rule<1>> {
  List.filled_by(count, _ => rule(random_text(edit rng, 2, 0.5), 0, u32(rng.below(2))))
}

test "every rule keeps a right row if the chip has them all in order, among others" (seed: u32) {
  var rng = random.new(seed)
  chip = random_rules(edit rng, rng.between(1, 30))
  var rules = chip.filter(_ => rng.chance(0.7))
  for _ in 0..100 {
    at = rng.below(chip.size)
    if at + 1 < rules.size and not rules[at].pattern.overlaps(rules[at + 1].pattern) {
      rules.swap(at, at + 1)
    }
  }

  kept = kept_in(chip, rules).filter_map(row => row)
  expect kept.map(row => chip[row]) == rules
  for later, row in kept {
    expect kept[..later].all(
      other => other < row or not chip[other].pattern.overlaps(chip[row].pattern)
    )
  }
}

test "a rule whose priority has changed costs no other rule its row" {
  chip = List.filled_by(6, action => rule("*", 0, u32(action)))
  var rules = copy chip
  moved = rules.remove(each(0..6))
  rules.insert(each(0..6), moved)
  expect kept_in(chip, rules).count(row => row is none) == Int(rules != chip)
}

test "a new rule doesn't take the row of its twin" {
  chip = [rule("*", 0, 1), rule("*", 0, 2), rule("1", 0, 3)]
  expect kept_in(chip, [chip[2], chip[0], chip[1], chip[2]]) == [none, 0, 1, 2]
}

test "a rule whose action has changed keeps its row, unless another rule has that action" {
  chip = [rule("1", 0, 1), rule("*", 0, 2)]
  expect kept_in(chip, [rule("1", 0, 7), chip[1]]) == [0, 1]
  expect kept_in(chip, [rule("1", 0, 7), chip[0], chip[1]]) == [none, 0, 1]
}

// Checks the chip after every write, against a model that's written from the spec's words.
import random { Rng }
import ./pattern { Pattern, Rule }
import ./samples { random_text }
import ./simulator { Row, SimulatedChip }
import ./test/support/recorded_chip { RecordedChip }

// The tests' rules only care about these bits of a 64-bit key, so every packet can be tried.
pub const live_bits: [Size; 5] = [0, 1, 31, 32, 63]

// Each has its own action, so a row's action says which rule it's meant to hold. `text` has a 0, a
// 1 or a * for each of the live bits.
pub data ModelRule { text: Text, priority: Int, action: u32 }

// A packet is a 0 or a 1 for each of the live bits.
pub const packets: List<Text> = List.filled_by(32, number => number.to_radix(2, 5))

pub fn random_rule(edit rng: Rng, action: u32) -> ModelRule {
  text = random_text(edit rng, live_bits.size, rng.float().sqrt())
  ModelRule { text, priority: rng.between(-4, 4), action }
}

pub fn ModelRule.real(self) -> Rule<2> {
  var wide = "", at = 0
  for index, bit in live_bits {
    wide.add("*".repeat(bit - at) + @text[index..index + 1])
    at = bit + 1
  }

  pattern = Pattern<2>.parse(wide) else panic("a model's text is a pattern")
  Rule { pattern, priority: @priority, action: @action }
}

pub fn ModelRule.matches(self, packet: Str) -> Bool { is_compatible(@text, packet) }

fn is_compatible(a: Str, b: Str) -> Bool {
  for index in 0..a.size {
    if a[index] != '*' and b[index] != '*' and a[index] != b[index] { return false }
  }

  true
}

// The rules are listed oldest first, and the oldest wins a tie.
pub fn answer(rules: [ModelRule], packet: Str) -> u32? {
  var best: ModelRule? = none
  for rule in rules {
    if rule.matches(packet) and (best is not some(other) or rule.priority > other.priority) {
      best = rule
    }
  }

  best?.action
}

pub fn key_of(packet: Str) -> [u32; 2] {
  var key = [u32(0); 2]
  for index, bit in live_bits {
    if packet[index] == '1' { key[bit / 32] |= u32(0x8000_0000) >> (bit % 32) }
  }

  key
}

pub fn holds_whole(row: Row<2>, rule: ModelRule) -> Bool {
  row.action == rule.action and Pattern.new(row.value, row.care) == rule.real().pattern
}

// Checks the writes since the last check, which were to change the rules from `before` to `after`.
pub fn check_change(edit recorded: RecordedChip<2>, before: [ModelRule], after: [ModelRule]) {
  check_answers(recorded, before, after, packets)
  either = before + after
  for chip in recorded.history { check_rows(chip, either) }
  check_rows(recorded.chip, after)
  enabled = recorded.chip.rows.filter(row => row.is_enabled())
  expect enabled.size == after.size
  expect after.all(rule => enabled.any(row => row.action == rule.action))
  recorded.history.clear()
}

pub fn check_answers(
  recorded: RecordedChip<2>,
  before: [ModelRule],
  after: [ModelRule],
  sent: [Text],
) {
  for packet in sent {
    key = key_of(packet)
    allowed = [answer(before, packet), answer(after, packet)]
    expect recorded.history.all(chip => allowed.has(chip.lookup(key)))
    expect recorded.chip.lookup(key) == answer(after, packet)
  }
}

// Each enabled row holds the whole of one of the rules, and overlapping ones are in order.
pub fn check_rows(chip: SimulatedChip<2>, rules: [ModelRule]) {
  var earlier = List<ModelRule>()
  for row in chip.rows {
    if not row.is_enabled() { continue }
    rule =
      rules.first_where(rule => rule.action == row.action) else panic("a row has a stray action")
    expect holds_whole(row, rule)
    expect earlier.all(
      other => other.priority >= rule.priority or not is_compatible(other.text, rule.text)
    )
    earlier.push(rule)
  }
}

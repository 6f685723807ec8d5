// Checks the chip after every write, against a model that's written from the spec's words.
import random { Rng }
import ./pattern { Pattern, Rule }
import ./registers { Register, Registers }
import ./samples { random_text }
import ./simulator { Row, SimulatedChip }

// The tests' rules only care about these bits of a 64-bit key, so every packet can be tried.
pub const live_bits: [Size; 5] = [0, 1, 31, 32, 63]

// Each has its own action, so a row's action says which rule it's meant to hold. `text` has a 0, a
// 1 or a * for each of the live bits.
pub data ModelRule { text: Text, priority: Int, action: u32 }

// A packet is a 0 or a 1 for each of the live bits.
pub const packets: List<Text> = List.filled_by(32, number => number.to_radix(2, 5))

pub fn random_rule(edit rng: Rng, action: u32) -> ModelRule {
  text = random_text(edit rng, live_bits.size, rng.float().sqrt())
  ModelRule { text, priority: rng.between(-4, 4), action }
}

pub fn ModelRule.real(self) -> Rule<2> {
  var wide = "", at = 0
  for index, bit in live_bits {
    wide.add("*".repeat(bit - at) + @text[index..index + 1])
    at = bit + 1
  }

  pattern = Pattern<2>.parse(wide) else panic("a model's text is a pattern")
  Rule { pattern, priority: @priority, action: @action }
}

pub fn ModelRule.matches(self, packet: Str) -> Bool { is_compatible(@text, packet) }

fn is_compatible(a: Str, b: Str) -> Bool {
  for index in 0..a.size {
    if a[index] != '*' and b[index] != '*' and a[index] != b[index] { return false }
  }

  true
}

// The rules are listed oldest first, and the oldest wins a tie.
pub fn answer(rules: [ModelRule], packet: Str) -> u32? {
  var best: ModelRule? = none
  for rule in rules {
    if rule.matches(packet) and (best is not some(other) or rule.priority > other.priority) {
      best = rule
    }
  }

  best?.action
}

pub fn key_of(packet: Str) -> [u32; 2] {
  var key = [u32(0); 2]
  for index, bit in live_bits {
    if packet[index] == '1' { key[bit / 32] |= u32(0x8000_0000) >> (bit % 32) }
  }

  key
}

pub fn holds_whole(row: Row<2>, rule: ModelRule) -> Bool {
  row.action == rule.action and Pattern.new(row.value, row.care) == rule.real().pattern
}

// A chip that keeps a copy of itself after each write.
pub type WatchedChip { pub chip: SimulatedChip<2>, pub history: List<SimulatedChip<2>> = [] }

pub WatchedChip is Registers {
  fn row_count(self) -> Size { @chip.rows.size }

  fn key_words(self) -> Size { 2 }

  fn read(edit self, row: Size, register: Register) -> u32 {
    with Registers = edit @chip { Registers.read(row, register) }
  }

  fn write(edit self, row: Size, register: Register, contents: u32) {
    with Registers = edit @chip { Registers.write(row, register, contents) }
    @history.push(@chip)
  }
}

// Checks the writes since the last check, which were to change the rules from `before` to `after`.
pub fn WatchedChip.check_change(edit self, before: [ModelRule], after: [ModelRule]) {
  @check_answers(before, after, packets)
  either = before + after
  for chip in @history { check_rows(chip, either) }
  check_rows(@chip, after)
  expect @chip.rows.count(row => row.is_enabled()) == after.size
  expect after.all(rule => @chip.rows.any(row => row.is_enabled() and row.action == rule.action))
  @history.clear()
}

pub fn WatchedChip.check_answers(self, before: [ModelRule], after: [ModelRule], sent: [Text]) {
  for packet in sent {
    key = key_of(packet)
    allowed = [answer(before, packet), answer(after, packet)]
    expect @history.all(chip => allowed.has(chip.lookup(key)))
    expect @chip.lookup(key) == answer(after, packet)
  }
}

// Each enabled row holds the whole of one of the rules, and overlapping ones are in order.
pub fn check_rows(chip: SimulatedChip<2>, rules: [ModelRule]) {
  var earlier = List<ModelRule>()
  for row in chip.rows {
    if not row.is_enabled() { continue }
    rule =
      rules.first_where(rule => rule.action == row.action) else panic("a row has a stray action")
    expect holds_whole(row, rule)
    expect earlier.all(
      other => other.priority >= rule.priority or not is_compatible(other.text, rule.text)
    )
    earlier.push(rule)
  }
}

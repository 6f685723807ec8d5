// A chip that checks each write against a plain list of rules, and is quick enough for large
// tables.
import random { Rng }
import tcam { Pattern, Rule, RuleId }
import ../../bench/workloads
import ../../registers { Register, Registers }
import ../../simulator { Row, SimulatedChip }

// After a write, packets are aimed at where its row meets this many of the rules that it overlaps.
const rivals_tried = 3

pub data Held<n> { id: RuleId, age: Int, rule: Rule<n> }

pub fn Held.rank(self) -> (Int, Int) { (@rule.priority, -@age) }

// The chip as it was when a row had just been corrupted. `is_untouched` until that row is written.
type Damage<n> { row: Size, chip: SimulatedChip<n>, is_untouched: Bool = true }

// A rule's action is its position in `known`, and `copies` counts the enabled rows that have each.
// `staying` has the rules that the current change leaves alone. The slow checks are skipped unless
// `is_thorough`. `overwritten` has what a row held before each write of the current change.
pub type CheckedChip<n> {
  pub chip: SimulatedChip<n>,
  pub staying: List<Held<n>> = [],
  pub is_thorough: Bool = true,
  pub readonly known: List<Held<n>> = [],
  pub readonly copies: List<Int> = [],
  leaving: List<Held<n>> = [],
  arriving: Held<n>? = none,
  damage: Damage<n>? = none,
  overwritten: List<(Size, Row<n>)> = [],
  rng: Rng,
}

pub fn CheckedChip.new(row_count: Size, seed: Int) -> CheckedChip<n> {
  CheckedChip { chip: SimulatedChip<n>.new(row_count), rng: random.new(seed) }
}

pub fn CheckedChip.expect_change(edit self, take leaving: List<Held<n>>, arriving: Held<n>?) {
  (@leaving, @arriving, @damage) = (leaving, arriving, none)
  @overwritten.clear()
  if arriving is some(held) {
    @known.push(held)
    @copies.push(0)
  }
}

// Flips bits in some registers of a row, and returns whether that could affect a packet.
pub fn CheckedChip.corrupt(edit self, row: Size, most_registers: Size) -> Bool {
  healthy = @chip.rows[row]
  @overwritten.push((row, healthy))
  for _ in 0..@rng.between(1, most_registers) {
    word = @rng.below(n)
    register = [Register.value(word), :care(word), :care(word), :action, :enable][@rng.below(5)]

    // Clearing its care bits makes a row overlap rules that it shouldn't.
    bits = if @rng.chance(0.5) { healthy.care[word] | 1 } else { u32(1) << @rng.below(32) }
    @chip.corrupt(row, register, bits)
  }

  if meaning(@chip.rows[row]) == meaning(healthy) { return false }

  if healthy.is_enabled() { @copies[healthy.action] -= 1 }
  @damage = Damage { row, chip: @chip }
  true
}

fn meaning<n>(row: Row<n>) -> (Pattern<n>, u32)? {
  if row.is_enabled() { (pattern_in(row), row.action) } else { none }
}

pub fn CheckedChip.is_corrupt(self, row: Size) -> Bool {
  @damage is some(damage) and damage.row == row and damage.is_untouched
}

// The rule that was in each row before the current change, and before any corruption.
pub fn CheckedChip.rows_before(self) -> List<Held<n>?> {
  var rows = copy @chip.rows
  for _, (row, contents) in reverse @overwritten { rows[row] = contents }
  rows.map(row => if row.is_enabled() { some(@known[row.action]) } else { none })
}

pub CheckedChip<n> is Registers {
  fn row_count(self) -> Size { @chip.rows.size }

  fn key_words(self) -> Size { n }

  fn read(edit self, row: Size, register: Register) -> u32 {
    with Registers = edit @chip { Registers.read(row, register) }
  }

  fn write(edit self, row: Size, register: Register, contents: u32) {
    before = @chip.rows[row]
    @overwritten.push((row, before))
    with Registers = edit @chip { Registers.write(row, register, contents) }
    after = @chip.rows[row]
    if after.is_enabled() { @copies[after.action] += 1 }
    if before.is_enabled() and not @is_corrupt(row) { @forget_copy(before.action) }
    if edit @damage is some(damage) and damage.row == row { damage.is_untouched = false }
    if not @is_thorough { return }

    if after.is_enabled() { @check_enabled(row) }

    // No other packet's answer can have changed.
    if before.is_enabled() { @check_packets(pattern_in(before)) }
    if after.is_enabled() { @check_packets(pattern_in(after)) }
  }
}

fn pattern_in<n>(row: Row<n>) -> Pattern<n> { Pattern.new(row.value, row.care) }

fn CheckedChip.forget_copy(edit self, action: u32) {
  @copies[action] -= 1
  if @copies[action] == 0 and not @leaving.any(held => held.rule.action == action) {
    panic("a rule was lost")
  }
}

fn CheckedChip.check_enabled(self, row: Size) {
  contents = @chip.rows[row]
  held = @known[contents.action]
  if pattern_in(contents) != held.rule.pattern { panic("a row is half written") }

  for other_row, other in @chip.rows {
    if not other.is_enabled() or other_row == row or @is_corrupt(other_row) { continue }
    rival = @known[other.action]
    if rival.age == held.age or not rival.rule.pattern.overlaps(held.rule.pattern) { continue }
    if (other_row < row) != (rival.rank() > held.rank()) { panic("two rules are out of order") }
  }
}

// Sends packets that match a pattern. Most also match a rule that overlaps it, since a packet that
// only one rule matches can't show that two are out of order.
fn CheckedChip.check_packets(edit self, pattern: Pattern<n>) {
  rivals = @staying.filter(held => held.rule.pattern.overlaps(pattern))
  var targets: List<Pattern<n>> = [pattern]
  for _ in 0..min(rivals_tried, rivals.size) {
    targets.push(intersection(pattern, rivals[@rng.below(rivals.size)].rule.pattern))
  }

  for held in @leaving {
    if held.rule.pattern != pattern and held.rule.pattern.overlaps(pattern) {
      targets.push(intersection(pattern, held.rule.pattern))
    }
  }

  if @damage is some(damage) {
    corrupt = pattern_in(damage.chip.rows[damage.row])
    if corrupt.overlaps(pattern) { targets.push(intersection(pattern, corrupt)) }
  }

  for target in targets {
    key = workloads.key_for(Rule { pattern: target, priority: 0, action: 0 }, edit @rng)
    best = winner(rivals, key)
    before = if @damage is some(damage) {
      damage.chip.lookup(key)
    } else {
      answer(best, @leaving, key)
    }

    if not [before, answer(best, [@arriving].filter_map(held => held), key)].has(
      @chip.lookup(key)
    ) {
      panic("a packet got neither answer after a write")
    }
  }
}

pub fn intersection<n>(a: Pattern<n>, b: Pattern<n>) -> Pattern<n> {
  var value = a.value, care = a.care
  for word in 0..n {
    value[word] |= b.value[word]
    care[word] |= b.care[word]
  }

  Pattern.new(value, care)
}

pub fn winner<n>(rules: [Held<n>], key: [u32; n]) -> Held<n>? {
  rules.filter(held => held.rule.pattern.matches(key)).max_by(held => held.rank())
}

fn answer<n>(best: Held<n>?, changing: [Held<n>], key: [u32; n]) -> u32? {
  winner([best].filter_map(held => held) + changing, key)?.rule.action
}

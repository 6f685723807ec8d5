// Compares the driver with a plain list of rules, on tables that are large enough for its tree, its
// stretches and its gaps to come into use. The order of the rules is checked as each row is
// enabled.
import random { Rng }
import tcam { Pattern, Rule, RuleId, Table }
import ../bench/workloads
import ../registers { Register, Registers }
import ../simulator { SimulatedChip }

type Priorities = as_made | few | extreme | falling | rising

data Held<n> { id: RuleId, age: Int, rule: Rule<n> }

fn Held.rank(self) -> (Int, Int) { (@rule.priority, -@age) }

// A rule's action is its position in `known`. `copies` counts the enabled rows that have each.
type CheckedChip<n> {
  chip: SimulatedChip<n>,
  known: List<Held<n>> = [],
  copies: List<Int> = [],
  leaving: u32? = none,
}

CheckedChip<n> is Registers {
  fn row_count(self) -> Size { @chip.rows.size }

  fn key_words(self) -> Size { n }

  fn read(edit self, row: Size, register: Register) -> u32 {
    with Registers = edit @chip { Registers.read(row, register) }
  }

  fn write(edit self, row: Size, register: Register, contents: u32) {
    before = @chip.rows[row]
    with Registers = edit @chip { Registers.write(row, register, contents) }
    if @chip.rows[row].is_enabled() { @check_enabled(row) }
    if before.is_enabled() {
      @copies[before.action] -= 1
      if @copies[before.action] == 0 and @leaving != before.action { panic("a rule was lost") }
    }
  }
}

fn CheckedChip.check_enabled(edit self, row: Size) {
  contents = @chip.rows[row]
  @copies[contents.action] += 1
  held = @known[contents.action]
  if Pattern.new(contents.value, contents.care) != held.rule.pattern {
    panic("a row is half written")
  }

  for other_row, other in @chip.rows {
    if not other.is_enabled() or other.action == contents.action { continue }
    rival = @known[other.action]
    if rival.age == held.age or not rival.rule.pattern.overlaps(held.rule.pattern) { continue }
    if (other_row < row) != (rival.rank() > held.rank()) { panic("two rules are out of order") }
  }
}

fn priority_for(kind: Priorities, made: Int, step: Int, edit rng: Rng) -> Int {
  match kind {
    :as_made => made
    :few => 16 * rng.below(3)
    :extreme => if rng.chance(0.5) { Int.min_value() + made } else { Int.max_value() - made }
    :falling => if rng.chance(0.02) { -rng.between(0, step) } else { -step }
    :rising => step / 2
  }
}

fn compare<n>(
  edit rng: Rng,
  row_count: Size,
  kind: Priorities,
  make_rule: fn(edit Rng, u32) -> Rule<n>,
) {
  var checked = CheckedChip { chip: SimulatedChip<n>.new(row_count) }, plain = List<Held<n>>()
  var table = with Registers = edit checked { Table<n>.open() }
  size = if rng.chance(0.5) {
    table.capacity()
  } else {
    rng.between(row_count / 2, table.capacity())
  }

  for step in 0..size + row_count / 4 {
    var rule = make_rule(edit rng, u32(step))
    rule.priority = priority_for(kind, rule.priority, step, edit rng)
    var held = Held { id: RuleId(0), age: step, rule }, is_replacing = false
    if plain.size == size or (not plain.is_empty() and rng.chance(0.02)) {
      leaving = plain.swap_remove(rng.below(plain.size))
      checked.leaving = leaving.rule.action
      is_replacing = rng.chance(0.3)
      if is_replacing {
        held = Held { ..leaving, rule }
      } else {
        removed = with Registers = edit checked { table.remove(leaving.id) }
        if removed != leaving.rule { panic("another rule was removed") }
      }
    }

    checked.known.push(held)
    checked.copies.push(0)
    with Registers = edit checked {
      if is_replacing { table.replace(held.id, rule) } else { held.id = table.insert(rule) }
      if not table.scrub(2).is_empty() { panic("a healthy row was repaired") }
    }

    plain.push(held)
  }

  if checked.copies.sum() != plain.size or plain.any(held => table.get(held.id) != held.rule) {
    panic("the table has other rules than it was given")
  }

  for _ in 0..200 {
    key = workloads.key_for(checked.known[rng.below(checked.known.size)].rule, edit rng)
    winner = plain.filter(held => held.rule.pattern.matches(key)).max_by(held => held.rank())
    if checked.chip.lookup(key) != winner?.rule.action { panic("a packet got a wrong answer") }
  }
}

// Its argument is the number of seeds to try.
fn main() {
  for seed in 0..(Env.args().first()?.to_int() else 20) {
    var rng = random.new(seed)
    for kind in Priorities.all {
      row_count = rng.between(1000, 4000)
      compare(
        edit rng,
        row_count,
        kind,
        (edit source, action) => workloads.route(edit source, row_count, action),
      )
      compare(edit rng, row_count / 2, kind, workloads.access_rule)
    }
  }
}

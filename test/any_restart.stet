// Wherever the old driver dies, the chip can be resumed with the list from before that call or
// after it. So can a chip whose resume died too, and the table then works as usual.
import random { Rng }
import tcam { Entry, Listing, Pattern, Rule, RuleId, Table }
import ../registers { Register, Registers }
import ../simulator { SimulatedChip }
import ./support/resumed_chip { ResumedChip, check_holds }

// Rules only care about the first `width` bits of a key, and corruption mostly hits those.
type Rules { width: Size, chance_of_care: F64, priorities: Int, actions: Int }

fn Rules.draw(self, edit rng: Rng) -> Rule<1> {
  var pattern = Pattern<1>.anything()
  for bit in 0..@width {
    if rng.chance(@chance_of_care) { pattern = pattern.with_field(bit, 1, u32(rng.below(2))) }
  }

  Rule { pattern, priority: rng.below(@priorities), action: u32(rng.below(@actions)) }
}

fn Rules.every_packet(self) -> List<[u32; 1]> {
  List.filled_by(1 << @width, bits => [u32(bits) << (32 - @width)])
}

// A chip that keeps a copy of itself after each write.
type RecordedChip { chip: SimulatedChip<1>, copies: List<SimulatedChip<1>> = [] }

RecordedChip is Registers {
  fn row_count(self) -> Size { @chip.rows.size }

  fn key_words(self) -> Size { 1 }

  fn read(edit self, row: Size, register: Register) -> u32 {
    with Registers = edit @chip { Registers.read(row, register) }
  }

  fn write(edit self, row: Size, register: Register, contents: u32) {
    with Registers = edit @chip { Registers.write(row, register, contents) }
    @copies.push(@chip)
  }
}

// `wanted` is what the table should have, and is kept without its help.
unique type Switch { recorded: RecordedChip, table: Table<1>, wanted: Listing<1> }

// The table is full or nearly so most of the time.
fn Switch.make_a_call(edit self, rules: Rules, edit rng: Rng) {
  size = @wanted.entries.size
  if size == 0 or (size < @table.capacity() and rng.chance(0.8)) {
    rule = rules.draw(edit rng)
    id = with Registers = edit @recorded { @table.insert(rule) }
    if id != @wanted.next_id { panic("an insert didn't return the next id") }
    @wanted.entries.push(Entry { id, rule })
    @wanted.next_id = RuleId(Int(id) + 1)
    return
  }

  if rng.chance(0.1) {
    @remove_many(edit rng)
    return
  }

  match rng.below(4) {
    0 => {
      id = @wanted.entries.remove(rng.below(size)).id
      _ = with Registers = edit @recorded { @table.remove(id) }
    }
    1 => @corrupt_and_repair(rules, edit rng)
    else => {
      edit entry = @wanted.entries[rng.below(size)]
      other = rules.draw(edit rng)
      if rng.chance(0.6) { entry.rule.pattern = other.pattern }
      if rng.chance(0.6) { entry.rule.priority = other.priority }
      if rng.chance(0.6) { entry.rule.action = other.action }
      with Registers = edit @recorded { @table.replace(entry.id, entry.rule) }
    }
  }
}

fn Switch.remove_many(edit self, edit rng: Rng) {
  count = rng.between(0, min(@wanted.entries.size, 5))
  ids = rng.sample(@wanted.entries, count).map(entry => entry.id)
  @wanted.entries.retain(entry => not ids.has(entry.id))
  _ = with Registers = edit @recorded { @table.remove_many(ids) }
}

fn Switch.corrupt_and_repair(edit self, rules: Rules, edit rng: Rng) {
  row = rng.between(0, @table.capacity())
  registers: [Register; 4] = [:value(0), :care(0), :action, :enable]
  for register in rng.sample(registers, rng.between(1, 4)) {
    mask = if rng.chance(0.1) { u32.max_value() } else { ~(u32.max_value() >> rules.width) }
    bits = if register is :action | :enable {
      u32(rng.below(4))
    } else {
      u32.wrap(rng.next()) & mask
    }

    @recorded.chip.corrupt(row, register, bits)
  }

  @recorded.copies.push(@recorded.chip)
  _ = with Registers = edit @recorded { @table.scrub(@table.capacity() + 1) }
}

// Returns a copy of the chip after each write of the resume.
fn restart(
  left: SimulatedChip<1>,
  wanted: Listing<1>,
  rules: Rules,
  edit rng: Rng,
) -> List<SimulatedChip<1>> {
  var chip = ResumedChip.new(left, rules.every_packet()), shuffled = copy wanted
  rng.shuffle(edit shuffled.entries)
  table = chip.resume(shuffled)

  var switch = Switch { recorded: RecordedChip { chip: chip.chip }, table: take table, wanted }
  repaired = with Registers = edit switch.recorded { switch.table.scrub(left.rows.size) }
  if not repaired.is_empty() or not switch.recorded.copies.is_empty() {
    panic("a resumed chip had to be repaired")
  }

  for _ in 0..2 { switch.make_a_call(rules, edit rng) }
  check_holds(switch.recorded.chip, switch.table, switch.wanted)
  chip.history
}

fn try_history(edit rng: Rng) {
  row_count = rng.between(2, [6, 12, 12, 24, 64][rng.below(5)])
  rules = Rules {
    width: rng.between(1, 5),
    chance_of_care: 0.2 + 0.7 * rng.float(),
    priorities: [1, 3, 100][rng.below(3)],
    actions: [1, 2, 100][rng.below(3)],
  }

  var recorded = RecordedChip { chip: SimulatedChip.new(row_count) }
  table = with Registers = edit recorded { Table<1>.open() }
  var switch = Switch {
    recorded,
    table: take table,
    wanted: Listing { entries: [], next_id: RuleId(0) },
  }

  for _ in 0..row_count + 20 {
    before = copy switch.wanted
    switch.make_a_call(rules, edit rng)
    lists = [before, copy switch.wanted]
    for left in replace(edit switch.recorded.copies, []) {
      for wanted in lists {
        for stopped in restart(left, wanted, rules, edit rng) {
          _ = restart(stopped, wanted, rules, edit rng)
        }
      }
    }

    var healthy = ResumedChip.new(switch.recorded.chip, rules.every_packet())
    _ = healthy.resume(switch.wanted)
    if healthy.writes() != 0 { panic("a chip that was right was written") }
  }
}

// Its argument is the number of seeds to try.
fn main() {
  for seed in 0..(Env.args().first()?.to_int() else 300) {
    var rng = random.new(seed)
    try_history(edit rng)
  }
}

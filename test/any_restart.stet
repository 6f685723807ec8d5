// Wherever the old driver dies, the chip can be resumed with the list from before that call or
// after it. So can a chip whose resume died too, and the table then works as usual.
import random { Rng }
import tcam { Entry, Listing, RuleId, Table }
import ../registers { Register, Registers }
import ../simulator { SimulatedChip }
import ./support/draws { Rules }
import ./support/recorded_chip { RecordedChip }
import ./support/resumed_chip { ResumedChip, check_holds }

// The rules only care about the first few bits of a key, and corruption mostly hits those.
fn every_packet(rules: Rules) -> List<[u32; 1]> {
  List.filled_by(1 << rules.width, bits => [u32(bits) << (32 - rules.width)])
}

// `wanted` is what the table should have, and is kept without its help.
unique type Rig { recorded: RecordedChip<1>, table: Table<1>, wanted: Listing<1> }

// The table is full or nearly so most of the time.
fn Rig.make_a_call(edit self, rules: Rules, edit rng: Rng) {
  size = @wanted.entries.size
  if size == 0 or (size < @table.capacity() and rng.chance(0.8)) {
    rule = rules.draw(edit rng)
    id = with Registers = edit @recorded { @table.insert(rule) }
    if id != @wanted.next_id { panic("an insert didn't return the next id") }
    @wanted.entries.push(Entry { id, rule })
    @wanted.next_id = RuleId(Int(id) + 1)
    return
  }

  if rng.chance(0.1) {
    @remove_many(edit rng)
    return
  }

  match rng.below(4) {
    0 => {
      id = @wanted.entries.remove(rng.below(size)).id
      _ = with Registers = edit @recorded { @table.remove(id) }
    }
    1 => @corrupt_and_repair(rules, edit rng)
    else => {
      edit entry = @wanted.entries[rng.below(size)]
      other = rules.draw(edit rng)
      if rng.chance(0.6) { entry.rule.pattern = other.pattern }
      if rng.chance(0.6) { entry.rule.priority = other.priority }
      if rng.chance(0.6) { entry.rule.action = other.action }
      with Registers = edit @recorded { @table.replace(entry.id, entry.rule) }
    }
  }
}

fn Rig.remove_many(edit self, edit rng: Rng) {
  count = rng.between(0, min(@wanted.entries.size, 5))
  ids = rng.sample(@wanted.entries, count).map(entry => entry.id)
  @wanted.entries.retain(entry => not ids.has(entry.id))
  _ = with Registers = edit @recorded { @table.remove_many(ids) }
}

fn Rig.corrupt_and_repair(edit self, rules: Rules, edit rng: Rng) {
  row = rng.between(0, @table.capacity())
  registers: [Register; 4] = [:value(0), :care(0), :action, :enable]
  for register in rng.sample(registers, rng.between(1, 4)) {
    mask = if rng.chance(0.1) { u32.max_value() } else { ~(u32.max_value() >> rules.width) }
    bits = if register is :action | :enable {
      u32(rng.below(4))
    } else {
      u32.wrap(rng.next()) & mask
    }

    @recorded.chip.corrupt(row, register, bits)
  }

  @recorded.history.push(@recorded.chip)
  _ = with Registers = edit @recorded { @table.scrub(@table.capacity() + 1) }
}

// Returns a copy of the chip after each write of the resume.
fn restart(
  left: SimulatedChip<1>,
  wanted: Listing<1>,
  rules: Rules,
  edit rng: Rng,
) -> List<SimulatedChip<1>> {
  var chip = ResumedChip.new(left, every_packet(rules)), shuffled = copy wanted
  rng.shuffle(edit shuffled.entries)
  table = chip.resume(shuffled)

  var rig = Rig { recorded: RecordedChip { chip: chip.chip }, table: take table, wanted }
  repaired = with Registers = edit rig.recorded { rig.table.scrub(left.rows.size) }
  if not repaired.is_empty() or not rig.recorded.history.is_empty() {
    panic("a resumed chip had to be repaired")
  }

  for _ in 0..2 { rig.make_a_call(rules, edit rng) }
  check_holds(rig.recorded.chip, rig.table, rig.wanted)
  chip.history
}

fn try_history(edit rng: Rng) {
  row_count = rng.between(2, [6, 12, 12, 24, 64][rng.below(5)])
  rules = Rules {
    width: rng.between(1, 5),
    chance_of_care: 0.2 + 0.7 * rng.float(),
    priorities: [1, 3, 100][rng.below(3)],
    actions: [1, 2, 100][rng.below(3)],
  }

  var recorded = RecordedChip { chip: SimulatedChip<1>.new(row_count) }
  table = with Registers = edit recorded { Table<1>.open() }
  var rig = Rig { recorded, table: take table, wanted: Listing { entries: [], next_id: RuleId(0) } }

  for _ in 0..row_count + 20 {
    before = copy rig.wanted
    rig.make_a_call(rules, edit rng)
    lists = [before, copy rig.wanted]
    for left in replace(edit rig.recorded.history, []) {
      for wanted in lists {
        for stopped in restart(left, wanted, rules, edit rng) {
          _ = restart(stopped, wanted, rules, edit rng)
        }
      }
    }

    var healthy = ResumedChip.new(rig.recorded.chip, every_packet(rules))
    _ = healthy.resume(rig.wanted)
    if healthy.writes() != 0 { panic("a chip that was right was written") }
  }
}

// Its argument is the number of seeds to try.
fn main() {
  for seed in 0..(Env.args().first()?.to_int() else 300) {
    var rng = random.new(seed)
    try_history(edit rng)
  }
}

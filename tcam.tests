import random { Rng }
import tasks
import ./registers { Register }
import ./samples { rule }
import ./simulator { SimulatedChip }
import ./test/support/checked_table { CheckedTable }
import ./test/support/recorded_chip { RecordedChip }
import ./watch { ModelRule, answer, check_rows, key_of, packets, random_rule }

// A table on a recorded chip, beside the rules that it should hold and their ids, oldest first.
unique type Rig {
  recorded: RecordedChip<2>,
  table: Table<2>,
  rules: List<ModelRule> = [],
  ids: List<RuleId> = [],
  last_action: u32 = 0,
}

fn Rig.new(row_count: Size) -> Rig {
  var recorded = RecordedChip<2> { chip: SimulatedChip.new(row_count) }
  table = with Registers = edit recorded { Table<2>.open() }
  Rig { recorded, table: take table }
}

fn Rig.random_rule(edit self, edit rng: Rng) -> ModelRule {
  @last_action += 1
  random_rule(edit rng, @last_action)
}

// Inserts, replaces or removes a rule, or removes several. The table is nearly full most of the
// time.
fn Rig.change(edit self, edit rng: Rng) {
  if @rules.is_empty() or (@rules.size < @recorded.chip.rows.size - 1 and rng.chance(0.8)) {
    added = @random_rule(edit rng)
    id = with Registers = edit @recorded { @table.insert(added.real()) }
    @ids.push(id)
    @rules.push(added)
    return
  }

  if rng.chance(0.1) {
    @remove_many(edit rng)
    return
  }

  index = rng.below(@rules.size)
  if rng.chance(0.5) {
    @replace(index, edit rng)
    return
  }

  removed = with Registers = edit @recorded { @table.remove(@ids.remove(index)) }
  expect removed == @rules.remove(index).real()
}

// Removes any number of the rules, in any order.
fn Rig.remove_many(edit self, edit rng: Rng) {
  var leaving = List<RuleId>(), expected = List<Rule<2>>()
  count = rng.between(0, @ids.size)
  for _ in 0..count {
    index = rng.below(@ids.size)
    leaving.push(@ids.remove(index))
    expected.push(@rules.remove(index).real())
  }

  (rows_before, writes) = (@ids.map(id => @table.row_of(id)), @recorded.chip.writes)
  removed = with Registers = edit @recorded { @table.remove_many(leaving) }
  expect removed == expected and @recorded.chip.writes == writes + leaving.size
  expect @ids.map(id => @table.row_of(id)) == rows_before
}

// Changes some parts of a rule, and perhaps none. The checks tell rules apart by their actions, so
// a rule gets a new one whenever its pattern or priority changes.
fn Rig.replace(edit self, index: Size, edit rng: Rng) {
  var changed = @random_rule(edit rng)
  if rng.chance(0.5) { changed.text = @rules[index].text }
  if rng.chance(0.5) { changed.priority = @rules[index].priority }
  if rng.chance(0.1) { changed = @rules[index] }

  with Registers = edit @recorded { @table.replace(@ids[index], changed.real()) }
  @rules[index] = changed
}

fn Rig.checked_change(edit self, edit rng: Rng) {
  before = copy @rules
  @change(edit rng)
  watch.check_change(edit @recorded, before, @rules)
}

test "after every write, each packet gets the old answer or the new one" (seed: u32) {
  var rng = random.new(seed)
  var rig = Rig.new(rng.between(2, 14))
  for _ in 0..40 { rig.checked_change(edit rng) }

  expect rig.table.size() == rig.rules.size
  for index, id in rig.ids {
    expect rig.table.get(id) == rig.rules[index].real()
    expect rig.table.row_of(id) is some(row)
      and watch.holds_whole(rig.recorded.chip.rows[row], rig.rules[index])
  }
}

test "a full table refuses a rule, and writes nothing" with Registers = SimulatedChip<1>.new(3) {
  var table = Table<1>.open()
  first = table.insert(rule("0", priority: 1))
  _ = table.insert(rule("1", priority: 1))
  writes = Registers.writes
  expect table.insert(rule("*", priority: 2)) fails Full { capacity: 2 }
  expect Registers.writes == writes

  _ = table.remove(first)
  expect table.insert(rule("*", priority: 2)) succeeds
}

test "a refusal says what was wrong" with Registers = SimulatedChip<1>.new(3) {
  (first, second, third) = (rule("1", 3, 1), rule("*1", 2, 2), rule("**1", 1, 3))
  var table = table_of([first, second])
  expect table.insert(third) fails e and "{e}" == "the table is full, with 2 rules"
  expect table.replace(RuleId(7), third) fails e and "{e}" == "rule 7 isn't in the table"
  expect table.remove_many(ids_of([1, 1])) fails e and "{e}" == "rule 1 is named twice"
}

test "a removed rule's id finds nothing" with Registers = SimulatedChip<1>.new(2) {
  var table = Table<1>.open()
  removed = table.insert(rule("0", priority: 1))
  _ = table.remove(removed)
  _ = table.insert(rule("1", priority: 1))
  writes = Registers.writes
  expect table.remove(removed) is none and table.get(removed) is none
  expect table.replace(removed, rule("0", priority: 1)) fails UnknownRule { .. }
  expect Registers.writes == writes and table.size() == 1
}

// 10.0.0.0/8, 11.0.0.0/8, 12.0.0.0/8 and a default.
const four_rules: List<Rule<1>> = [
  rule("00001010", priority: 8, action: 1),
  rule("00001011", priority: 8, action: 2),
  rule("00001100", priority: 8, action: 3),
  rule("*", priority: 0, action: 9),
]

fn table_of(rules: [Rule<1>]) -> Table<1> {
  var table = Table<1>.open()
  for each in rules { _ = table.insert(each) }
  table
}

fn ids_of(numbers: [Int]) -> List<RuleId> { numbers.map(number => RuleId(number)) }

test "several rules are removed with a write each, and returned in the order given"
    with Registers = SimulatedChip<1>.new(8) {
  var table = table_of(four_rules)
  staying = ids_of([1, 3])
  (rows_before, writes, moves) =
    (staying.map(id => table.row_of(id)), Registers.writes, table.moves)

  expect table.remove_many(ids_of([2, 0])) == [four_rules[2], four_rules[0]]
  expect Registers.writes == writes + 2 and table.moves == moves
  expect Registers.lookup([0x0a00_0001]) == 9 and Registers.lookup([0x0c00_0001]) == 9
  expect Registers.lookup([0x0b00_0001]) == 2
  expect table.list().entries.map(entry => entry.id) == staying and Int(table.list().next_id) == 4
  expect staying.map(id => table.row_of(id)) == rows_before
}

test "a removal of several is refused for its first wrong id, and does nothing"
    with Registers = SimulatedChip<1>.new(8) {
  var table = table_of(four_rules)
  (listing, writes) = (table.list(), Registers.writes)

  expect table.remove_many(ids_of([0, 7, 1])) fails UnknownRule { id } and Int(id) == 7
  expect table.remove_many(ids_of([7, 7])) fails UnknownRule { id } and Int(id) == 7
  expect table.remove_many(ids_of([7, 0, 0])) fails UnknownRule { id } and Int(id) == 7
  expect table.remove_many(ids_of([1, 0, 1])) fails RepeatedRule { id } and Int(id) == 1
  expect table.remove_many(ids_of([0, 0, 7])) fails RepeatedRule { id } and Int(id) == 0
  expect table.remove_many(ids_of([2, -1])) fails UnknownRule { id } and Int(id) == -1
  expect table.remove_many(ids_of([0, 1, 1, 0])) fails RepeatedRule { id } and Int(id) == 1
  expect table.remove_many(ids_of([0, 7, 0])) fails UnknownRule { id } and Int(id) == 7
  expect Registers.writes == writes and table.list() == listing

  _ = table.remove(RuleId(0))
  expect table.remove_many(ids_of([1, 0])) fails UnknownRule { id } and Int(id) == 0
  expect Registers.writes == writes + 1 and Registers.lookup([0x0b00_0001]) == 2
}

test "removing no rules writes nothing, in an empty table or a full one"
    with Registers = SimulatedChip<1>.new(5) {
  var table = table_of(four_rules[..each(0, 4)])
  (listing, writes) = (table.list(), Registers.writes)
  expect table.remove_many([]).is_empty()
  expect Registers.writes == writes and table.list() == listing
}

test "a full table can be emptied in one call, and filled again at once"
    with Registers = SimulatedChip<1>.new(4) {
  var table = table_of(four_rules[..3])
  writes = Registers.writes

  _ = table.remove_many(ids_of([1, 2, 0]))
  expect Registers.writes == writes + 3 and not Registers.rows.any(row => row.is_enabled())
  expect table.scrub(4).is_empty() and Registers.writes == writes + 3
  expect four_rules[..3].map(each => table.insert(each)) == ids_of([3, 4, 5])
  expect table.insert(four_rules[3]) fails Full { capacity: 3 }
}

test "rules whose ids are far apart are removed in one call"
    with Registers = SimulatedChip<1>.new(8) {
  ids = ids_of([7, 5_000_000_000])
  wanted = List.filled_by(2, index => Entry { id: ids[index], rule: four_rules[index] })
  var table = Table<1>.resume(wanted, RuleId(5_000_000_001))
  writes = Registers.writes

  expect table.remove_many(ids) == four_rules[..2] and Registers.writes == writes + 2
  expect Int(table.insert(four_rules[2])) == 5_000_000_001
}

test "no packet falls through to a rule that's leaving in the same call" {
  var rig = Rig.new(8)
  for priority in [2, 0, 3, 1] {
    added = ModelRule { text: "*****", priority, action: u32(priority) }
    rig.ids.push(with Registers = edit rig.recorded { rig.table.insert(added.real()) })
  }

  rig.recorded.history.clear()
  leaving = each([0, 2, 3], [0, 3, 2], [2, 0, 3], [2, 3, 0], [3, 0, 2], [3, 2, 0])
  _ = with Registers = edit rig.recorded { rig.table.remove_many(leaving.map(at => rig.ids[at])) }
  expect rig.recorded.history.map(chip => chip.lookup([0, 0]) else panic("a rule stays"))
    == [3, 3, 0]
}

test "a list has the rules by id and the next id, and doesn't touch the chip"
    with Registers = SimulatedChip<1>.new(4) {
  var table = Table<1>.open()
  expect table.list() == Listing<1> { entries: [], next_id: RuleId(0) }

  ids = [1, 2, 3].map(priority => table.insert(rule("*", priority)))
  table.replace(ids[0], rule("1", priority: 0, action: 7))
  _ = table.remove(ids[2])
  accesses = Registers.reads + Registers.writes
  Listing { entries: listed, next_id } = table.list()
  expect listed.map(entry => (Int(entry.id), entry.rule))
    == [(0, rule("1", 0, 7)), (1, rule("*", 2))]
  expect Int(next_id) == 3 and Registers.reads + Registers.writes == accesses
}

test "a small change is made in place" with Registers = SimulatedChip<1>.new(4) {
  var table = Table<1>.open()
  id = table.insert(rule("10", priority: 5, action: 1))
  _ = table.insert(rule("*", priority: 0, action: 2))
  writes = Registers.writes

  table.replace(id, rule("10", priority: 6, action: 1))
  expect Registers.writes == writes
  table.replace(id, rule("10", priority: 6, action: 3))
  expect Registers.writes == writes + 1 and Registers.lookup([0x8000_0000]) == 3
  table.replace(id, rule("11", priority: 6, action: 3))
  expect Registers.writes == writes + 2 and Registers.lookup([0x8000_0000]) == 2
  expect Registers.lookup([0xc000_0000]) == 3 and table.get(id) == rule("11", 6, 3)
}

test "a rule that keeps its action can change its pattern or its priority" (seed: u32) {
  var rng = random.new(seed), rig = Rig.new(8)
  for _ in 0..30 {
    rig.checked_change(edit rng)
    if rig.rules.is_empty() { continue }
    index = rng.below(rig.rules.size)
    before = copy rig.rules
    changed = random_rule(edit rng, before[index].action)
    with Registers = edit rig.recorded { rig.table.replace(rig.ids[index], changed.real()) }
    rig.rules[index] = changed
    watch.check_answers(rig.recorded, before, rig.rules, packets)
    rig.recorded.history.clear()
  }
}

test "the older rule wins a tie, and priorities can be any number"
    with Registers = SimulatedChip<1>.new(5) {
  var table = Table<1>.open()
  _ = table.insert(rule("*", priority: Int.min_value(), action: 1))
  _ = table.insert(rule("1", priority: Int.max_value(), action: 2))
  _ = table.insert(rule("11", priority: Int.max_value(), action: 3))
  _ = table.insert(rule("0", priority: Int.min_value(), action: 4))
  expect Registers.lookup([0xffff_ffff]) == 2 and Registers.lookup([0]) == 1
}

test "opening a chip clears it, and exposes no hidden rule on the way" (seed: u32) {
  var rng = random.new(seed), rig = Rig.new(8)
  for _ in 0..8 { rig.change(edit rng) }
  rig.recorded.history.clear()

  _ = with Registers = edit rig.recorded { Table<2>.open() }
  watch.check_change(edit rig.recorded, rig.rules, [])
}

test "a chip with another key width is refused" with Registers = SimulatedChip<1>.new(8) {
  expect Table<2>.open() fails WrongChip { row_count: 8, key_words: 1 }
}

test "a chip with no row to spare is refused" {
  with Registers = SimulatedChip<1>.new(each(0, 1)) {
    expect Table<1>.open() fails WrongChip { .. }
  }
}

// Flips bits in up to four registers of a row. They're mostly bits that the test's packets use.
fn Rig.corrupt(edit self, row: Size, edit rng: Rng) {
  registers: [Register; 6] = [:value(0), :value(1), :care(0), :care(1), :action, :enable]
  for register in rng.sample(registers, rng.between(1, 4)) {
    mask: u32 = if rng.chance(0.8) { 0xc000_0001 } else { 0xffff_ffff }
    @recorded.chip.corrupt(row, register, u32.wrap(rng.next()) & mask)
  }
}

fn Rig.scrub(edit self, row_count: Size) -> List<Size> {
  with Registers = edit @recorded { @table.scrub(row_count) }
}

test "during a repair, each packet gets the corrupt answer or the right one" (seed: u32) {
  var rng = random.new(seed)
  row_count = rng.between(2, 12)
  var rig = Rig.new(row_count)
  for _ in 0..20 {
    rig.change(edit rng)
    rig.recorded.history.clear()
    row = rng.below(row_count)
    rig.corrupt(row, edit rng)
    damaged = copy rig.recorded.chip

    expect rig.scrub(row_count) == if rig.recorded.history.is_empty() { [] } else { [row] }
    for chip in rig.recorded.history {
      for packet in packets {
        key = key_of(packet)
        expect [damaged.lookup(key), answer(rig.rules, packet)].has(chip.lookup(key))
      }

      // Apart from the corrupt row, for as long as it's untouched, every enabled row is whole.
      var rest = copy chip
      if chip.rows[row] == damaged.rows[row] and chip.rows[row].is_enabled() {
        rest.corrupt(row, :enable, 1)
      }

      check_rows(rest, rig.rules)
    }

    rig.recorded.history.clear()
    watch.check_change(edit rig.recorded, rig.rules, rig.rules)
  }
}

fn Rig.packets_matching(self, row: Size) -> List<Text> {
  contents = @recorded.chip.rows[row]
  packets.filter(packet => contents.is_enabled() and contents.matches(key_of(packet)))
}

test "corruption amid changes spares other packets, and one pass repairs it all" (seed: u32) {
  var rng = random.new(seed)
  row_count = rng.between(2, 12)
  var rig = Rig.new(row_count), affected = Set<Text>()
  for step in 1..=60 {
    if rng.chance(0.3) {
      row = rng.below(row_count)
      affected.extend(rig.packets_matching(row))
      rig.corrupt(row, edit rng)
      affected.extend(rig.packets_matching(row))
    }

    before = copy rig.rules
    is_full_pass = step % 10 == 0
    if is_full_pass {
      _ = rig.scrub(row_count)
    } else if rng.chance(0.3) {
      _ = rig.scrub(rng.below(3))
    } else {
      rig.change(edit rng)
    }

    watch.check_answers(
      rig.recorded,
      before,
      rig.rules,
      packets.filter(packet => not affected.has(packet)),
    )
    rig.recorded.history.clear()
    if is_full_pass {
      watch.check_change(edit rig.recorded, rig.rules, rig.rules)
      expect rig.scrub(row_count).is_empty() and rig.recorded.history.is_empty()
      affected.clear()
    }
  }
}

// A prefix with one of two priorities, which have nothing to do with its length.
fn random_prefix(edit rng: Rng) -> Rule<1> {
  length = rng.between(12, 18)
  pattern = Pattern<1>.anything().with_field(0, length, u32(rng.below(1 << length)))
  Rule { pattern, priority: Int(rng.chance(0.1)), action: 0 }
}

test "a repair is safe at each write in a table that has a tree and a stretch" {
  set_time_limit(120s)
  var rng = random.new(each(1, 2))
  var checked = CheckedTable<1>.open(8000, edit rng)
  checked.checked.is_thorough = false
  while checked.table.layout.forest.is_empty() {
    checked.insert(random_prefix(edit rng))
    checked.replace_any(random_prefix(edit rng), edit rng)
  }

  checked.checked.is_thorough = true
  var moving_repairs = 0
  for _ in 0..40 {
    checked.insert(random_prefix(edit rng))
    has_both =
      not checked.table.layout.forest.is_empty() and checked.table.layout.stretches.open_slots != 0
    moves = checked.table.moves
    id = checked.checked.staying[rng.below(checked.size())].id
    checked.corrupt_and_repair(checked.table.row_of(id) else panic("the rule is in the table"))
    moving_repairs += Int(has_both and checked.table.moves > moves)
  }

  checked.check_all(edit rng)
  expect moving_repairs >= 5
}

test "scrubbing goes on from where it stopped, and one bad register takes one write"
    with Registers = SimulatedChip<1>.new(5) {
  var table = Table<1>.open()
  id = table.insert(rule("10", priority: 1, action: 6))
  expect table.row_of(id) == 0
  Registers.write(0, :action, 7)
  Registers.write(2, :enable, 1)
  writes = Registers.writes

  expect table.scrub(2) == [0] and table.scrub(0).is_empty() and table.scrub(2) == [2]
  expect Registers.writes == writes + 2 and table.moves == 0
  Registers.write(0, :action, 7)
  expect table.scrub(2) == [0]
}

// Inserts a rule in the first row of four, and then flips some bits that can't affect any packet.
fn table_with_harmless_flips(edit chip: SimulatedChip<1>) -> Table<1> {
  table = with Registers = edit chip { table_of([rule("10", priority: 1, action: 6)]) }
  expect table.row_of(RuleId(0)) == 0
  chip.corrupt(0, :value(0), 1)
  chip.corrupt(0, :enable, 2)
  chip.corrupt(3, :action, 0x55)
  table
}

// Returns the rows that were reported, and the number of writes.
fn read_back(edit table: Table<1>, edit chip: SimulatedChip<1>, count: Size) -> (List<Size>, Int) {
  writes = chip.writes
  reported = with Registers = edit chip { table.scrub(count) }
  (reported, chip.writes - writes)
}

test "reading back reports just the corruption that's still there, from where it last stopped" {
  var chip = SimulatedChip<1>.new(4)
  var table = table_with_harmless_flips(edit chip)
  expect read_back(edit table, edit chip, 4) == ([], 0)

  // A change mends this row before it's read back.
  chip.corrupt(0, :action, 1)
  writes = chip.writes
  with Registers = edit chip { table.replace(RuleId(0), rule("10", priority: 1, action: 8)) }
  expect chip.writes == writes + 1
  expect read_back(edit table, edit chip, 4) == ([], 0) and chip.lookup([0x8000_0000]) == 8

  // Ten rows go round the chip more than twice, and stop before row 2.
  chip.corrupt(1, :enable, 1)
  expect read_back(edit table, edit chip, 10) == ([1], 1)
  chip.corrupt(0, :action, 1)
  chip.corrupt(2, :enable, 1)
  expect read_back(edit table, edit chip, 4) == ([2, 0], 2)

  // A resumed table starts at the first row again.
  listing = table.list()
  var resumed = with Registers = edit chip { Table<1>.resume(listing.entries, listing.next_id) }
  chip.corrupt(0, :action, 1)
  expect resumed.moves == 0 and read_back(edit resumed, edit chip, 1) == ([0], 1)
}

// Returns the number of moves that it takes to fill a chip with rules that all overlap.
fn moves_to_load(priorities: [Int], spare_rows: Size = 1) -> Int {
  with Registers = SimulatedChip<1>.new(priorities.size + spare_rows) {
    var table = Table<1>.open()
    for priority in priorities { _ = table.insert(rule("*", priority)) }
    table.moves
  }
}

test "rules that arrive sorted take at most a move each, even if they all overlap" {
  rising = List.filled_by(200, number => number)
  expect moves_to_load(rising.reversed()) == 0
  expect moves_to_load(rising) < 200
  expect moves_to_load([-1] + rising.reversed()) == 1
}

test "a sorted load takes few moves though the table has some rules already" {
  falling = List.filled_by(1000, number => 1000 - number)
  expect moves_to_load([700, 200, 900, 400, 800] + falling, spare_rows: 1000) < 2000
}

shared port SharedRig = Rig { make_change, damage_and_scrub, finish }

fn Rig.make_change(edit self, seed: Int) fails Full | UnknownRule | RepeatedRule {
  var rng = random.new(seed)
  @change(edit rng)
}

fn Rig.damage_and_scrub(edit self, seed: Int) {
  var rng = random.new(seed)
  @corrupt(rng.below(@recorded.chip.rows.size), edit rng)
  _ = @scrub(2)
}

fn Rig.finish(edit self) {
  _ = @scrub(@recorded.chip.rows.size)
  @recorded.history.clear()
  watch.check_change(edit @recorded, @rules, @rules)
}

test "several tasks can change a table while another scrubs it" with SharedRig = Rig.new(8) {
  simulate(only: [], () => {
    _ = tasks.map_index(4, task => {
      for step in 0..10 {
        _ = tasks.sleep(1ms)
        seed = 10 * task + step
        if task == 0 { SharedRig.damage_and_scrub(seed) } else { SharedRig.make_change(seed) }
      }
    })
  })

  SharedRig.finish()
}

test "a sorted load gets back the holes that it left, in few moves and with no wrong answer" {
  step = each(-1, 1)
  var rig = Rig.new(49)
  for number in 0..48 {
    before = copy rig.rules
    text = if number % 8 == 7 { "*****" } else { packets[number % 32][..] }
    rig.rules.push(ModelRule { text, priority: step * number, action: u32(number) })
    _ = with Registers = edit rig.recorded { rig.table.insert(rig.rules[number].real()) }
    watch.check_change(edit rig.recorded, before, rig.rules)
  }

  expect 0 < rig.table.moves <= 48 * 4 / 3
}

test "no write of sliding rules aside gives a packet a wrong answer" {
  set_time_limit(120s)
  step = each(-1, 0, 1)
  var rng = random.new(1), rig = Rig.new(100), slides_ended = 0
  for number in 0..60 {
    before = copy rig.rules
    var added = rig.random_rule(edit rng)
    if rng.chance(0.8) { added.text = "*****" }
    added.priority = if number < 20 { rng.below(1000) } else { 500 + step * number }
    debt = rig.table.layout.congestion.debt
    _ = with Registers = edit rig.recorded { rig.table.insert(added.real()) }
    rig.rules.push(added)
    watch.check_change(edit rig.recorded, before, rig.rules)
    slides_ended += Int(debt > 10 and rig.table.layout.congestion.debt == 0)
  }

  expect slides_ended > 0
}

// Adds rules that all overlap, in order and at one place, until a slide is left unfinished.
fn start_a_long_slide(edit table: Table<1>) -> List<RuleId> {
  var ids =
    List.filled_by(1500, number => table.insert(rule(number.to_radix(2, 11), -1000 * number)))
  var priority = -350_001
  while not table.layout.is_sliding() {
    ids.push(table.insert(rule("*", priority)))
    priority -= 1
  }

  ids
}

test "only a change that needs a row goes on with a slide"
    with Registers = SimulatedChip<1>.new(3000) {
  var table = Table<1>.open()
  ids = start_a_long_slide(edit table)
  (moves, writes) = (table.moves, Registers.writes)

  expect table.scrub(3000).is_empty() and Registers.writes == writes
  expect table.remove(ids[10]) is not none and Registers.writes == writes + 1
  table.replace(ids[0], rule("0".repeat(11), priority: 0, action: 7))
  expect Registers.writes == writes + 2 and table.layout.is_sliding()
  _ = table.remove_many(ids[20..23])
  expect Registers.writes == writes + 5 and table.layout.is_sliding()

  _ = table.insert(rule("1".repeat(11), priority: 0))
  expect table.moves == moves + 500
}

test "a table that's emptied during a slide takes a sorted load as a new one does"
    with Registers = SimulatedChip<1>.new(3000) {
  var table = Table<1>.open()
  for id in start_a_long_slide(edit table) { _ = table.remove(id) }
  moves = table.moves
  for number in 0..2999 { _ = table.insert(rule("*", priority: -800_000 - number)) }
  expect table.moves == moves
}

test "a route takes over the row of one with its length and next hop, in two writes"
    with Registers = SimulatedChip<1>.new(1024) {
  var table = Table<1>.open(), ids = List<RuleId>()
  for number in 0..800 {
    length = 12 + number % 2
    ids.push(table.insert(rule(number.to_radix(2, 12).pad_end(length, '0'), length, u32(number))))
  }

  row = table.row_of(ids[301])
  for number in [101, 301, 501] { _ = table.remove(ids[number]) }
  writes = Registers.writes
  id = table.insert(rule("1".repeat(13), priority: 13, action: 301))
  expect table.row_of(id) == row and Registers.writes == writes + 2
}

test "a key may have no bits" with Registers = SimulatedChip<0>.new(600) {
  var table = Table<0>.open()
  for number in 0..100 {
    _ = table.insert(Rule {
      pattern: Pattern<0>.anything(),
      priority: number * 7 % 100,
      action: u32(number),
    })
  }

  expect Registers.lookup([]) == 57
}

import random { Rng }
import sim
import tasks
import ./bench/switch { Switch }
import ./registers { Register }
import ./samples { random_text, rule }
import ./simulator { SimulatedChip }
import ./test/support/recorded_chip { RecordedChip }
import ./test/support/resumed_chip { ResumedChip }

// The tests' patterns mostly care about just the first six bits, so these are all that matter.
const every_packet: List<[u32; 1]> = List.filled_by(64, bits => [u32(bits) << 26])

fn route(address: u32, length: Size, action: u32) -> Rule<1> {
  pattern = Pattern<1>.anything().with_field(0, length, u32(u64(address) >> (32 - length)))
  Rule { pattern, priority: length, action }
}

const three_routes: List<Rule<1>> = [
  route(0x0a00_0000, 8, 1),
  route(0, 0, 9),
  route(0x0a01_0000, 16, 2),
]

fn entry(id: Int, rule: Rule<1>) -> Entry<1> { Entry { id: RuleId(id), rule } }

// Gives the rules consecutive ids, and the next id is the one after those.
fn listing(first_id: Int, rules: [Rule<1>]) -> Listing<1> {
  Listing {
    entries: List.filled_by(rules.size, index => entry(first_id + index, rules[index])),
    next_id: RuleId(first_id + rules.size),
  }
}

fn chip_with(row_count: Size, rules: [Rule<1>]) -> SimulatedChip<1> {
  Switch<1>.load(row_count, rules).chip
}

// Few patterns, priorities and actions, so there are many ties and twins.
fn random_rule(edit rng: Rng, width: Size) -> Rule<1> {
  rule(random_text(edit rng, width, 0.5), rng.between(-3, 3), u32(rng.below(3)))
}

// Inserts three routes, and removes the last.
fn table_of_two_routes() -> Table<1> {
  var table = Table<1>.open()
  ids = three_routes.map(each => table.insert(each))
  _ = table.remove(ids[2])
  table
}

test "a table is resumed from its own list, with its rows and ids and without a write"
    with Registers = SimulatedChip<1>.new(8) {
  first = table_of_two_routes()
  saved = first.list()
  expect saved.entries.map(each => Int(each.id)) == [0, 1] and Int(saved.next_id) == 3

  writes = Registers.writes
  var table = Table<1>.resume(saved.entries, saved.next_id)
  expect saved.entries.all(each => table.row_of(each.id) == first.row_of(each.id))
  expect table.remove(RuleId(2)) is none and Registers.writes == writes

  expect Int(table.insert(three_routes[2])) == 3
  later_writes = Registers.writes
  expect table.scrub(8).is_empty() and Registers.writes == later_writes
}

test "a bad list or a wrong chip is refused, and nothing is written"
    with Registers = SimulatedChip<1>.new(8) {
  _ = table_of_two_routes()
  (network, default) = (three_routes[0], three_routes[1])
  writes = Registers.writes

  eight = listing(0, List.filled(8, default))
  expect Table<1>.resume(eight.entries, eight.next_id) fails TooManyRules { count: 8, capacity: 7 }
  expect Table<1>.resume([entry(1, network), entry(1, default)], RuleId(3)) fails :repeated(_)
  expect Table<1>.resume([entry(-1, network)], RuleId(3)) fails :negative(_)
  expect Table<1>.resume([entry(3, network)], RuleId(3)) fails :not_below_next(_)
  expect Table<1>.resume([], RuleId(-1)) fails :negative_next
  expect Table<4>.resume([], RuleId(3)) fails WrongChip { row_count: 8, key_words: 1 }

  far = 5_000_000_000
  var table = Table<1>.resume([entry(7, network), entry(far, default)], RuleId(far + 1))
  expect Registers.writes == writes and table.get(RuleId(far)) == default
  expect Int(table.insert(three_routes[2])) == far + 1
}

test "a chip with no row to spare can't be resumed" {
  with Registers = SimulatedChip<1>.new(each(0, 1)) {
    expect Table<1>.resume([], RuleId(0)) fails WrongChip { .. }
  }
}

test "each rule that's left out takes one write, and the others take none" (seed: u32) {
  var rng = random.new(seed)
  (row_count, width) = (rng.between(2, 40), rng.between(1, 6))
  rules = List.filled_by(rng.below(row_count), _ => random_rule(edit rng, width))
  var wanted = listing(0, rules), chance_of_staying = [1.0, 0.6][rng.below(2)]
  wanted.entries.retain(_ => rng.chance(chance_of_staying))
  rng.shuffle(edit wanted.entries)

  var chip = ResumedChip.new(chip_with(row_count, rules), every_packet)
  _ = chip.resume(wanted)
  expect chip.writes() == rules.size - wanted.entries.size
}

// Each key's answers, from before the latest resume and after each of its writes, without repeats.
fn answers_seen(before: SimulatedChip<1>, chip: ResumedChip<1>, key: u32) -> List<u32?> {
  var answers = ([before] + chip.history).map(state => state.lookup([key]))
  answers.dedup()
  answers
}

test "routes come and go as one change" {
  before = chip_with(8, three_routes)
  var chip = ResumedChip.new(before, [])
  entries: List<Entry<1>> = [
    entry(1, three_routes[1]),
    entry(3, route(0x0a01_0200, 23, 4)),
    entry(4, route(0x0a01_0200, 24, 5)),
  ]

  _ = chip.resume(Listing { entries, next_id: RuleId(5) })
  expect answers_seen(before, chip, 0x0a01_0203) == [2, 5]
  expect answers_seen(before, chip, 0x0a01_0303) == [2, 4]
  expect answers_seen(before, chip, 0x0a01_0909) == [2, 9]
  expect answers_seen(before, chip, 0x0a02_0001) == [1, 9]
  expect answers_seen(before, chip, 0x0b00_0001) == [9]
  expect chip.chip.rows.count(row => row.is_enabled()) == 3
}

test "priorities are turned around as one change, and the lower id wins a tie" {
  first = chip_with(16, [rule("*", 3, 1), rule("*", 2, 2), rule("*", 1, 3)])
  var chip = ResumedChip.new(first, every_packet)
  _ = chip.resume(listing(0, [rule("*", 1, 1), rule("*", 2, 2), rule("*", 3, 3)]))
  expect answers_seen(first, chip, 0) == [1, 3]

  second = copy chip.chip
  var tied = listing(0, [rule("*", 5, 1), rule("*", 5, 2), rule("*", 5, 3)])
  tied.entries.reverse()
  _ = chip.resume(tied)
  expect answers_seen(second, chip, 0) == [3, 1]
}

// Every two of these six overlap.
const old_rules: List<Rule<1>> = [rule("1", 3, 1), rule("*1", 2, 2), rule("**1", 1, 3)]
const new_rules: List<Rule<1>> = [rule("***1", 3, 4), rule("****1", 2, 5), rule("*****1", 1, 6)]

test "too few rows are refused, with the rules that need one" {
  wanted = listing(3, new_rules)
  var chip = ResumedChip.new(chip_with(4, old_rules), every_packet)
  expect chip.resume(wanted) fails TooFewRows { ids } and ids.map(id => Int(id)) == [3, 4, 5]
  expect chip.writes() == 0

  _ = chip.resume(listing(6, []))
  expect chip.writes() == 3

  var roomy = ResumedChip.new(chip_with(8, old_rules), every_packet)
  expect roomy.resume(wanted) succeeds
}

test "a resume gives the first refusal that applies, and says what was wrong"
    with Registers = chip_with(4, old_rules) {
  [first, second, third] = new_rules else panic("there are three")
  writes = Registers.writes

  too_many = [entry(3, first), entry(3, first), entry(4, second), entry(5, third)]
  expect Table<1>.resume(too_many, RuleId(6)) fails e
    and "{e}" == "the list has 4 rules, but the table only holds 3"
  expect Table<1>.resume([entry(3, first), entry(3, second), entry(5, third)], RuleId(6)) fails e
    and "{e}" == "id 3 is repeated"
  expect Table<1>.resume(too_many[1..], RuleId(6)) fails e
    and "{e}"
      == "there are too few rows to make the change safely, with 3 rules that need a new one"
  expect Registers.writes == writes
}

// This one outlives a call that panics.
shared type SharedChip { chip: SimulatedChip<1> }

SharedChip is Registers {
  fn row_count(self) -> Size { @chip.rows.size }

  fn key_words(self) -> Size { 1 }

  fn read(edit self, row: Size, register: Register) -> u32 {
    with Registers = edit @chip { Registers.read(row, register) }
  }

  fn write(edit self, row: Size, register: Register, contents: u32) {
    with Registers = edit @chip { Registers.write(row, register, contents) }
  }
}

fn use_the_last_id() -> Table<1> {
  var table = Table<1>.resume([], RuleId(Int.max_value() - 1))
  expect Int(table.insert(old_rules[0])) == Int.max_value() - 1
  expect Int(table.list().next_id) == Int.max_value()
  table
}

test "once the ids have run out, an insert panics and writes nothing"
    with Registers = SharedChip { chip: SimulatedChip<1>.new(4) } {
  var expected = SimulatedChip<1>.new(4)
  _ = with Registers = edit expected { use_the_last_id() }

  sim.allow_panics(1)
  expect tasks.isolated(() => {
    var table = use_the_last_id()
    table.insert(old_rules[1])
  }) fails tasks.StopReport { reason: :panic, .. }

  expect Registers.chip.writes == expected.writes and Registers.chip.rows == expected.rows
}

test "a changed action takes one write" {
  var chip = ResumedChip.new(chip_with(4, three_routes), [])
  var wanted = listing(0, three_routes)
  wanted.entries[each(0..3)].rule.action = 7
  _ = chip.resume(wanted)
  expect chip.writes() == 1
}

// Makes a chip whose rows are just as given, in order or not.
fn chip_of(rows: [Rule<1>?]) -> SimulatedChip<1> {
  var chip = SimulatedChip<1>.new(rows.size)
  for row, contents in rows {
    held = contents else continue
    chip.corrupt(row, :value(0), held.pattern.value[0])
    chip.corrupt(row, :care(0), held.pattern.care[0])
    chip.corrupt(row, :action, held.action)
    chip.corrupt(row, :enable, 1)
  }

  chip
}

test "a stray row between two unrelated rules moves neither" {
  (low, high) = (rule("0", 1, 1), rule("1", 5, 2))
  var chip = ResumedChip.new(chip_of([low, rule("*", 0, 3), high, none, none]), every_packet)
  table = chip.resume(listing(0, [low, high, rule("*", 0, 4)]))
  expect table.row_of(RuleId(0)) == 0 and table.row_of(RuleId(1)) == 2 and table.moves == 0
}

test "two rules that a stale row links one way can be linked the other way by a new one" {
  (low, high) = (rule("0", 1, 1), rule("1", 5, 2))
  var chip = ResumedChip.new(chip_of([low, rule("**0", 0, 3), high, none, none]), every_packet)
  expect chip.resume(listing(0, [low, high, rule("*1", 3, 4)])) succeeds
}

test "a full table that was left in the middle of a move can have one rule changed" {
  (first, second, third) = (rule("1", 3, 1), rule("*1", 2, 2), rule("**1", 1, 3))
  var chip = ResumedChip.new(chip_of([first, second, second, third]), every_packet)
  var wanted = listing(0, [first, second, third])
  wanted.entries[each(0..3)].rule = rule(each("1", "*1", "*0*1"), each(0, 2, 4), each(2, 7))
  expect chip.resume(wanted) succeeds
}

test "a half-finished replacement is resumed with either version, but not with a third" {
  (before, after) = (old_rules[2], rule("***1", 1, 4))
  left = chip_of([old_rules[0], old_rules[1], before, after])
  for version in [before, after] {
    var chip = ResumedChip.new(left, every_packet)
    _ = chip.resume(listing(0, old_rules[..2] + [version]))
    expect chip.writes() == 1
  }

  var refused = ResumedChip.new(left, every_packet)
  expect refused.resume(listing(0, old_rules[..2] + [rule("****1", 1, 5)])) fails TooFewRows { .. }
  expect refused.writes() == 0
}

test "a full table's priorities can all be changed" {
  rules = List.filled_by(5, bit => rule("*".repeat(bit) + "1", -bit, u32(bit)))
  var chip = ResumedChip.new(chip_with(6, rules), every_packet)
  expect chip.resume(listing(0, rules.map(each => Rule {
    ..each,
    priority: -each.priority,
  }))) succeeds
}

fn patterns_of(rules: [Rule<1>]) -> Set<(u32, u32)> {
  Set.of(rules.map(each => (each.pattern.value[0], each.pattern.care[0])))
}

test "any chip is resumed with any list, unless it's short of rows for the new patterns" (
  seed: u32,
) {
  var rng = random.new(seed)
  (row_count, width, fullness) = (rng.between(2, 24), rng.between(1, 6), 0.5 + rng.float())
  held = List.filled_by(row_count, _ => if rng.chance(fullness) {
    some(random_rule(edit rng, width))
  } else {
    none
  })

  (enabled, likeness) = (held.filter_map(contents => contents), rng.float())
  rules = List.filled_by(rng.below(row_count), index => {
    if enabled.get(index) is some(same) and rng.chance(likeness) {
      same
    } else {
      random_rule(edit rng, width)
    }
  })

  var chip = ResumedChip.new(chip_of(held), every_packet), wanted = listing(0, rules)
  _ = chip.resume(wanted) catch TooFewRows { ids } {
    expect chip.writes() == 0 and patterns_of(enabled + rules).size >= row_count

    wanted.entries.retain(each => not ids.has(each.id))
    var table = chip.resume(wanted)
    with Registers = copy chip.chip {
      for id in ids { expect table.insert(rules[Int(id)]) succeeds }
    }
  }

  _ = chip.resume(wanted)
  expect chip.writes() == 0
}

test "a rule whose priority has dropped is rewritten, and not all that a stale row links it to" {
  (dropped, stale, added) = (rule("00", 0, 1), rule("**0", 0, 2), rule("**1", 3, 3))
  others = [rule("01", 7, 4), rule("10", 6, 5), rule("11", 5, 6)]
  var chip = ResumedChip.new(
    chip_of([dropped, stale, others[0], others[1], others[2], none, none, none]),
    every_packet,
  )
  table = chip.resume(listing(0, [others[0], others[1], others[2], dropped, added]))
  expect [0, 1, 2].map(id => table.row_of(RuleId(id))) == [2, 3, 4] and table.moves == 0
}

test "no write of sliding rules aside for the missing ones gives a packet a wrong answer" {
  var rng = random.new(each(1, 2))
  rules = List.filled_by(150, rank => rule(random_text(edit rng, 6, 0.3), -rank, u32(rank)))
  var chip = ResumedChip.new(chip_with(200, rules[..40] + rules[110..]), every_packet)
  expect chip.resume(listing(0, rules)).moves > 40
}

test "a chip whose keys have no bits can be resumed" {
  var chip = ResumedChip<0>.new(SimulatedChip<0>.new(4), [[]])
  for step in [1, -1] {
    wanted = List.filled_by(3, id => {
      Entry {
        id: RuleId(id),
        rule: Rule { pattern: Pattern<0>.anything(), priority: step * id, action: u32(id) },
      }
    })

    _ = chip.resume(Listing { entries: wanted, next_id: RuleId(3) })
    expect chip.chip.lookup([]) == if step == 1 { 2 } else { 0 }
  }
}

const every_byte: List<[u32; 1]> = List.filled_by(256, bits => [u32(bits) << 24])

test "no write of sorting the table again gives a packet a wrong answer" {
  // Every two of these overlap, so chains would cost more than a sort.
  var rng = random.new(each(1, 2, 3))
  var rules = List.filled_by(113, number => {
    rule((128 + number).to_radix(2, 8).replace("0", "*"), -number, u32(number))
  })

  var chip = ResumedChip.new(chip_with(128, rules[..110]), every_byte)
  for edit each in rules { each.priority = rng.below(1000) }
  wanted = listing(0, rules[4..])
  expect chip.resume(wanted).moves <= 5 * rules.size
}

test "new rules go past a corrupt row to the free rows, and no packet gets a wrong answer" {
  var rng = random.new(1), numbers = List.filled_by(256, number => number)
  rng.shuffle(edit numbers)
  short = List.filled_by(8, number => rule(number.to_radix(2, 7), 7, 1))
  long = numbers[..170].map(number => rule(number.to_radix(2, 8), 8, u32(2 + number)))
  var before = chip_with(200, long[..100] + short)
  row = each(0, 50, 99, 103, 107)
  before.corrupt(row, :care(0), before.rows[row].care[0])

  var chip = ResumedChip.new(before, every_byte)
  expect chip.resume(listing(0, long + short)).moves <= 3 * 2 * short.size
}

// Returns a chip that's too full to widen two of its rules in one resume, and the table's list.
fn refuse_two_wider_rules(wider: [Rule<1>; 2]) -> (SimulatedChip<1>, Listing<1>) {
  rules = [rule("000", 5, 1), rule("110", 5, 2), rule("0", 5, 9)]
  var chip = ResumedChip.new(chip_with(4, rules), every_packet)
  expect chip.resume(listing(0, [wider[0], wider[1], rules[2]])) fails TooFewRows { ids }
    and ids == [RuleId(0), RuleId(1)]
  (chip.chip, listing(0, rules))
}

const wider_rules: [Rule<1>; 2] = [rule("00", 5, 1), rule("11", 5, 2)]

test "refused rules keep their ids and ties if they're resumed as they were, and then replaced" {
  (chip, as_it_was) = refuse_two_wider_rules(wider_rules)
  var recorded = RecordedChip { chip }
  with Registers = edit recorded {
    var table = Table<1>.resume(as_it_was.entries, as_it_was.next_id)
    for id, wider in wider_rules { table.replace(RuleId(id), wider) }
    expect table.list() == listing(0, [wider_rules[0], wider_rules[1], as_it_was.entries[2].rule])
  }

  expect not recorded.history.is_empty() and recorded.history.all(state => state.lookup([0]) == 1)
}

test "refused rules that are inserted again have new ids, and lose their ties" {
  var (chip, shorter) = refuse_two_wider_rules(wider_rules)
  shorter.entries.remove_range(0, 2)
  with Registers = edit chip {
    var table = Table<1>.resume(shorter.entries, shorter.next_id)
    expect [0, 1].map(index => Int(table.insert(wider_rules[index]))) == [3, 4]
  }

  expect chip.lookup([0]) == 9
}

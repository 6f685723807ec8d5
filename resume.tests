import random { Rng }
import ./samples { random_text, rule }
import ./simulator { SimulatedChip }
import ./test/support/resumed_chip { ResumedChip }

// The tests' patterns mostly care about just the first six bits, so these are all that matter.
const every_packet: List<[u32; 1]> = List.filled_by(64, bits => [u32(bits) << 26])

fn route(address: u32, length: Size, action: u32) -> Rule<1> {
  pattern = Pattern<1>.anything().with_field(0, length, u32(u64(address) >> (32 - length)))
  Rule { pattern, priority: length, action }
}

const three_routes: List<Rule<1>> = [
  route(0x0a00_0000, 8, 1),
  route(0, 0, 9),
  route(0x0a01_0000, 16, 2),
]

fn entry(id: Int, rule: Rule<1>) -> Entry<1> { Entry { id: RuleId(id), rule } }

// Gives the rules consecutive ids, and the next id is the one after those.
fn listing(first_id: Int, rules: [Rule<1>]) -> Listing<1> {
  Listing {
    entries: List.filled_by(rules.size, index => entry(first_id + index, rules[index])),
    next_id: RuleId(first_id + rules.size),
  }
}

fn chip_with(row_count: Size, rules: [Rule<1>]) -> SimulatedChip<1> {
  var chip = SimulatedChip<1>.new(row_count)
  with Registers = edit chip {
    var table = Table<1>.open()
    for each in rules { _ = table.insert(each) }
  }

  chip
}

// Few patterns, priorities and actions, so there are many ties and twins.
fn random_rule(edit rng: Rng, width: Size) -> Rule<1> {
  rule(random_text(edit rng, width, 0.5), rng.between(-3, 3), u32(rng.below(3)))
}

// Inserts three routes, and removes the last.
fn table_of_two_routes() -> Table<1> {
  var table = Table<1>.open()
  ids = three_routes.map(each => table.insert(each))
  _ = table.remove(ids[2])
  table
}

test "a table is resumed from its own list, with its rows and ids and without a write"
    with Registers = SimulatedChip<1>.new(8) {
  first = table_of_two_routes()
  saved = first.list()
  expect saved.entries.map(each => Int(each.id)) == [0, 1] and Int(saved.next_id) == 3

  writes = Registers.writes
  var table = Table<1>.resume(saved.entries, saved.next_id)
  expect saved.entries.all(each => table.row_of(each.id) == first.row_of(each.id))
  expect table.remove(RuleId(2)) is none and Registers.writes == writes

  expect Int(table.insert(three_routes[2])) == 3
  later_writes = Registers.writes
  expect table.scrub(8).is_empty() and Registers.writes == later_writes
}

test "a bad list or a wrong chip is refused, and nothing is written"
    with Registers = SimulatedChip<1>.new(8) {
  _ = table_of_two_routes()
  (network, default) = (three_routes[0], three_routes[1])
  writes = Registers.writes

  eight = listing(0, List.filled(8, default))
  expect Table<1>.resume(eight.entries, eight.next_id) fails TooManyRules { count: 8, capacity: 7 }
  expect Table<1>.resume([entry(1, network), entry(1, default)], RuleId(3)) fails :repeated(_)
  expect Table<1>.resume([entry(-1, network)], RuleId(3)) fails :negative(_)
  expect Table<1>.resume([entry(3, network)], RuleId(3)) fails :not_below_next(_)
  expect Table<1>.resume([], RuleId(-1)) fails :negative_next
  expect Table<4>.resume([], RuleId(3)) fails WrongChip { row_count: 8, key_words: 1 }

  far = 5_000_000_000
  var table = Table<1>.resume([entry(7, network), entry(far, default)], RuleId(far + 1))
  expect Registers.writes == writes and table.get(RuleId(far)) == default
  expect Int(table.insert(three_routes[2])) == far + 1
}

test "a chip with no row to spare can't be resumed" {
  with Registers = SimulatedChip<1>.new(each(0, 1)) {
    expect Table<1>.resume([], RuleId(0)) fails WrongChip { .. }
  }
}

test "each rule that's left out takes one write, and the others take none" (seed: u32) {
  var rng = random.new(seed)
  (row_count, width) = (rng.between(2, 40), rng.between(1, 6))
  rules = List.filled_by(rng.below(row_count), _ => random_rule(edit rng, width))
  var wanted = listing(0, rules), chance_of_staying = [1.0, 0.6][rng.below(2)]
  wanted.entries.retain(_ => rng.chance(chance_of_staying))
  rng.shuffle(edit wanted.entries)

  var chip = ResumedChip.new(chip_with(row_count, rules), every_packet)
  _ = chip.resume(wanted)
  expect chip.writes() == rules.size - wanted.entries.size
}

// A chip of routes that checks packets after each write of a resume. It looks them up by prefix, so
// it's quick enough for a million rows.
import random { Rng }
import tcam { Listing, Pattern, Rule, Table }
import ../../bench/workloads
import ../../registers { Register, Registers }
import ../../simulator { SimulatedChip }
import ./resumed_chip { by_rank, rule_in }

const aimed_per_write = 100

// Each pattern's value and care bits lead to the places that have it, with their actions.
type Routes { places: Map<(u32, u32), List<(Size, u32)>> = Map() }

fn Routes.add(edit self, place: Size, rule: Rule<1>) {
  @places.get_or_insert((rule.pattern.value[0], rule.pattern.care[0]), [])
    .push((place, rule.action))
}

fn Routes.remove(edit self, place: Size, rule: Rule<1>) {
  edit alike = @places[(rule.pattern.value[0], rule.pattern.care[0])]
  alike.retain(((other, _)) => other != place)
}

// The action in the first place that matches.
fn Routes.answer(self, key: u32) -> u32? {
  var matching = List<(Size, u32)>()
  for length in 0..=32 {
    care = ~u32(0xffff_ffff >> length)
    if @places.get((key & care, care)) is some(alike) { matching.extend(alike) }
  }

  matching.min()?.1
}

// `aimed` has a packet for each rule that the chip lacked, and some are sent after a write to
// a broad row.
type RouteChip {
  chip: SimulatedChip<1>,
  before: Routes,
  now: Routes,
  wanted: Routes,
  aimed: List<u32>,
  rng: Rng,
}

// Resumes a chip whose rows are all prefixes, and panics at any fault.
pub fn check_resume(take chip: SimulatedChip<1>, listing: Listing<1>) {
  var rng = random.new(1), before = Routes {}, wanted = Routes {}, aimed = List<u32>()
  for row, contents in chip.rows {
    if rule_in(contents) is some(rule) { before.add(row, rule) }
  }

  for rank, entry in by_rank(listing.entries) {
    wanted.add(rank, entry.rule)
    Pattern { value, care } = entry.rule.pattern
    if not before.places.has((value[0], care[0])) {
      aimed.push(workloads.key_for(entry.rule, edit rng)[0])
    }
  }

  var checked = RouteChip { chip, before, now: before, wanted, aimed, rng }
  table = with Registers = edit checked { Table<1>.resume(listing.entries, listing.next_id) }
  resumed_chip.check_holds(checked.chip, table, listing)
}

RouteChip is Registers {
  fn row_count(self) -> Size { @chip.rows.size }

  fn key_words(self) -> Size { 1 }

  fn read(edit self, row: Size, register: Register) -> u32 {
    with Registers = edit @chip { Registers.read(row, register) }
  }

  fn write(edit self, row: Size, register: Register, contents: u32) {
    was = rule_in(@chip.rows[row])
    with Registers = edit @chip { Registers.write(row, register, contents) }
    has = rule_in(@chip.rows[row])
    if was is some(rule) { @now.remove(row, rule) }
    if has is some(rule) { @now.add(row, rule) }

    // No other packet's answer can have changed.
    for rule in [was, has].filter_map(rule => rule) {
      @check(workloads.key_for(rule, edit @rng)[0])
      if rule.pattern.care[0].count_ones() >= 8 { continue }
      for _ in 0..aimed_per_write { @check(@aimed[@rng.below(@aimed.size)]) }
    }
  }
}

fn RouteChip.check(self, key: u32) {
  if not [@before.answer(key), @wanted.answer(key)].has(@now.answer(key)) {
    panic("a packet got neither answer after a write")
  }
}

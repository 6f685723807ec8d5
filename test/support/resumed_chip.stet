// A chip that checks each write of a resume against what it held at first and a plain list of
// rules, and panics at any fault.
import random { Rng }
import tcam { Entry, Listing, Pattern, Rule, Table }
import ../../bench/workloads
import ../../registers { Register, Registers }
import ../../simulator { Row, SimulatedChip }
import ./checked_chip

// Packets are aimed at where a written row meets this many others.
const rivals_tried = 4

// A chip that has no more rows than this keeps a copy of itself after each write.
const small_chip = 64

// `ranked` has the wanted rules from the highest priority down. After each write, all of `packets`
// are sent, or if there are none, some that are aimed at the row.
pub type ResumedChip<n> {
  pub readonly chip: SimulatedChip<n>,
  pub readonly history: List<SimulatedChip<n>> = [],
  before: SimulatedChip<n>,
  ranked: List<Entry<n>> = [],
  packets: List<Packet<n>>,
  rng: Rng,
}

data Packet<n> { key: [u32; n], allowed: [u32?; 2] = [none, none] }

pub fn ResumedChip.new(chip: SimulatedChip<n>, keys: [[u32; n]]) -> ResumedChip<n> {
  ResumedChip { chip, before: chip, packets: keys.map(key => Packet { key }), rng: random.new(1) }
}

pub fn ResumedChip.writes(self) -> Int { @chip.writes - @before.writes }

pub fn ResumedChip.resume(edit self, listing: Listing<n>) -> Table<n> {
  @before = @chip
  @history.clear()
  @ranked = by_rank(listing.entries)
  rules = @ranked.map(entry => entry.rule)
  for edit packet in @packets {
    packet.allowed = [@chip.lookup(packet.key), answer(rules, packet.key)]
  }

  table = with Registers = edit self { Table<n>.resume(listing.entries, listing.next_id) }
  check_holds(@chip, table, listing)
  table
}

pub ResumedChip<n> is Registers {
  fn row_count(self) -> Size { @chip.rows.size }

  fn key_words(self) -> Size { n }

  fn read(edit self, row: Size, register: Register) -> u32 {
    with Registers = edit @chip { Registers.read(row, register) }
  }

  fn write(edit self, row: Size, register: Register, contents: u32) {
    was = rule_in(@chip.rows[row])
    with Registers = edit @chip { Registers.write(row, register, contents) }
    if @chip.rows.size <= small_chip { @history.push(@chip) }

    // No other packet's answer can have changed.
    for rule in [was, rule_in(@chip.rows[row])].filter_map(rule => rule) {
      if @packets.is_empty() { @aim_packets(rule.pattern) }
      if not @is_whole(rule) { panic("a row is half written") }
      if @packets.any(packet => not packet.allowed.has(@chip.lookup(packet.key))) {
        panic("a packet got neither answer after a write")
      }
    }
  }
}

fn ResumedChip.is_whole(self, rule: Rule<n>) -> Bool {
  @ranked.any(entry => is_like(entry.rule, rule)) or @before.rows.any(row => rule_in(row) == rule)
}

fn ResumedChip.aim_packets(edit self, pattern: Pattern<n>) {
  (was, now) = (overlapping(@before, pattern), overlapping(@chip, pattern))
  wanted = @ranked.filter(entry => entry.rule.pattern.overlaps(pattern)).map(entry => entry.rule)
  var targets: List<Pattern<n>> = [pattern]
  for rival in @rng.sample(now, min(rivals_tried, now.size)) {
    targets.push(checked_chip.intersection(pattern, rival.pattern))
  }

  for target in targets {
    key = workloads.key_for(Rule { pattern: target, priority: 0, action: 0 }, edit @rng)
    if not [answer(was, key), answer(wanted, key)].has(answer(now, key)) {
      panic("a packet got neither answer after a write")
    }
  }
}

fn overlapping<n>(chip: SimulatedChip<n>, pattern: Pattern<n>) -> List<Rule<n>> {
  var rules = List<Rule<n>>()
  for row in chip.rows {
    if rule_in(row) is some(rule) and rule.pattern.overlaps(pattern) { rules.push(rule) }
  }

  rules
}

// Checks that a table and its chip have just the listed rules. On a chip of up to 32,768 rows, it
// also checks the order of every two.
pub fn check_holds<n>(chip: SimulatedChip<n>, table: Table<n>, listing: Listing<n>) {
  by_id = listing.entries.sorted_by(entry => Int(entry.id))
  if table.list() != (Listing { ..listing, entries: by_id }) { panic("the table has other rules") }
  if chip.rows.count(row => row.is_enabled()) != by_id.size { panic("the chip has other rules") }

  var above = List<(Size, Pattern<n>)>()
  for entry in by_rank(by_id) {
    row = table.row_of(entry.id) else panic("a rule has no row")
    if rule_in(chip.rows[row]) is not some(rule) or not is_like(rule, entry.rule) {
      panic("a row doesn't have its rule")
    }

    if above.any(((other, pattern)) => other >= row and pattern.overlaps(entry.rule.pattern)) {
      panic("two rules are out of order")
    }

    if chip.rows.size <= 32_768 { above.push((row, entry.rule.pattern)) }
  }
}

pub fn by_rank<n>(entries: [Entry<n>]) -> List<Entry<n>> {
  entries.sorted_by(entry => (~entry.rule.priority, Int(entry.id)))
}

fn answer<n>(rules: [Rule<n>], key: [u32; n]) -> u32? {
  rules.first_where(rule => rule.pattern.matches(key))?.action
}

pub fn rule_in<n>(row: Row<n>) -> Rule<n>? {
  if not row.is_enabled() { return none }
  Rule { pattern: Pattern.new(row.value, row.care), priority: 0, action: row.action }
}

fn is_like<n>(a: Rule<n>, b: Rule<n>) -> Bool { a.pattern == b.pattern and a.action == b.action }

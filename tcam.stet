// A driver for a switch chip's first-match table, which changes rules while packets keep flowing.
//
// After every register write, each packet gets the answer from either before or after the current
// change. The chip is whatever provides the Registers port, and has to be the same for every call.

pub module

import ./entries { Entry }
import ./layout { Layout }
import ./mirror { Mirror }
import ./order { after_moves, has_unique_ids, rule_count }
import ./pattern
import ./registers { Registers }
import ./rows

pub type Pattern<n> = pattern.Pattern<n>
pub type Rule<n> = pattern.Rule<n>

// Names a rule for as long as it's in its table, whichever row it's in. Ids aren't reused.
pub type RuleId = entries.RuleId

// The driver for a chip whose keys are n words of 32 bits. It's unique, since a copy would go on
// writing by a stale record of the chip. `moves` counts the times that a rule has changed rows.
pub unique type Table<n> {
  layout: Layout<n>,
  chip: Mirror<n>,
  next_id: Int = 0,
  next_to_scrub: Size = 0,
  pub readonly moves: Int = 0,
}
  claim @chip.rows.size == @held().size and @next_to_scrub < @held().size
  // A row is always spare.
  claim rule_count(@held()) < @held().size
  // No id is used twice.
  claim has_unique_ids(@held())
  claim every held in @held() { held is not some(entry) or Int(entry.id) < @next_id }
  claim every pub method {
    @next_id >= old @next_id and @held().size == (old self).held().size
  }

pub data WrongChip { row_count: Size, key_words: Size }
pub data Full { capacity: Size }
pub data UnknownRule { id: RuleId }

WrongChip is Shown {
  fn text(self) -> Text {
    "the chip has {@row_count} rows and {@key_words}-word keys, but needs at least 2 rows and the table's key width"
  }
}

Full is Shown {
  fn text(self) -> Text { "the table is full, with {@capacity} rules" }
}

UnknownRule is Shown {
  fn text(self) -> Text { "rule {Int(@id)} isn't in the table" }
}

// Takes over a chip, and disables any rows that are enabled in it.
pub fn Table.open() -> Table<n> fails WrongChip uses Registers {
  claim if succeeds {
    every held in result.held() { held is none }
  }

  row_count = Registers.row_count()
  key_words = Registers.key_words()
  if row_count < 2 or key_words != n { fail WrongChip { row_count, key_words } }

  // From the last row up, so that a packet never falls through to a rule that had been hidden.
  var chip = Mirror<n>.blank(row_count)
  for row in reverse 0..row_count {
    invariant chip.rows.size == row_count

    if rows.is_enabled(row, edit chip) { rows.disable(row, edit chip) }
  }

  Table { layout: Layout.new(row_count), chip }
}

// The most rules that fit. One row is kept spare, so that a rule can be copied before it's erased
// even when the table is full.
pub fn Table.capacity(self) -> Size { @layout.entries.row_count - 1 }

pub fn Table.size(self) -> Size {
  claim result == rule_count(@held())

  @layout.entries.size
}

pub fn Table.get(self, id: RuleId) -> Rule<n>? {
  claim every rule: Rule<n> { (result == rule) == @has(Entry { id, rule }) }

  @layout.entries.rule(try @row_of(id))
}

// The row that a rule is in now. Any later change may move it.
pub fn Table.row_of(self, id: RuleId) -> Size? { @layout.entries.row_of(id) }

// Adds a rule. Where it overlaps another of the same priority, the older one wins.
pub fn Table.insert(edit self, rule: Rule<n>) -> RuleId fails Full uses Registers {
  // It's only refused by a full table, and then nothing is written.
  claim fails == (rule_count((old self).held()) == (old self).held().size - 1)
  claim if fails { Registers.write never called and identical(self, old self) }

  // The table gains this rule under a new id, and keeps all the others.
  claim if succeeds {
    Int(result) == old @next_id and @next_id > Int(result) and every entry: Entry<n> {
      @has(entry) == ((old self).has(entry) or entry == Entry { id: result, rule })
    }
  }

  if @size() == @capacity() { fail Full { capacity: @capacity() } }

  id = RuleId(@next_id)
  @next_id += 1
  @place(Entry { id, rule })
  id
}

// Changes a rule's pattern, priority or action as one change, even in a full table. The rule keeps
// its id, and its age in a tie. Changing just the action takes one write.
pub fn Table.replace(edit self, id: RuleId, rule: Rule<n>) fails UnknownRule uses Registers {
  // It's only refused for an id that isn't in the table, and then nothing is written.
  claim fails == not (old self).has_id(id)
  claim if fails { Registers.write never called and identical(self, old self) }
  claim if succeeds { @has_set(old self, Entry { id, rule }) }

  row = @row_of(id) else fail UnknownRule { id }
  entry = Entry { id, rule }
  if @layout.can_overwrite(row, entry)
      and rows.rewrite(row, rule, edit @chip) is not :needs_another_row {
    @layout.overwrite(row, entry)
  } else {
    @place(entry)
  }
}

// Removes a rule with one write, and returns it. Returns none if it isn't in the table.
pub fn Table.remove(edit self, id: RuleId) -> Rule<n>? uses Registers {
  claim if result is some(rule) {
    (old self).has(Entry { id, rule })
  } else {
    not (old self).has_id(id) and Registers.write never called
  }

  claim Registers.write.calls.size <= 1
  claim every entry: Entry<n> { @has(entry) == ((old self).has(entry) and entry.id != id) }

  rule = try @get(id)
  rows.disable(try @layout.remove(id), edit @chip)
  rule
}

// Reads back the next few rows, repairs any that are corrupt, and returns the numbers of those.
// Each call goes on from where the last one stopped, and starts again after the chip's last row.
// Call it from a timer or an idle loop, with as many rows as an update can afford to wait for.
pub fn Table.scrub(edit self, row_count: Size) -> ignorable List<Size> uses Registers {
  claim @has_same_rules(old self)

  var repaired = List<Size>()
  for _ in 0..row_count {
    invariant @has_same_rules(old self)

    row = @next_to_scrub
    if @repair(row) { repaired.push(row) }
    @next_to_scrub = (row + 1) % @layout.entries.row_count
  }

  repaired
}

// Returns whether the row was corrupt.
fn Table.repair(edit self, row: Size) -> Bool {
  proved require row < @held().size
  claim @has_same_rules(old self)

  if not @layout.entries.is_used(row) {
    is_stray = rows.is_enabled(row, edit @chip)
    if is_stray { rows.disable(row, edit @chip) }
    return is_stray
  }

  outcome = rows.rewrite(row, @layout.entries.rule(row), edit @chip)

  // Disabling the row to mend it would drop the packets that it still answers correctly.
  if outcome is :needs_another_row {
    moves = @layout.evacuate(row)
    proof order.moves_keep_the_rules((old self).held(), moves, @held())
    @make_moves(moves, from: proof_only((old self).held()))
  }

  outcome is not :already_right
}

fn Table.place(edit self, entry: Entry<n>) {
  proved require Int(entry.id) < @next_id
  proved require @has_id(entry.id) or rule_count(@held()) < @held().size - 1
  claim @has_set(old self, entry)

  spec before = @held()
  placement = @layout.place(entry)
  spec moved = after_moves(before, placement.moves) else []
  proof order.moves_keep_the_rules(before, placement.moves, moved)
  @make_moves(placement.moves, from: proof_only(before))
  rows.install(placement.row, entry.rule, edit @chip)
  if placement.replaced is some(row) { rows.disable(row, edit @chip) }
}

fn Table.make_moves(edit self, moves: [layout.Move<n>], from: ProofOnly<List<Entry<n>?>>) {
  proved require from.size == @chip.rows.size and after_moves(from, moves) is not none

  for index, move in moves {
    invariant @chip.rows.size == from.size

    proof order.each_move_is_safe(from, moves, index)
    rows.move(move.rule, move.from, move.to, edit @chip)
  }

  @moves += moves.size
}

// The rule that belongs in each row, if any does.
spec fn Table.held(self) -> [Entry<n>?] { @layout.entries.held }

spec fn Table.has(self, entry: Entry<n>) -> Bool { @held().has(entry) }

spec fn Table.has_id(self, id: RuleId) -> Bool {
  any held in @held() { held?.id == id }
}

spec fn Table.has_same_rules(self, before: Table<n>) -> Bool {
  @held().size == before.held().size and every entry: Entry<n> { @has(entry) == before.has(entry) }
}

// Whether it has gained an entry, lost any other with that id, and kept the rest.
spec fn Table.has_set(self, before: Table<n>, added: Entry<n>) -> Bool {
  @held().size == before.held().size and every entry: Entry<n> {
    @has(entry) == (entry == added or (before.has(entry) and entry.id != added.id))
  }
}

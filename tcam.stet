// A driver for a switch chip's first-match table, which changes rules while packets keep flowing.
//
// After every register write, each packet gets the answer from either before or after the current
// change. The chip is whatever provides the Registers port, and has to be the same for every call.

pub module

part resume

import ./answers { agrees, agrees_but_for, are_right, is_right, right_answer, rule_hits }
import ./changeover { Plan, Shortage, Source }
import ./entries
import ./homes { Homes }
import ./layout { Layout }
import ./mirror { Mirror }
import ./order { after_moves, has_unique_ids, is_part_of, is_rising, rule_count, without_rows }
import ./pattern
import ./registers { Registers }
import ./rows
import ./winners { is_winner }

// Every write is one that the claims in rows.stet are about.
claim never uses Mirror.write except [rows.install, rows.rewrite, rows.disable]

pub type Pattern<n> = pattern.Pattern<n>
pub type Rule<n> = pattern.Rule<n>

// Names a rule for as long as it's in its table, whichever row it's in. Ids aren't reused.
pub type RuleId = entries.RuleId

// A rule and its id.
pub type Entry<n> = entries.Entry<n>

// All that has to be kept of a table in order to resume it.
pub data Listing<n> { entries: List<Entry<n>>, next_id: RuleId }

// The driver for a chip whose keys are n words of 32 bits. It's unique, since a copy would go on
// writing by a stale record of the chip. `moves` counts the times that a rule has changed rows.
pub unique type Table<n> {
  layout: Layout<n>,
  chip: Mirror<n>,
  next_id: Int = 0,
  next_to_scrub: Size = 0,
  pub readonly moves: Int = 0,
}
  claim @chip.rows.size == @held().size and @next_to_scrub < @held().size
  // A row is always spare.
  claim rule_count(@held()) < @held().size
  // No id is used twice.
  claim has_unique_ids(@held())
  claim every held in @held() { held is not some(entry) or Int(entry.id) < @next_id }
  // After every write, each packet that no corrupt row affects gets the answer from either before
  // or after the change. No change corrupts a row, or lets corruption affect another packet.
  claim every pub method { @is_hitless(old self) }
  claim every pub method {
    @next_id >= old @next_id and @held().size == (old self).held().size
  }
  // However often the rules change, a pass of reading back goes on to reach every row.
  claim every pub method except [scrub] { @next_to_scrub == old @next_to_scrub }

pub data WrongChip { row_count: Size, key_words: Size }
pub data Full { capacity: Size }
pub data UnknownRule { id: RuleId }
pub data RepeatedRule { id: RuleId }

WrongChip is Shown {
  fn text(self) -> Text {
    "the chip has {@row_count} rows and {@key_words}-word keys, but needs at least 2 rows and the table's key width"
  }
}

Full is Shown {
  fn text(self) -> Text { "the table is full, with {@capacity} rules" }
}

UnknownRule is Shown {
  fn text(self) -> Text { "rule {Int(@id)} isn't in the table" }
}

RepeatedRule is Shown {
  fn text(self) -> Text { "rule {Int(@id)} is named twice" }
}

// Takes over a chip, and disables any rows that are enabled in it.
pub fn Table.open() -> Table<n> fails WrongChip uses Registers {
  claim if succeeds {
    every held in result.held() { held is none }
  }

  claim if succeeds { Table.take_over called } else { Registers.write never called }

  claim any Registers.row_count() returned count {
    any Registers.key_words() returned words {
      if count >= 2 and words == n { succeeds and result.held().size == count } else { fails }
    }
  }

  row_count = checked_row_count<n>()
  Table.take_over(Layout<n>.new(row_count), Mirror<n>.blank(row_count), next_id: 0)
}

inline fn checked_row_count<n>() -> Size {
  row_count = Registers.row_count()
  key_words = Registers.key_words()
  if row_count < 2 or key_words != n { fail WrongChip { row_count, key_words } }
  row_count
}

// Disables the rows that a layout doesn't use. This is apart from `open` so that its claims are
// about a chip that holds anything at all.
fn Table.take_over(take layout: Layout<n>, take chip: Mirror<n>, next_id: Int) -> Table<n> {
  spec before = old chip
  spec held = (old layout).entries.held
  spec has_the_rules = every row in 0..held.size {
    held[row] is none or is_right(before.rows[row], held[row])
  }

  proved require chip.rows.size == held.size
    and rule_count(held) < held.size
    and has_unique_ids(held)
  proved require every each in held { each is not some(entry) or Int(entry.id) < next_id }
  claim result.chip.goes_on_from(before) and result.held() == held and result.next_id == next_id
  claim if result.chip.is_true and has_the_rules {
    result.is_healthy() and result.chip.gave_only(before, before.answer(), result.answer())
  }

  claim if rule_count(held) == 0 { result.answer() is none }

  spec after = rule_hits(held, chip.packet)
  proof answers.right_rows_hit_alike(before, held)

  // From the last row up, so that a packet never falls through to a rule that had been hidden.
  for row in reverse 0..layout.entries.row_count {
    invariant chip.goes_on_from(before)
    invariant every earlier in 0..row { chip.rows[earlier] == before.rows[earlier] }
    invariant if chip.is_true and has_the_rules {
      every done in row..held.size { is_right(chip.rows[done], held[done]) }
    }

    invariant if chip.is_true and has_the_rules {
      chip.gave_only(before, before.answer(), right_answer(held, before.packet))
    }

    if not layout.entries.is_used(row) and rows.is_enabled(row, edit chip) {
      rows.disable(row, edit chip)
      proof if chip.is_true and has_the_rules {
        answers.right_rows_hit_alike(chip, held)
        answers.clearing_exposes_nothing(before.hits(), chip.hits(), after, row)
      }
    }
  }

  Table { layout, chip, next_id }
}

// The most rules that fit. One row is kept spare, so that a rule can be copied before it's erased
// even when the table is full.
pub fn Table.capacity(self) -> Size {
  claim result == @held().size - 1

  @layout.entries.row_count - 1
}

pub fn Table.size(self) -> Size {
  claim result == rule_count(@held())

  @layout.entries.size
}

pub fn Table.get(self, id: RuleId) -> Rule<n>? {
  claim every rule: Rule<n> { (result == rule) == @has(Entry { id, rule }) }

  @layout.entries.rule(try @row_of(id))
}

// The row that a rule is in now. Any later change may move it.
pub fn Table.row_of(self, id: RuleId) -> Size? {
  claim if result is some(row) {
    row < @held().size and @held()[row]?.id == id
  } else {
    not @has_id(id)
  }

  @layout.entries.row_of(id)
}

// Returns the rules, lowest id first, and the id that the next insert would return.
pub fn Table.list(self) -> Listing<n> uses nothing {
  claim every entry: Entry<n> { result.entries.has(entry) == @has(entry) }
  claim result.entries.size == rule_count(@held()) and Int(result.next_id) == @next_id
  claim every index in 1..result.entries.size {
    result.entries[index - 1].id <= result.entries[index].id
  }

  var listed = List<Entry<n>>()
  for row in 0..@layout.entries.row_count {
    invariant every entry: Entry<n> { listed.has(entry) == @held()[..row].has(entry) }
    invariant listed.size == rule_count(@held()[..row])

    if @layout.entries.is_used(row) { listed.push(@layout.entries.entry(row)) }
  }

  listed.sort_by_int(entry => Int(entry.id))
  Listing { entries: listed, next_id: RuleId(@next_id) }
}

// Adds a rule. Where it overlaps another of the same priority, the older one wins.
pub fn Table.insert(edit self, rule: Rule<n>) -> RuleId fails Full uses Registers {
  // It's only refused by a full table, and then nothing is written.
  claim fails == (rule_count((old self).held()) == (old self).held().size - 1)
  claim if fails { Registers.write never called and identical(self, old self) }

  // The table gains this rule under a new id, and keeps all the others.
  claim if succeeds {
    Int(result) == old @next_id and @next_id > Int(result) and every entry: Entry<n> {
      @has(entry) == ((old self).has(entry) or entry == Entry { id: result, rule })
    }
  }

  if @size() == @capacity() { fail Full { capacity: @capacity() } }

  id = RuleId(@next_id)
  @next_id += 1
  @place(Entry { id, rule })
  id
}

// Changes a rule's pattern, priority or action as one change, even in a full table. The rule keeps
// its id, and its age in a tie. Changing just the action takes one write.
pub fn Table.replace(edit self, id: RuleId, rule: Rule<n>) fails UnknownRule uses Registers {
  // It's only refused for an id that isn't in the table, and then nothing is written.
  claim fails == not (old self).has_id(id)
  claim if fails { Registers.write never called and identical(self, old self) }
  claim if succeeds { @has_set(old self, Entry { id, rule }) }

  row = @row_of(id) else fail UnknownRule { id }
  entry = Entry { id, rule }
  if @layout.can_overwrite(row, entry)
      and rows.rewrite(row, rule, edit @chip) is not :needs_another_row {
    @layout.overwrite(row, entry)
    proof if @chip.is_true {
      answers.mending_keeps_agreement(old @chip, @chip, (old self).held(), row, entry)
    }
  } else {
    @place(entry)
  }
}

// Removes a rule with one write, and returns it. Returns none if it isn't in the table.
pub fn Table.remove(edit self, id: RuleId) -> Rule<n>? uses Registers {
  claim if result is some(rule) {
    (old self).has(Entry { id, rule })
  } else {
    not (old self).has_id(id) and Registers.write never called
  }

  claim Registers.write.calls.size <= 1
  claim every entry: Entry<n> { @has(entry) == ((old self).has(entry) and entry.id != id) }

  rule = try @get(id)
  row = try @layout.remove(id)
  rows.disable(row, edit @chip)
  proof answers.mending_keeps_agreement(old @chip, @chip, (old self).held(), row, none)
  rule
}

// Removes some rules as one change, with one write each, and returns them in the order of `ids`.
// It's refused for the first id that isn't in the table or has come before, and then does nothing.
pub fn Table.remove_many(edit self, ids: [RuleId]) -> List<Rule<n>> fails UnknownRule | RepeatedRule
    uses Registers {
  spec before = old self
  claim succeeds == before.has_each_once(ids)
  claim if fails { Registers.write never called and identical(self, before) }

  // A refusal names the first id that's wrong, and says which way.
  claim every index, wrong in ids {
    if before.has_each_once(ids[..index]) {
      (if not before.has_id(wrong) { fails UnknownRule { id } and id == wrong })
        and (if ids[..index].has(wrong) { fails RepeatedRule { id } and id == wrong })
    }
  }

  claim if succeeds {
    result.size == ids.size
      and every index, id in ids { before.has(Entry { id, rule: result[index] }) }
  }

  // The named rules' rows are freed and disabled. Every other stays as it was, on the chip too.
  claim if succeeds {
    every row, held in before.held() {
      if held is some(entry) and ids.has(entry.id) {
        @held()[row] is none and @is_right(row)
      } else {
        @held()[row] == held and @chip.rows[row] == before.chip.rows[row]
      }
    }
  }

  claim Registers.write.calls.size <= ids.size and @moves == before.moves
  claim @next_id == before.next_id

  var leaving = @rows_of(ids)
  removed = leaving.map(row => @layout.entries.rule(row))
  spec named = leaving
  leaving.sort_by_int(row => row)
  proof permutation_distinct(leaving, named, row => row)
  prove every row, held in @held() {
    named.has(row) == (held is some(entry) and ids.has(entry.id))
  }

  prove every row: Size { leaving.has(row) == named.has(row) }
  @clear_rows(leaving)
  removed
}

// Checks the ids, and returns the row of each.
fn Table.rows_of(self, ids: [RuleId]) -> List<Size> fails UnknownRule | RepeatedRule {
  claim succeeds == @has_each_once(ids)
  claim every index, wrong in ids {
    if @has_each_once(ids[..index]) {
      (if not @has_id(wrong) { fails UnknownRule { id } and id == wrong })
        and (if ids[..index].has(wrong) { fails RepeatedRule { id } and id == wrong })
    }
  }

  claim if succeeds {
    @are_rows_of(result, ids) and result.all_distinct(row => row)
  }

  var found = List<Size>(), seen = Set<Int>()
  for index, id in ids {
    invariant @has_each_once(ids[..index]) and @are_rows_of(found, ids[..index])
    invariant every number: Int {
      seen.has(number) == any done in 0..index { Int(ids[done]) == number }
    }

    row = @row_of(id) else fail UnknownRule { id }
    if not seen.add(Int(id)) { fail RepeatedRule { id } }
    found.push(row)
  }

  found
}

// Removes the rules in some rows, which are listed from the first down.
fn Table.clear_rows(edit self, leaving: [Size]) {
  spec before = old self
  proved require is_rising(leaving)
  proved require every row in leaving { row < @held().size and @held()[row] is not none }
  claim @has_cleared(before, leaving) and @is_hitless(before)
  claim Registers.write.calls.size <= leaving.size

  // From the last row up, so that a packet never falls through to a rule that's about to go.
  for index, row in reverse leaving {
    invariant @has_cleared(before, leaving[index..])
    invariant Registers.write.calls.size <= leaving.size - index
    invariant @is_hitless(before)

    spec last = self
    _ = @remove(@layout.entries.id(row))
    prove @held() == last.held().with_item_at(row, none)
      and @chip.changed_only(last.chip, row)
      and @is_right(row)
    prove @has_cleared(before, leaving[index..])
    proof answers.later_rows_can_go_first(before.held(), leaving, index, @chip.packet)
  }
}

// Reads back the next few rows, repairs any that are corrupt, and returns the numbers of those.
// Each call goes on from where the last one stopped, and starts again after the chip's last row.
// Call it from a timer or an idle loop, with as many rows as an update can afford to wait for.
pub fn Table.scrub(edit self, row_count: Size) -> ignorable List<Size> uses Registers {
  spec before = old self
  claim @has_same_rules(before) and @answer() == before.answer()

  // Each row that it reads back is right afterward, and the next call goes on after those.
  claim if @chip.is_true {
    every row in 0..@held().size {
      if before.scrubs_before(row) < row_count { @is_right(row) }
    }
  }

  claim if row_count < @held().size { before.scrubs_before(@next_to_scrub) == row_count }

  // It only reports corrupt rows, and writes nothing to a healthy chip.
  claim if @chip.is_true {
    every row in result { row < @held().size and not before.is_right(row) }
  }

  claim if @chip.is_true and before.is_healthy() { @chip.is_untouched(before.chip) }

  // A repair makes no moves for the sake of later rules.
  claim Layout.continue_slide never called

  // If just one row is corrupt, every packet gets the corrupt answer or the right one.
  claim every corrupt: Size {
    if @chip.is_true and before.is_healthy_but_for(corrupt) {
      @chip.gave_only(before.chip, before.chip.answer(), @answer())
    }
  }

  var repaired = List<Size>()
  for _done in 0..row_count {
    invariant @has_same_rules(before) and @answer() == before.answer() and @is_hitless(before)
    invariant if @chip.is_true {
      every row in 0..@held().size {
        if before.scrubs_before(row) < _done { @is_right(row) }
      }
    }

    invariant if _done < @held().size { before.scrubs_before(@next_to_scrub) == _done }

    invariant every corrupt: Size {
      if @chip.is_true and before.is_healthy_but_for(corrupt) {
        @chip.gave_only(before.chip, before.chip.answer(), @answer())
          and (@chip.answer() == before.chip.answer() or @chip.answer() == @answer())
      }
    }

    row = @next_to_scrub
    if @repair(row) { repaired.push(row) }
    @next_to_scrub = (row + 1) % @layout.entries.row_count
  }

  repaired
}

// Returns whether the row was corrupt.
fn Table.repair(edit self, row: Size) -> Bool {
  proved require row < @held().size
  spec before = old self
  claim @has_same_rules(before) and @answer() == before.answer() and @is_hitless(before)
  claim if @chip.is_true { @is_right(row) and result == not before.is_right(row) }
  claim result or (@chip.is_untouched(before.chip) and @held() == before.held())
  claim if @chip.is_true and before.is_healthy_but_for(row) {
    @chip.answer() == @answer() and @chip.gave_only(before.chip, before.chip.answer(), @answer())
  }

  proof answers.right_rows_agree(@chip, @held(), row)
  if not @layout.entries.is_used(row) {
    is_stray = rows.is_enabled(row, edit @chip)
    if is_stray { rows.disable(row, edit @chip) }

    return is_stray
  }

  outcome = rows.rewrite(row, @layout.entries.rule(row), edit @chip)

  // Disabling the row to mend it would drop the packets that it still answers correctly.
  if outcome is :needs_another_row {
    moves = @layout.evacuate(row)
    proof order.moves_keep_the_rules((old self).held(), moves, @held())
    @make_moves(moves, from: proof_only(before.held()), corrupt: proof_only(row))
  } else {
    proof if @chip.is_true {
      answers.mending_keeps_agreement(before.chip, @chip, @held(), row, @held()[row])
    }
  }

  outcome is not :already_right
}

fn Table.place(edit self, entry: Entry<n>) {
  proved require Int(entry.id) < @next_id
  proved require @has_id(entry.id) or rule_count(@held()) < @held().size - 1
  claim @has_set(old self, entry) and @is_hitless(old self)

  // Sliding never takes a change beyond its chain and as many moves again, or 500 if that's more.
  claim any Layout<n>.place(_, _) returned own {
    @moves - old @moves <= max(own.moves.size, own.chain_length + max(own.chain_length, 500))
  }

  spec before = @held()
  placement = @layout.place(entry)
  spec moved = after_moves(before, placement.moves) else []
  proof order.moves_keep_the_rules(before, placement.moves, moved)
  @make_moves(placement.moves, from: proof_only(before), corrupt: proof_only(-1))
  spec with_room = @chip
  rows.install(placement.row, entry.rule, edit @chip)
  spec with_both = @chip
  spec placed = moved.with_item_at(placement.row, entry)
  proof if @chip.is_true {
    answers.mending_keeps_agreement(with_room, @chip, moved, placement.row, entry)
  }

  prove if agrees(with_room, moved) {
    with_room.hits().with_item_at(placement.row, none) == with_room.hits()
  }

  if placement.replaced is some(row) {
    rows.disable(row, edit @chip)
    proof answers.mending_keeps_agreement(with_both, @chip, placed, row, none)
    proof answers.one_row_is_needless(with_both.hits(), placement.row, row)
    prove with_both.hits().with_item_at(placement.row, none)
      == with_room.hits().with_item_at(placement.row, none)
  }

  // So far it has only made its own moves.
  prove any Layout<n>.place(_, _) returned own {
    @moves - old @moves == own.moves.size and own.chain_length == placement.chain_length
  }

  if @layout.is_sliding() { @continue_slide(placement.moves_to_spare()) }
}

// Makes room for later rules.
fn Table.continue_slide(edit self, most_moves: Size) {
  spec before = old self
  claim @has_same_rules(before) and @answer() == before.answer() and @is_hitless(before)
  claim @moves - before.moves <= most_moves

  moves = @layout.continue_slide(most_moves)
  proof order.moves_keep_the_rules(before.held(), moves, @held())
  @make_moves(moves, from: proof_only(before.held()), corrupt: proof_only(-1))
}

// `from` is what the rows held before the moves were planned. `corrupt` is the row that a repair is
// leaving, or -1.
fn Table.make_moves(
  edit self,
  moves: [layout.Move<n>],
  from: ProofOnly<List<Entry<n>?>>,
  corrupt: ProofOnly<Int>,
) {
  spec before = old @chip
  spec to = after_moves(from, moves) else []
  proved require from.size == @chip.rows.size and after_moves(from, moves) is not none
  proved require corrupt == -1 or layout.only_last_touches(moves, corrupt)
  claim @moves == old @moves + moves.size
  claim @chip.goes_on_from(before)
    and right_answer(to, @chip.packet) == right_answer(from, @chip.packet)
  claim if @chip.is_true {
    every row in 0..to.size {
      if row == corrupt or is_right(before.rows[row], from[row]) {
        is_right(@chip.rows[row], to[row])
      }
    }
  }

  claim if @chip.is_true and agrees_but_for(before, from, corrupt) {
    agrees(@chip, to) and @chip.gave_only(before, before.answer(), @chip.answer())
  }

  for index, move in moves {
    spec now = after_moves(from, moves[..index]) else []
    spec has_left = index == moves.size and corrupt != -1

    invariant @chip.goes_on_from(before) and now.size == from.size
    invariant right_answer(now, @chip.packet) == right_answer(from, @chip.packet)
    invariant if @chip.is_true {
      every row in 0..now.size {
        if (has_left and row == corrupt) or is_right(before.rows[row], from[row]) {
          is_right(@chip.rows[row], now[row])
        }
      }
    }

    invariant if @chip.is_true and agrees_but_for(before, from, corrupt) {
      @chip.gave_only(before, before.answer(), @chip.answer())
        and if has_left {
          agrees(@chip, now)
        } else {
          agrees_but_for(@chip, now, corrupt) and @chip.answer() == before.answer()
        }
    }

    spec last_chip = @chip
    proof order.each_move_is_safe(from, moves, index)
    proof answers.safe_move_keeps_the_right_answer(now, move, @chip.packet)
    rows.move(move.rule, move.from, move.to, edit @chip)
    proof if @chip.is_true and agrees_but_for(last_chip, now, corrupt) {
      if move.from == corrupt {
        answers.leaving_a_corrupt_row_is_safe(last_chip, @chip, now, move)
      } else {
        answers.safe_move_is_unseen(last_chip, @chip, now, move, corrupt)
      }
    }
  }

  @moves += moves.size
}

// The rule that belongs in each row, if any does.
spec fn Table.held(self) -> [Entry<n>?] { @layout.entries.held }

spec fn Table.has(self, entry: Entry<n>) -> Bool { @held().has(entry) }

spec fn Table.has_id(self, id: RuleId) -> Bool {
  any held in @held() { held?.id == id }
}

// Whether each id is in the table, and none is repeated.
spec fn Table.has_each_once(self, ids: [RuleId]) -> Bool {
  every index, id in ids {
    @has_id(id) and every earlier in 0..index { ids[earlier] != id }
  }
}

spec fn Table.are_rows_of(self, found: [Size], ids: [RuleId]) -> Bool {
  found.size == ids.size
    and every index, row in found { row < @held().size and @held()[row]?.id == ids[index] }
}

// Whether some rows have been freed and disabled, and the others are as they were.
spec fn Table.has_cleared(self, before: Table<n>, cleared: [Size]) -> Bool {
  @held() == without_rows(before.held(), cleared)
    and @chip.goes_on_from(before.chip)
    and every row in 0..@held().size {
      if cleared.has(row) { @is_right(row) } else { @chip.rows[row] == before.chip.rows[row] }
    }
}

spec fn Table.has_same_rules(self, before: Table<n>) -> Bool {
  @held().size == before.held().size and every entry: Entry<n> { @has(entry) == before.has(entry) }
}

// Whether it has gained an entry, lost any other with that id, and kept the rest.
spec fn Table.has_set(self, before: Table<n>, added: Entry<n>) -> Bool {
  @held().size == before.held().size and every entry: Entry<n> {
    @has(entry) == (entry == added or (before.has(entry) and entry.id != added.id))
  }
}

// The answer that the rules give the mirror's packet.
spec fn Table.answer(self) -> u32? { right_answer(@held(), @chip.packet) }

spec fn Table.is_right(self, row: Int) -> Bool {
  0 <= row < @held().size and is_right(@chip.rows[row], @held()[row])
}

spec fn Table.is_healthy(self) -> Bool { @is_healthy_but_for(-1) }

spec fn Table.is_healthy_but_for(self, corrupt: Int) -> Bool {
  every row in 0..@held().size { row == corrupt or @is_right(row) }
}

spec fn Table.is_hitless(self, before: Table<n>) -> Bool {
  @chip.goes_on_from(before.chip)
    and if @chip.is_true {
      (every row in 0..@held().size {
        if before.is_right(row) { @is_right(row) }
      })
        and if agrees(before.chip, before.held()) {
          agrees(@chip, @held()) and @chip.gave_only(before.chip, before.answer(), @answer())
        }
    }
}

// How many rows will be read back before this one.
spec fn Table.scrubs_before(self, row: Int) -> Int {
  if row >= @next_to_scrub { row - @next_to_scrub } else { row + @held().size - @next_to_scrub }
}

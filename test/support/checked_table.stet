// A table on a checked chip. It numbers the rules' actions itself, and panics at any fault.
import random { Rng }
import tcam { Full, Rule, RuleId, Table }
import ../../bench/workloads
import ../../registers { Registers }
import ./checked_chip { CheckedChip, Held, winner }
import ./needed_moves

// A change may make this many moves for later rules, or as many as it needs itself if that's more.
const spare_moves = 500

// `earlier_moves` are those that were made before the current change.
pub unique type CheckedTable<n> {
  pub checked: CheckedChip<n>,
  pub readonly table: Table<n>,
  earlier_moves: Int = 0,
}

pub fn CheckedTable.open(row_count: Size, edit rng: Rng) -> CheckedTable<n> {
  var checked = CheckedChip<n>.new(row_count, seed: rng.below(1 << 32))
  table = with Registers = edit checked { Table<n>.open() }
  CheckedTable { checked, table: take table }
}

pub fn CheckedTable.size(self) -> Size { @checked.staying.size }

pub fn CheckedTable.insert(edit self, rule: Rule<n>) {
  var held = Held { id: RuleId(0), age: @checked.known.size, rule: @numbered(rule) }
  @checked.expect_change(leaving: [], arriving: held)
  held.id = with Registers = edit @checked { @table.insert(held.rule) }
  @check_moves(rows => needed_moves.to_place(rows, held))
  @checked.staying.push(held)
  @finish_change()
}

// The table has to be full.
pub fn CheckedTable.insert_in_vain(edit self, rule: Rule<n>) {
  writes = @checked.chip.writes
  _ = with Registers = edit @checked { @table.insert(rule) } catch Full { .. } {
    if @checked.chip.writes != writes { panic("a refusal wrote to the chip") }
    return
  }

  panic("a full table took a rule")
}

pub fn CheckedTable.replace_any(edit self, rule: Rule<n>, edit rng: Rng) {
  @replace(rng.below(@size()), rule)
}

// The index is a position in `checked.staying`, as it is for `remove`.
pub fn CheckedTable.replace(edit self, index: Size, rule: Rule<n>) {
  leaving = @checked.staying.swap_remove(index)
  held = Held { ..leaving, rule: @numbered(rule) }
  @checked.expect_change([leaving], arriving: held)
  with Registers = edit @checked { @table.replace(held.id, held.rule) }
  @check_moves(rows => needed_moves.to_place(rows, held))
  @checked.staying.push(held)
  @finish_change()
}

pub fn CheckedTable.remove_any(edit self, edit rng: Rng) { @remove(rng.below(@size())) }

pub fn CheckedTable.remove(edit self, index: Size) {
  leaving = @checked.staying.swap_remove(index)
  @checked.expect_change([leaving], arriving: none)
  writes = @checked.chip.writes
  removed = with Registers = edit @checked { @table.remove(leaving.id) }
  if removed != leaving.rule { panic("another rule was removed") }
  if @checked.chip.writes != writes + 1 { panic("a removal wasn't one write") }
  @finish_change()
}

// Removes some rules at random, in one call.
pub fn CheckedTable.remove_many(edit self, count: Size, edit rng: Rng) {
  var leaving = List<Held<n>>()
  for _ in 0..count {
    leaving.push(@checked.staying.swap_remove(rng.below(@size())))
  }

  @checked.expect_change(leaving, arriving: none)
  writes = @checked.chip.writes
  removed = with Registers = edit @checked { @table.remove_many(leaving.map(held => held.id)) }
  if removed != leaving.map(held => held.rule) { panic("other rules were removed") }
  if @checked.chip.writes != writes + count { panic("a removal wasn't one write for each rule") }
  @finish_change()
}

// Corrupts a row, and has one pass repair it.
pub fn CheckedTable.corrupt_and_repair(edit self, row: Size, most_registers: Size = 4) {
  is_harmful = @checked.corrupt(row, most_registers)
  writes = @checked.chip.writes
  repaired = with Registers = edit @checked { @table.scrub(@table.capacity() + 1) }
  if repaired != (if is_harmful { [row] } else { [] }) { panic("the wrong rows were reported") }
  if not is_harmful and @checked.chip.writes != writes { panic("a healthy chip was written") }
  if @checked.is_corrupt(row) or @checked.copies.sum() != @size() { panic("a row wasn't repaired") }
  @check_moves(rows => needed_moves.to_vacate(rows, row))
  @finish_change()
}

fn CheckedTable.numbered(self, rule: Rule<n>) -> Rule<n> {
  Rule { ..rule, action: u32(@checked.known.size) }
}

fn CheckedTable.check_moves(edit self, count_needed: fn([Held<n>?]) -> Int?) {
  moves = @table.moves - replace(edit @earlier_moves, @table.moves)
  if moves <= spare_moves { return }

  needed = count_needed(@checked.rows_before()) else return
  if moves - needed > max(needed, spare_moves) {
    panic("a change that needed {needed} moves made {moves}")
  }
}

fn CheckedTable.finish_change(edit self) {
  @checked.expect_change(leaving: [], arriving: none)
  @read_back_healthy(2)
}

pub fn CheckedTable.read_back_healthy(edit self, row_count: Size) {
  writes = @checked.chip.writes
  repaired = with Registers = edit @checked { @table.scrub(row_count) }
  if not repaired.is_empty() { panic("a healthy row was repaired") }
  if @checked.chip.writes != writes { panic("a healthy chip was written") }
}

// Checks that the chip and the table have just the rules that they were given, and sends packets.
pub fn CheckedTable.check_all(self, edit rng: Rng) {
  CheckedChip { chip, staying, known, copies, .. } = @checked
  if copies.sum() != staying.size or staying.any(held => @table.get(held.id) != held.rule) {
    panic("the table has other rules than it was given")
  }

  for _ in 0..200 {
    key = workloads.key_for(known[rng.below(known.size)].rule, edit rng)
    if chip.lookup(key) != winner(staying, key)?.rule.action {
      panic("a packet got a wrong answer")
    }
  }
}

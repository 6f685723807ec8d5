// Takes over a chip that's in use, and changes its rules to those of a list as one change.
part of tcam

pub data TooManyRules { count: Size, capacity: Size }
pub type BadId = repeated(RuleId) | negative(RuleId) | not_below_next(RuleId) | negative_next

// `ids` are those of the rules that need a new row, lowest first.
pub data TooFewRows { ids: List<RuleId> }

TooManyRules is Shown {
  fn text(self) -> Text {
    "the list has {@count} rules, but the table only holds {@capacity}"
  }
}

BadId is Shown {
  fn text(self) -> Text {
    match self {
      :repeated(id) => "id {Int(id)} is repeated"
      :negative(id) => "id {Int(id)} is negative"
      :not_below_next(id) => "id {Int(id)} isn't below the next id"
      :negative_next => "the next id is negative"
    }
  }
}

TooFewRows is Shown {
  fn text(self) -> Text {
    "there are too few rows to make the change safely, with {@ids.size} rules that need a new one"
  }
}

// Takes over a chip, whatever it holds, and returns a table with just these rules. They may be in
// any order. Each packet keeps getting the answer that it got before, or the one that they give.
// Nothing is written if the chip is right already, or if the call is refused.
pub fn Table.resume(wanted: [Entry<n>], next_id: RuleId) -> Table<n>
    fails WrongChip | TooManyRules | BadId | TooFewRows uses Registers {
  claim if succeeds {
    result.next_id == Int(next_id)
      and every entry: Entry<n> { result.has(entry) == wanted.has(entry) }
  }

  claim if succeeds { Table.change_over called } else { Registers.write never called }

  // Each refusal but the last is given just when it's the first that applies.
  claim any Registers.row_count() returned count {
    any Registers.key_words() returned words {
      if count < 2 or words != n {
        fails WrongChip
      } else if wanted.size >= count {
        fails TooManyRules
      } else if not are_good_ids(wanted, next_id) {
        fails BadId
      } else {
        fails TooFewRows or (succeeds and result.held().size == count)
      }
    }
  }

  row_count = checked_row_count<n>()
  if wanted.size >= row_count {
    fail TooManyRules { count: wanted.size, capacity: row_count - 1 }
  }

  check_ids(wanted, next_id)

  var by_id = copy wanted
  by_id.sort_by_int(entry => Int(entry.id))
  Table.change_over(by_id, Int(next_id), row_count, Mirror<n>.blank(row_count))
}

spec fn are_good_ids<n>(wanted: [Entry<n>], next_id: RuleId) -> Bool {
  Int(next_id) >= 0 and every index, entry in wanted {
    0 <= Int(entry.id) < Int(next_id)
      and every earlier in 0..index { wanted[earlier].id != entry.id }
  }
}

fn check_ids<n>(wanted: [Entry<n>], next_id: RuleId) fails BadId {
  claim succeeds == are_good_ids(wanted, next_id)

  if Int(next_id) < 0 { fail BadId.negative_next }

  var seen = Set<Int>()
  for index, entry in wanted {
    invariant are_good_ids(wanted[..index], next_id)
    invariant every id: Int {
      seen.has(id) == any done in 0..index { Int(wanted[done].id) == id }
    }

    if Int(entry.id) < 0 { fail BadId.negative(entry.id) }
    if entry.id >= next_id { fail BadId.not_below_next(entry.id) }
    if not seen.add(Int(entry.id)) { fail BadId.repeated(entry.id) }
  }
}

// Takes the rules lowest id first. This is apart from `resume` so that its claims are about a chip
// that holds anything at all. They don't rely on the plan, which is checked as it's carried out.
fn Table.change_over(
  wanted: [Entry<n>],
  next_id: Int,
  row_count: Size,
  take chip: Mirror<n>,
) -> Table<n> fails TooFewRows {
  spec before = old chip
  proved require chip.rows.size == row_count and wanted.size < row_count
  proved require every entry in wanted { Int(entry.id) < next_id }
  claim if fails { Registers.write never called }
  claim if succeeds {
    result.next_id == next_id
      and result.chip.goes_on_from(before)
      and every entry: Entry<n> { result.has(entry) == wanted.has(entry) }
  }

  // After every write, each packet gets the chip's first answer or the list's. Every row ends
  // right.
  claim if succeeds and result.chip.is_true {
    result.is_healthy() and result.chip.gave_only(before, before.answer(), result.answer())
  }

  found = rows.read_all(row_count, edit chip)
  plan = changeover.plan(found, wanted.map(entry => entry.rule)) catch Shortage { indexes } {
    fail TooFewRows { ids: indexes.map(index => wanted[index].id) }
  }

  Plan { hidden_rows, interim, steps, sources } = take plan
  if sources.size != wanted.size { panic("a plan has a source for each rule") }
  disable_hidden_rows(found, hidden_rows, interim.entries, edit chip)
  spec unhidden = chip
  overlay = Overlay.write(steps, interim, chip)
  spec overlaid = overlay.chip
  proof answers.right_rows_agree(overlaid, overlay.layout.entries.held, -1)
  layout = layout_for(wanted, sources, overlay.layout.entries)
  overlay.check_stale_rows(steps, layout.entries)
  moves = overlay.moves
  var table = Table.take_over(layout, take overlay.chip, next_id)
  table.moves = moves
  spec cleared = table.chip
  proof answers.right_rows_agree(cleared, table.held(), -1)
  table.add_hidden_rules(wanted, sources)

  // If the steps changed the packet's answer, nothing since has changed it again.
  spec first = before.answer()
  spec last = table.answer()
  prove if table.chip.is_true { overlaid.answer() == first or overlaid.answer() == last }
  prove if table.chip.is_true { overlaid.gave_only(before, first, last) } by {
    mirror.writes_add_up(before, unhidden, overlaid, first, last)
  }

  prove if table.chip.is_true { cleared.gave_only(before, first, last) } by {
    mirror.writes_add_up(before, overlaid, cleared, first, last)
  }

  proof if table.chip.is_true {
    mirror.writes_add_up(before, cleared, table.chip, first, last)
  }

  table
}

// Disables the rows that an interim table doesn't have, and checks that it has the others right.
fn disable_hidden_rows<n>(
  found: [Rule<n>?],
  hiders: Map<Size, Size>,
  interim: entries.Entries<n>,
  edit chip: Mirror<n>,
) {
  spec before = old chip
  proved require chip.rows.size == found.size and if chip.is_true { chip.begins_with(found) }
  claim chip.goes_on_from(before) and interim.row_count == found.size
  claim every row, held in interim.held { held is not some(entry) or Int(entry.id) == row }
  claim if chip.is_true {
    are_right(chip, interim.held)
      and chip.answer() == before.answer()
      and chip.gave_only(before, before.answer(), before.answer())
  }

  if interim.row_count != found.size { panic("an interim table is the chip's size") }
  for row in reverse 0..found.size {
    invariant chip.goes_on_from(before)
    invariant every earlier in 0..row { chip.rows[earlier] == before.rows[earlier] }
    invariant every done in row..found.size {
      interim.held[done] is not some(entry) or Int(entry.id) == done
    }

    invariant if chip.is_true {
      every done in row..found.size { is_right(chip.rows[done], interim.held[done]) }
    }

    invariant if chip.is_true {
      chip.answer() == before.answer() and chip.gave_only(before, before.answer(), before.answer())
    }

    if interim.is_used(row) {
      is_found = found[row] is some(rule) and rule.is_like(interim.rule(row))
      if not is_found or Int(interim.id(row)) != row { panic("an interim table has what's found") }
    } else if found[row] is some(rule) {
      above = hiders[row]
      hider = found[above] else panic("a row that hides another is enabled")
      if above >= row or hider.pattern != rule.pattern { panic("only a hidden row goes first") }
      proof if chip.is_true {
        answers.hidden_row_is_needless(chip, row, rule, above, hider)
      }

      rows.disable(row, edit chip)
    }
  }
}

// An interim table that has taken its steps. It may have stale rows as well as the wanted rules.
type Overlay<n> { layout: Layout<n>, chip: Mirror<n>, moves: Int = 0, may_have_stale: Bool = true }

fn Overlay.write(steps: [Entry<n>], take layout: Layout<n>, take chip: Mirror<n>) -> Overlay<n> {
  spec before = old chip
  proved require chip.rows.size == layout.entries.row_count
  proved require every row, held in layout.entries.held {
    held is not some(entry) or Int(entry.id) == row
  }

  proved require if chip.is_true { are_right(chip, layout.entries.held) }
  claim result.chip.goes_on_from(before) and result.layout.entries.row_count == before.rows.size
  claim has_unique_ids(result.layout.entries.held)
  claim if result.chip.is_true {
    are_right(result.chip, result.layout.entries.held)
      and result.chip.gave_only(before, before.answer(), result.chip.answer())
      and (result.chip.answer() == before.answer() or result.is_settled(steps))
  }

  if steps.is_empty() { return Overlay { layout, chip } }
  if layout.entries.size >= layout.entries.row_count { panic("an interim table has a spare row") }

  proof answers.right_rows_agree(chip, layout.entries.held, -1)
  var table = Table { layout, chip, next_id: Int.max_value() }
  may_have_stale = table.take_steps(steps)
  moves = table.moves
  Overlay { layout: take table.layout, chip: take table.chip, moves, may_have_stale }
}

// Whether the packet's answer is one that disabling the stale rows won't change.
spec fn Overlay.is_settled(self, steps: [Entry<n>]) -> Bool {
  not @may_have_stale or any step in steps { is_winner(@layout.entries.held, step, @chip.packet) }
}

// A packet's answer changes once at most, since no step can beat an earlier one. A step may only
// replace a rule that it hides, unless it's the last. This returns false if the last one did that,
// and then no stale row may be left.
fn Table.take_steps(edit self, steps: [Entry<n>]) -> Bool {
  spec before = old self
  claim @is_hitless(before) and @held().size == before.held().size
  claim not result
    or @answer() == before.answer()
    or any step in steps { is_winner(@held(), step, @chip.packet) }

  for index, step in steps {
    invariant @is_hitless(before) and @held().size == before.held().size
    invariant every done in 0..index { steps[done].rule.priority >= steps[index - 1].rule.priority }
    invariant @answer() == before.answer()
      or any done in 0..index { is_winner(@held(), steps[done], @chip.packet) }

    if index > 0 and step.rule.priority >= steps[index - 1].rule.priority {
      panic("the steps go from the highest priority down")
    }

    is_swap = @get(step.id) is some(replaced)
      and (replaced.pattern != step.rule.pattern or replaced.priority > step.rule.priority)
    if is_swap and (index < steps.size - 1 or steps[..index].any(done => done.id == step.id)) {
      panic("only the last step replaces a stale row")
    }

    spec last = self
    @take_step(step)
    prove every done in 0..index {
      if is_winner(last.held(), steps[done], @chip.packet) {
        is_winner(@held(), steps[done], @chip.packet) and @answer() == last.answer()
      }
    } by {
      winners.lower_rule_changes_nothing(last.held(), @held(), step, steps[done], @chip.packet)
    }

    if is_swap { return false }
    proof winners.only_the_new_rule_can_win(last.held(), @held(), step, @chip.packet)
  }

  true
}

fn Table.take_step(edit self, step: Entry<n>) {
  claim @has_set(old self, step) and @is_hitless(old self)

  if @row_of(step.id) is not none {
    @replace(step.id, step.rule) catch _ { panic("the id was just found") }
  } else {
    if @size() == @capacity() or Int(step.id) >= @next_id { panic("a step has a row and an id") }
    @place(step)
  }
}

// Gives the rules their own ids and priorities, in the rows that they have in an interim table.
// They go in oldest first, since a search is quickest for a rule that loses every tie.
fn layout_for<n>(wanted: [Entry<n>], sources: [Source], interim: entries.Entries<n>) -> Layout<n> {
  proved require sources.size == wanted.size
  claim result.entries.row_count == interim.row_count
    and is_part_of(result.entries.held, interim.held)
  claim has_unique_ids(result.entries.held) and result.entries.size <= wanted.size
  claim every entry: Entry<n> {
    result.entries.held.has(entry)
      == any index in 0..wanted.size { wanted[index] == entry and sources[index] is :interim(_) }
  }

  var layout = Layout<n>.new(interim.row_count)
  for index, entry in wanted {
    invariant layout.entries.row_count == interim.row_count
      and is_part_of(layout.entries.held, interim.held)
    invariant has_unique_ids(layout.entries.held) and layout.entries.size <= index
    invariant every held: Entry<n> {
      layout.entries.held.has(held)
        == any done in 0..index { wanted[done] == held and sources[done] is :interim(_) }
    }

    :interim(id) = sources[index] else continue
    row = interim.row_of(id) else panic("every rule has been placed")
    if not interim.rule(row).is_like(entry.rule)
        or layout.entries.row_of(entry.id) is not none
        or layout.adopt(row, entry) is not none {
      panic("each rule has been placed once, and in order")
    }
  }

  layout.finish_adopting(Homes.around(layout.entries))
  layout
}

// Checks that no row which has changed an answer is about to be disabled as stale.
fn Overlay.check_stale_rows(self, steps: [Entry<n>], staying: entries.Entries<n>) {
  spec held = @layout.entries.held
  proved require has_unique_ids(held) and is_part_of(staying.held, held)
  claim if @is_settled(steps) {
    right_answer(staying.held, @chip.packet) == right_answer(held, @chip.packet)
  }

  for index, step in steps {
    invariant every done in 0..index {
      if is_winner(held, steps[done], @chip.packet) {
        right_answer(staying.held, @chip.packet) == right_answer(held, @chip.packet)
      }
    }

    row = @layout.entries.row_of(step.id) else panic("no step is undone")
    if not staying.is_used(row) { panic("no step is stale") }
    proof if is_winner(held, step, @chip.packet) {
      winners.winner_is_enough(held, staying.held, row, step, @chip.packet)
    }
  }

  if @may_have_stale { return }
  for row in 0..staying.row_count {
    invariant every done in 0..row { (staying.held[done] is none) == (held[done] is none) }

    if @layout.entries.is_used(row) != staying.is_used(row) { panic("no stale row is left") }
  }

  prove rule_hits(staying.held, @chip.packet) == rule_hits(held, @chip.packet)
}

fn Table.add_hidden_rules(edit self, wanted: [Entry<n>], sources: [Source]) {
  spec before = old self
  proved require sources.size == wanted.size
  proved require every entry in wanted { Int(entry.id) < @next_id }
  claim @is_hitless(before) and @answer() == before.answer() and @next_id == before.next_id
  claim every entry: Entry<n> {
    @has(entry)
      == (before.has(entry) or any index in 0..wanted.size {
        wanted[index] == entry and sources[index] is :hidden_by(_)
      })
  }

  for index, entry in wanted {
    invariant @is_hitless(before) and @answer() == before.answer() and @next_id == before.next_id
    invariant every held: Entry<n> {
      @has(held)
        == (before.has(held)
          or any done in 0..index { wanted[done] == held and sources[done] is :hidden_by(_) })
    }

    :hidden_by(other) = sources[index] else continue
    @add_hidden_rule(entry, hider: wanted[other].id)
  }
}

fn Table.add_hidden_rule(edit self, entry: Entry<n>, hider: RuleId) {
  spec before = old self
  claim @is_hitless(before) and @answer() == before.answer() and @next_id == before.next_id
  claim every held: Entry<n> { @has(held) == (before.has(held) or held == entry) }

  row = @row_of(hider) else panic("a rule that hides another is in the table")
  if @layout.entries.pattern(row) != entry.rule.pattern
      or not @layout.entries.precedes(row, entry)
      or @row_of(entry.id) is not none {
    panic("only a hidden rule comes last")
  }

  @take_step(entry)
  proof winners.only_the_new_rule_can_win(before.held(), @held(), entry, @chip.packet)
  prove @held().has(before.held()[row])
}

// Takes over a chip that's in use, and changes its rules to those of a list as one change.
part of tcam

pub data TooManyRules { count: Size, capacity: Size }
pub type BadId = repeated(RuleId) | negative(RuleId) | not_below_next(RuleId) | negative_next

// `ids` are those of the rules that need a new row, lowest first.
pub data TooFewRows { ids: List<RuleId> }

TooManyRules is Shown {
  fn text(self) -> Text {
    "the list has {@count} rules, but the table only holds {@capacity}"
  }
}

BadId is Shown {
  fn text(self) -> Text {
    match self {
      :repeated(id) => "id {Int(id)} is repeated"
      :negative(id) => "id {Int(id)} is negative"
      :not_below_next(id) => "id {Int(id)} isn't below the next id"
      :negative_next => "the next id is negative"
    }
  }
}

TooFewRows is Shown {
  fn text(self) -> Text {
    "there are too few rows to make the change safely, with {@ids.size} rules that need a new one"
  }
}

// Takes over a chip, whatever it holds, and returns a table with just these rules. They may be in
// any order. Each packet keeps getting the answer that it got before, or the one that they give.
// Nothing is written if the chip is right already, or if the call is refused.
pub fn Table.resume(wanted: [Entry<n>], next_id: RuleId) -> Table<n>
    fails WrongChip | TooManyRules | BadId | TooFewRows uses Registers {
  row_count = checked_row_count<n>()
  if wanted.size >= row_count {
    fail TooManyRules { count: wanted.size, capacity: row_count - 1 }
  }

  check_ids(wanted, next_id)

  var ranked = copy wanted
  ranked.sort_by_int(entry => Int(entry.id))
  ranked.sort_by_int(entry => ~entry.rule.priority)
  Table.change_over(ranked, Int(next_id), row_count, Mirror<n>.blank(row_count))
}

fn check_ids<n>(wanted: [Entry<n>], next_id: RuleId) {
  if Int(next_id) < 0 { fail BadId.negative_next }

  var seen = Set<Int>()
  for entry in wanted {
    if Int(entry.id) < 0 { fail BadId.negative(entry.id) }
    if entry.id >= next_id { fail BadId.not_below_next(entry.id) }
    if not seen.add(Int(entry.id)) { fail BadId.repeated(entry.id) }
  }
}

// Takes the rules from the highest priority down.
fn Table.change_over(
  ranked: [Entry<n>],
  next_id: Int,
  row_count: Size,
  take chip: Mirror<n>,
) -> Table<n> {
  var found = List<Rule<n>?>()
  for row in 0..row_count { found.push(rows.read(row, edit chip)) }

  plan = changeover.plan(found, ranked.map(entry => entry.rule)) catch Shortage { ranks } {
    fail TooFewRows { ids: ranks.map(rank => ranked[rank].id).sorted() }
  }

  Plan { hidden_rows, interim, steps, sources } = take plan
  for row, _ in hidden_rows { rows.disable(row, edit chip) }

  var placed = interim, moves = 0
  if not steps.is_empty() {
    var table = Table { layout: placed, chip, next_id: row_count + ranked.size }
    for step in steps { table.take_step(step) }
    (placed, chip, moves) = (take table.layout, take table.chip, table.moves)
  }

  var layout = Layout<n>.new(row_count)
  for rank, entry in ranked {
    :interim(id) = sources[rank] else continue
    row = placed.entries.row_of(id) else panic("every rule has been placed")
    if layout.adopt(row, entry) is not none { panic("the rules have been placed in order") }
  }

  layout.finish_adopting(Homes.around(layout.entries))
  var table = Table.take_over(layout, chip, next_id)
  table.moves = moves
  for rank, entry in ranked {
    if sources[rank] is :hidden_by(_) { table.place(entry) }
  }

  table
}

fn Table.take_step(edit self, step: Entry<n>) {
  if @row_of(step.id) is none {
    @place(step)
  } else {
    @replace(step.id, step.rule) catch _ { panic("the id was just found") }
  }
}

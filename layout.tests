import random { Rng }
import ./samples { random_pattern, random_text, rule }

// Builds a layout by hand. The first rule has the highest priority, and "" is a free row.
fn layout_of(texts: [Str]) -> Layout<1> {
  var layout = Layout<1>.new(texts.size)
  for row, text in texts {
    if text.is_empty() { continue }
    entry = Entry { id: RuleId(row), rule: rule(text, priority: -10 * row) }
    layout.put(row, entry)
  }

  layout
}

fn Layout.listed(self) -> List<Entry<n>?> {
  List<Entry<n>?>.filled_by(@entries.row_count, row => if @entries.is_used(row) {
    @entries.entry(row)
  } else {
    none
  })
}

fn newcomer(text: Str, priority: Int) -> Entry<1> {
  Entry { id: RuleId(1000), rule: rule(text, priority) }
}

fn steps(placement: Placement<1>) -> List<(Int, Int)> {
  placement.moves.map(move => (Int(move.from), Int(move.to)))
}

test "nothing moves if a free row will do" {
  var layout = layout_of(["0", "1", "", "1", "0"])
  placement = layout.place(newcomer("0", priority: -5))
  expect placement.moves.is_empty() and placement.row == 2
}

test "a chain jumps over the rules that it doesn't overlap" {
  var layout = layout_of(["00", "1", "1", "1", "0", "1", "1", ""])
  placement = layout.place(newcomer("00", priority: 5))
  expect steps(placement) == [(4, 7), (0, 4)] and placement.row == 0
}

test "a chain goes up if that's shorter, though the free row is farther" {
  var layout = layout_of(["", "1", "1", "1", "0", "0", "0", ""])
  placement = layout.place(newcomer("0", priority: -45))
  expect placement.moves.size == 1 and placement.moves[0].to == 0
}

test "a rule that was removed no longer holds a chain back" {
  var layout = layout_of(["00", "1", "0", "1", "1", ""])
  expect layout.remove(RuleId(2)) == 2 and layout.remove(RuleId(2)) is none
  filler = Entry { id: RuleId(9), rule: rule("1", priority: -20) }
  expect layout.place(filler).row == 2
  expect steps(layout.place(newcomer("00", priority: 5))) == [(0, 5)]
}

// Tries every chain in one direction that starts by taking a row from `first` to `last`.
fn fewest_moves(entries: [Entry<1>?], first: Int, last: Int, step: Int) -> Int? {
  var costs = List<Int?>.filled(entries.size, none), row = first
  while 0 <= row < entries.size and (last - row) * step >= 0 {
    costs[row] = 0
    row += step
  }

  var fewest = List<Int>()
  row = first
  while 0 <= row < entries.size {
    if costs[row] is some(cost) {
      if entries[row] is some(moved) {
        var to = row + step
        while 0 <= to < entries.size {
          costs[to] = min(cost + 1, costs[to] else cost + 1)
          if entries[to] is some(other) and other.rule.pattern.overlaps(moved.rule.pattern) {
            break
          }

          to += step
        }
      } else {
        fewest.push(cost)
      }
    }

    row += step
  }

  fewest.min()
}

test "no chain in one direction is shorter than the one that's found" (seed: u32) {
  var rng = random.new(seed)
  chance_of_care = rng.float()
  row_count = each(40, 300)  // The search goes by groups of 64 rows.
  var texts = List.filled_by(row_count, _ => random_text(edit rng, 5, chance_of_care))
  for _ in 0..rng.between(1, 3) { texts[rng.below(row_count)] = "" }
  var layout = layout_of(texts.map(text => text[..]))

  text = random_text(edit rng, 5, chance_of_care)
  entry = newcomer(text, priority: 5 - 10 * rng.below(row_count + 1))
  Bounds { above, below } = layout.bounds(entry, layout.whole_table())
  downward = fewest_moves(layout.listed(), above + 1, below, step: 1)
  upward = fewest_moves(layout.listed(), below - 1, above, step: -1)
  expect layout.place(entry).moves.size == [downward, upward].filter_map(moves => moves).min()
}

test "a rule that links two unrelated ones swaps them, with one free row on either side" {
  var layout = Layout<1>.new(3)
  first = each(0, 1)
  layout.put(first, Entry { id: RuleId(0), rule: rule("0", priority: 1) })
  layout.put(first + 1, Entry { id: RuleId(1), rule: rule("1", priority: 3) })

  placement = layout.place(newcomer("*", priority: 2))
  expect layout.listed().map(entry => entry?.rule.priority) == [3, 2, 1]
  expect placement.moves.size <= 3
}

test "one rule rises past many, where they could all have sunk past it" {
  var layout = Layout<1>.new(20)
  for row in 5..10 {
    entry = Entry { id: RuleId(row), rule: rule("0", priority: 1) }
    layout.put(row, entry)
  }

  layout.put(10, Entry { id: RuleId(10), rule: rule("1", priority: 3) })
  placement = layout.place(newcomer("*", priority: 2))
  expect placement.moves.size == 1 and placement.moves[0].from == 10
}

test "the fewer rules cross, however many there are on each side" {
  (low_count, high_count) = (each(1, 63, 64, 65, 600), each(1, 63, 64, 65, 600))
  fewer = min(low_count, high_count)
  var layout = Layout<1>.new(4000)
  for index in 0..low_count + high_count {
    added = if index < low_count { rule("0", priority: 1) } else { rule("1", priority: 3) }
    pattern = added.pattern.with_field(1, 11, u32(index))
    layout.put(1000 + index, Entry { id: RuleId(2000 + index), rule: Rule { ..added, pattern } })
  }

  // One more move may free a row between the two sides.
  expect fewer <= layout.place(newcomer("*", priority: 2)).moves.size <= fewer + 1
}

fn are_plainly_in_order(entries: [Entry<1>?]) -> Bool {
  rules = entries.filter_map(entry => entry?.rule)
  for row, later in rules {
    is_overtaken = rules[..row].any(earlier => {
      earlier.priority < later.priority and earlier.pattern.overlaps(later.pattern)
    })

    if is_overtaken { return false }
  }

  true
}

test "any rule fits in the last free row, and every move keeps the order" (seed: u32) {
  var rng = random.new(seed)
  row_count = rng.between(1, 24)
  var layout = Layout<1>.new(row_count), replayed = List<Entry<1>?>.filled(row_count, none)
  for number in 0..80 {
    if layout.entries.size == row_count {
      id = layout.entries.id(rng.below(row_count))
      replayed[layout.remove(id) else panic("the id is in the layout")] = none
    }

    text = random_text(edit rng, 5, rng.float().sqrt())
    entry = Entry { id: RuleId(number), rule: rule(text, priority: rng.below(12)) }
    placement = layout.place(entry)
    for move in placement.moves {
      expect replayed[move.to] is none and replayed[move.from]?.rule == move.rule
      replayed[move.to] = replayed[move.from]
      expect are_plainly_in_order(replayed)
      replayed[move.from] = none
    }

    expect replayed[placement.row] is none
    replayed[placement.row] = entry
    expect are_plainly_in_order(replayed) and replayed == layout.listed()
  }
}

test "a slide keeps the order and comes to an end, whatever happens between its moves" (seed: u32) {
  var rng = random.new(seed), layout = Layout<1>.new(60)
  (step, chance_of_care) = (rng.between(-1, 1), rng.float() / 2.0)
  for number in 0..70 {
    if layout.entries.size == 50 or rng.chance(0.1) {
      row = rng.below(60)
      if layout.entries.is_used(row) { _ = layout.remove(layout.entries.id(row)) }
    }

    if layout.entries.size == 50 { continue }
    priority = if number < 20 { 1000 - 50 * number } else { 500 + step * number + rng.below(2) }
    added = rule(random_text(edit rng, 5, chance_of_care), priority)
    _ = layout.place(Entry { id: RuleId(number), rule: added })

    most_moves = rng.below(4)
    moves = layout.continue_slide(most_moves)
    expect moves.size == most_moves or (moves.size < most_moves and not layout.is_sliding())
    expect are_plainly_in_order(layout.listed())
  }

  _ = layout.continue_slide(2 * layout.entries.size + 1)
  expect not layout.is_sliding()
}

// The plain search, which compares every pattern.
fn Layout.plain_overlapping(self, pattern: Pattern<n>) -> List<Size> {
  var rows = List<Size>()
  for row in 0..@entries.row_count {
    if @entries.is_used(row) and @entries.pattern(row).overlaps(pattern) { rows.push(row) }
  }

  rows
}

fn Layout.check_searches(edit self, entry: Entry<n>, edit rng: Rng) {
  row_count = @entries.row_count
  expected = @plain_overlapping(entry.rule.pattern)
  first = rng.below(row_count)
  last = rng.between(first, row_count - 1)
  for span in [
    Span { direction: :down, first: 0, last: row_count },
    Span { direction: :down, first, last },
    Span { direction: :up, first: last, last: first },
  ] {
    expect @overlapping(entry.rule.pattern, span).sorted() == expected.filter(row => span.has(row))
  }

  rank = (-entry.rule.priority, Int(entry.id))
  leaders = expected.filter(row => (-@entries.priority(row), Int(@entries.id(row))) <= rank)
  above: Int = leaders.last() else -1
  below = expected.first_where(row => not leaders.has(row)) else row_count
  expect @bounds(entry, @whole_table()) == Bounds { above, below }
  expect @bounds(entry, Bounds { above: first, below: last })
    == Bounds { above: max(above, first), below: min(below, last) }

  from = rng.choice(expected) else return
  neighbors = @plain_overlapping(@entries.pattern(from))
  expect @fence(from, :down, row_count) == (neighbors.first_where(row => row > from) else row_count)
  expect @fence(from, :up, -1) == (neighbors.last_where(row => row < from) else -1)
}

test "the searches find what comparing every pattern does" (seed: u32) {
  var rng = random.new(seed)
  has_tree = each(false, true)
  (row_count, chance_of_one_word) = (rng.between(1, 5000), [0.0, 0.9][rng.below(2)])
  var layout = Layout<2>.new(row_count)

  // Priorities mostly fall from row to row, so that their ranges rule some rows out.
  for id in 0..rng.below(300) {
    row = rng.below(row_count)
    if layout.entries.is_used(row) { _ = layout.remove(layout.entries.id(row)) }
    priority = if rng.chance(0.05) { rng.below(20) } else { 20 - 20 * row / row_count }
    var pattern = random_pattern(edit rng, rng.below(4))

    // Rules that care about just one word make separate families.
    if rng.chance(chance_of_one_word) {
      pattern = Pattern<2>.anything().with_field(32 * rng.below(2), 8, u32(rng.below(256)))
    }

    added = Rule { pattern, priority, action: 0 }
    layout.put(row, Entry { id: RuleId(id), rule: added })
    if rng.chance(0.3) { _ = layout.remove(RuleId(rng.between(0, id))) }
    if has_tree and (id == 0 or rng.chance(0.01)) { layout.build_trees() }
  }

  for sparseness in 0..8 {
    wanted = Rule {
      pattern: random_pattern(edit rng, sparseness),
      priority: rng.below(22),
      action: 0,
    }

    layout.check_searches(Entry { id: RuleId(rng.below(400)), rule: wanted }, edit rng)
  }
}

test "nothing is found beyond either end" {
  var layout = layout_of(["*"] + List<Str>.filled(1022, "") + ["*"])
  expect layout.fence(0, :up, -1) == -1 and layout.fence(1023, :down, 1024) == 1024
}

test "a rule passes over the nearest free row for one that last held its pattern" {
  var layout = layout_of(List.filled_by(12, row => row.to_radix(2, 4)).map(text => text[..]))
  for id in [4, 6, 8] { _ = layout.remove(RuleId(id)) }
  for priority in [1, 0, 1, 0] { layout.homes.note_arrival(priority, layout.entries) }
  expect layout.free_row_within(layout.whole_table(), rule("1111", priority: -60)) == 6
  expect layout.free_row_within(layout.whole_table(), rule("1000", priority: -60)) == 8
}

// Compares a rule with every other.
fn Layout.is_plainly_in_order(self, row: Size) -> Bool {
  rank = (-@entries.priority(row), Int(@entries.id(row)))
  @plain_overlapping(@entries.pattern(row))
    .all(other => (other < row) == ((-@entries.priority(other), Int(@entries.id(other))) < rank))
}

test "rules that share a few priorities stay in order, as their mix shifts" (seed: u32) {
  var rng = random.new(seed), layout = Layout<1>.new(rng.between(700, 1500))
  priorities = [0, 1, 2, rng.choice([3, 32, -1]) else 3]
  chance_of_care = rng.float().sqrt()
  var weights = [1.0; 4]
  for number in 0..200 {
    if rng.chance(0.05) { weights[rng.below(4)] = 8.0 * rng.float() }
    if rng.chance(0.1) { _ = layout.remove(RuleId(rng.between(0, number))) }

    id = RuleId(if rng.chance(0.05) { rng.between(0, number) } else { number })
    priority = priorities[rng.weighted(weights) else 0]
    added = rule(random_text(edit rng, 10, chance_of_care), priority)
    placement = layout.place(Entry { id, rule: added })
    expect layout.is_plainly_in_order(placement.row)
  }

  expect are_plainly_in_order(layout.listed())
}

test "a stray is sent home, and doesn't drag a new rule after it" {
  var layout = Layout<1>.new(1000)
  for priority in [1, 0, 1, 0] { layout.homes.load.note_arrival(priority, layout.entries) }
  for row in 0..1000 by 10 {
    layout.put(row, Entry { id: RuleId(row), rule: rule("0", -row) })
  }

  layout.put(905, Entry { id: RuleId(905), rule: rule("1", priority: -105) })

  placement = layout.place(newcomer("1", priority: -205))
  expect steps(placement) is [(905, to)] and to < placement.row < 250
}

import random
import ./samples { random_text, rule }

// Builds a layout by hand. The first rule has the highest priority, and "" is a free row.
fn layout_of(texts: [Str]) -> Layout<1> {
  var layout = Layout<1>.new(texts.size)
  for row, text in texts {
    if text.is_empty() { continue }
    entry = Entry { id: RuleId(row), rule: rule(text, priority: -10 * row) }
    layout.put(row, entry, layout.index.overlapping(entry.rule.pattern))
  }

  layout
}

fn newcomer(text: Str, priority: Int) -> Entry<1> {
  Entry { id: RuleId(1000), rule: rule(text, priority) }
}

fn steps(placement: Placement<1>) -> List<(Int, Int)> {
  placement.moves.map(move => (Int(move.from), Int(move.to)))
}

test "nothing moves if a free row will do" {
  var layout = layout_of(["0", "1", "", "1", "0"])
  placement = layout.place(newcomer("0", priority: -5))
  expect placement.moves.is_empty() and placement.row == 2
}

test "a chain jumps over the rules that it doesn't overlap" {
  var layout = layout_of(["00", "1", "1", "1", "0", "1", "1", ""])
  placement = layout.place(newcomer("00", priority: 5))
  expect steps(placement) == [(4, 7), (0, 4)] and placement.row == 0
}

test "a chain goes up if that's shorter, though the free row is farther" {
  var layout = layout_of(["", "1", "1", "1", "0", "0", "0", ""])
  placement = layout.place(newcomer("0", priority: -45))
  expect placement.moves.size == 1 and placement.moves[0].to == 0
}

test "a rule that was removed no longer holds a chain back" {
  var layout = layout_of(["00", "1", "0", "1", "1", ""])
  expect layout.remove(RuleId(2)) == 2 and layout.remove(RuleId(2)) is none
  filler = Entry { id: RuleId(9), rule: rule("1", priority: -20) }
  expect layout.place(filler).row == 2
  expect steps(layout.place(newcomer("00", priority: 5))) == [(0, 5)]
}

// Tries every chain in one direction that starts by taking a row from `first` to `last`.
fn fewest_moves(entries: [Entry<1>?], first: Int, last: Int, step: Int) -> Int? {
  var costs = List<Int?>.filled(entries.size, none), row = first
  while 0 <= row < entries.size and (last - row) * step >= 0 {
    costs[row] = 0
    row += step
  }

  var fewest = List<Int>()
  row = first
  while 0 <= row < entries.size {
    if costs[row] is some(cost) {
      if entries[row] is some(moved) {
        var to = row + step
        while 0 <= to < entries.size {
          costs[to] = min(cost + 1, costs[to] else cost + 1)
          if entries[to] is some(other) and other.rule.pattern.overlaps(moved.rule.pattern) {
            break
          }

          to += step
        }
      } else {
        fewest.push(cost)
      }
    }

    row += step
  }

  fewest.min()
}

test "no chain in one direction is shorter than the one that's found" (seed: u32) {
  var rng = random.new(seed)
  chance_of_care = rng.float()
  var texts = List.filled_by(40, _ => random_text(edit rng, 5, chance_of_care))
  for _ in 0..rng.between(1, 3) { texts[rng.below(40)] = "" }
  var layout = layout_of(texts.map(text => text[..]))

  text = random_text(edit rng, 5, chance_of_care)
  entry = newcomer(text, priority: 5 - 10 * rng.below(41))
  Bounds { above, below } = layout.bounds(entry, layout.index.overlapping(entry.rule.pattern))
  downward = fewest_moves(layout.entries, above + 1, below, step: 1)
  upward = fewest_moves(layout.entries, below - 1, above, step: -1)
  expect layout.place(entry).moves.size == [downward, upward].filter_map(moves => moves).min()
}

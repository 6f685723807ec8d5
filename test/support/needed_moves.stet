// Works out, by comparing every pattern, how many moves a change needs for itself. Throughout,
// `rows` has what each row held before the change.
import ./checked_chip { Held }

// Returns none if two rules that it overlaps have to be swapped first, since a chain won't do then.
pub fn to_place<n>(rows: [Held<n>?], arriving: Held<n>) -> Int? {
  var above = -1, below = rows.size
  for row, held in rows {
    if held is some(rival) and rival.rule.pattern.overlaps(arriving.rule.pattern) {
      if rival.rank() >= arriving.rank() { above = row } else { below = min(below, row) }
    }
  }

  if below < above { return none }
  shorter(chain(rows, above + 1, below, step: 1), chain(rows, below - 1, above, step: -1))
}

// The moves that it takes to get a row's rule out of it.
pub fn to_vacate<n>(rows: [Held<n>?], row: Size) -> Int {
  downward = chain(rows, row + 1, reach(rows, row, step: 1), step: 1)
  upward = chain(rows, row - 1, reach(rows, row, step: -1), step: -1)
  1 + shorter(downward, upward)
}

fn shorter(one: Int?, other: Int?) -> Int {
  [one, other].filter_map(moves => moves).min() else panic("a row is free")
}

// The fewest moves in one direction that free one of the rows from `first` to `last`.
fn chain<n>(rows: [Held<n>?], first: Int, last: Int, step: Int) -> Int? {
  var moves = 0, within_moves = last, farthest = last, row = first
  while 0 <= row < rows.size {
    if row * step > within_moves * step { (moves, within_moves) = (moves + 1, farthest) }
    if rows[row] is none { return moves }
    farthest = step * max(farthest * step, reach(rows, row, step) * step)
    row += step
  }

  none
}

// The nearest row in one direction that overlaps a row's rule, or else the one outside the table.
fn reach<n>(rows: [Held<n>?], from: Size, step: Int) -> Int {
  moved = rows[from] else panic("the row has a rule")
  var row = from + step
  while 0 <= row < rows.size {
    if rows[row] is some(other) and other.rule.pattern.overlaps(moved.rule.pattern) { break }
    row += step
  }

  row
}

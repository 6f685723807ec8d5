// What it means for rules to be in order, and for a move to be safe. It's only used in claims.
// Throughout, `held` has the rule in each row, or none if the row is free.

import ./entries { Entry, overlaps_at }
import ./layout { Move }
import ./pattern { Pattern, overlap }

// Where two rules overlap, the one that should win has the earlier row.
pub spec fn is_in_order<n>(held: [Entry<n>?]) -> Bool {
  opaque
  every later in 0..held.size {
    every earlier in 0..later {
      if held[earlier] is some(a)
          and held[later] is some(b)
          and overlap(a.rule.pattern, b.rule.pattern) {
        a.outranks(b)
      }
    }
  }
}

// Whether a rule would be in order with all the others if it were in a row.
pub spec fn fits_at<n>(held: [Entry<n>?], row: Int, entry: Entry<n>) -> Bool {
  every other in 0..held.size {
    if held[other] is some(rival) and overlap(rival.rule.pattern, entry.rule.pattern) {
      other == row or if other < row { rival.outranks(entry) } else { entry.outranks(rival) }
    }
  }
}

// A safe move takes a rule to a free row, and passes no rule that it overlaps.
pub spec fn is_safe<n>(held: [Entry<n>?], move: Move<n>) -> Bool {
  Move { rule, from, to } = move
  from < held.size
    and to < held.size
    and held[from]?.rule == rule
    and held[to] is none
    and every row in min(from, to) + 1..max(from, to) { not overlaps_at(held, row, rule.pattern) }
}

pub spec fn after_move<n>(held: [Entry<n>?], move: Move<n>) -> [Entry<n>?] {
  require move.from < held.size, move.to < held.size

  held.with_item_at(move.from, none).with_item_at(move.to, held[move.from])
}

// What the rows hold after some moves, or none if any of those isn't safe.
pub spec fn after_moves<n>(held: [Entry<n>?], moves: [Move<n>]) -> List<Entry<n>?>? {
  opaque

  claim if result is some(moved) { moved.size == held.size }

  last = moves.last() else return held
  before = try after_moves(held, moves[..moves.size - 1])
  if is_safe(before, last) { after_move(before, last) } else { none }
}

pub proof fn freeing_keeps_order<n>(held: [Entry<n>?], row: Int) {
  require is_in_order(held), 0 <= row < held.size
  claim is_in_order(held.with_item_at(row, none))
}

pub proof fn fitting_keeps_order<n>(held: [Entry<n>?], row: Int, entry: Entry<n>) {
  require is_in_order(held), 0 <= row < held.size, fits_at(held, row, entry)
  claim is_in_order(held.with_item_at(row, entry))
}

pub proof fn held_rule_fits<n>(held: [Entry<n>?], row: Int) {
  require is_in_order(held), 0 <= row < held.size
  claim if held[row] is some(entry) { fits_at(held, row, entry) }
}

pub spec fn has_unique_ids<n>(held: [Entry<n>?]) -> Bool {
  every later in 0..held.size {
    every earlier in 0..later { held[later] is none or held[earlier]?.id != held[later]?.id }
  }
}

// Whether each of some rules has the pattern and the action of what's held in the same row.
pub spec fn is_part_of<n>(some_rows: [Entry<n>?], held: [Entry<n>?]) -> Bool {
  some_rows.size == held.size and every row in 0..held.size {
    if some_rows[row] is some(entry) { held[row] is some(other) and other.rule.is_like(entry.rule) }
  }
}

// What the rows hold once some of them have been freed.
pub spec fn without_rows<n>(held: [Entry<n>?], freed: [Size]) -> [Entry<n>?] {
  opaque

  claim result.size == held.size and every row in 0..held.size {
    result[row] == if (any each in freed { each == row }) { none } else { held[row] }
  }

  first = freed.first() else return held
  rest = without_rows(held, freed[1..])
  if first < held.size { rest.with_item_at(first, none) } else { rest }
}

pub spec fn is_rising(rows: [Size]) -> Bool {
  every later in 0..rows.size {
    every earlier in 0..later { rows[earlier] < rows[later] }
  }
}

pub spec fn rule_count<n>(held: [Entry<n>?]) -> Int { held.count(each => each is not none) }

pub proof fn moves_keep_the_rules<n>(held: [Entry<n>?], moves: [Move<n>], moved: [Entry<n>?]) {
  require after_moves(held, moves) == moved, has_unique_ids(held)
  decreases moves.size
  claim has_unique_ids(moved) and rule_count(moved) == rule_count(held)
  claim every entry: Entry<n> { moved.has(entry) == held.has(entry) }

  if moves.last() is some(last) and after_moves(held, moves[..moves.size - 1]) is some(before) {
    moves_keep_the_rules(held, moves[..moves.size - 1], before)
  }
}

// If a list of moves is safe, so is each one when its turn comes.
pub proof fn each_move_is_safe<n>(held: [Entry<n>?], moves: [Move<n>], index: Int) {
  require after_moves(held, moves) is not none, 0 <= index < moves.size
  decreases moves.size
  claim after_moves(held, moves[..index]) is some(before)
    and is_safe(before, moves[index])
    and after_moves(held, moves[..index + 1]) == after_move(before, moves[index])

  earlier = moves[..moves.size - 1]
  if index < earlier.size { each_move_is_safe(held, earlier, index) }
}

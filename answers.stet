// The answer that a table's rules give a packet, and how the chip's can differ from it. It's only
// used in claims.

import ./entries { Entry, RuleId }
import ./layout { Move }
import ./mirror { Mirror, first_hit, hit, is_on, shows }
import ./order { after_move, is_in_order, is_rising, is_safe, without_rows }
import ./pattern { Pattern, Rule, overlap }
import ./simulator { Row }

pub spec fn is_matched<n>(pattern: Pattern<n>, key: [u32; n]) -> Bool {
  opaque
  every word in 0..n { (key[word] & pattern.care[word]) == pattern.value[word] }
}

spec fn rule_hit<n>(held: Entry<n>?, key: [u32; n]) -> u32? {
  if held is some(entry) and is_matched(entry.rule.pattern, key) { entry.rule.action } else { none }
}

pub spec fn rule_hits<n>(held: [Entry<n>?], key: [u32; n]) -> [u32?] {
  held.map(each => rule_hit(each, key))
}

pub spec fn right_answer<n>(held: [Entry<n>?], key: [u32; n]) -> u32? {
  first_hit(rule_hits(held, key))
}

// The right answer is the action of the rule that outranks all the others that match, whichever
// rows they're in. There's only no answer if no rule matches.
pub proof fn highest_priority_wins<n>(held: [Entry<n>?], key: [u32; n]) {
  require is_in_order(held)
  claim (right_answer(held, key) is none) == every each in held {
    each is not some(entry) or not is_matched(entry.rule.pattern, key)
  }

  claim right_answer(held, key) is none or any best in held {
    best is some(winner)
      and is_matched(winner.rule.pattern, key)
      and right_answer(held, key) == winner.rule.action
      and every each in held {
        if each is some(entry) and is_matched(entry.rule.pattern, key) { winner.outranks(entry) }
      }
  }

  hits = rule_hits(held, key)
  unfold first_hit(hits)
  if hits.find_where(hit => hit is not none) is some(first) and held[first] is some(winner) {
    prove every row in 0..held.size {
      if held[row] is some(entry) and is_matched(entry.rule.pattern, key) { winner.outranks(entry) }
    } by {
      prove hits[row] is not none
      if held[row] is some(entry) {
        shared_packet_is_an_overlap(winner.rule.pattern, entry.rule.pattern, key)
      }
    }
  }
}

// Whether a row has the whole of the rule that belongs in it, or is disabled if none does.
pub spec fn is_right<n>(row: Row<n>, held: Entry<n>?) -> Bool {
  if held is some(entry) { shows(row, entry.rule) } else { not is_on(row) }
}

pub spec fn are_right<n>(chip: Mirror<n>, held: [Entry<n>?]) -> Bool {
  chip.rows.size == held.size and every row in 0..held.size { is_right(chip.rows[row], held[row]) }
}

// Whether each row, except perhaps one, does for the packet just what its rule should.
pub spec fn agrees_but_for<n>(chip: Mirror<n>, held: [Entry<n>?], corrupt: Int) -> Bool {
  chip.rows.size == held.size and every row in 0..held.size {
    row == corrupt or chip.hits()[row] == rule_hits(held, chip.packet)[row]
  }
}

pub spec fn agrees<n>(chip: Mirror<n>, held: [Entry<n>?]) -> Bool {
  chip.hits() == rule_hits(held, chip.packet)
}

pub proof fn right_row_hits_alike<n>(row: Row<n>, held: Entry<n>?, key: [u32; n]) {
  require is_right(row, held)
  claim hit(row, key) == rule_hit(held, key)

  if held is some(entry) { unfold is_matched(entry.rule.pattern, key) }
}

pub proof fn shared_packet_is_an_overlap<n>(a: Pattern<n>, b: Pattern<n>, key: [u32; n]) {
  require is_matched(a, key), is_matched(b, key)
  claim overlap(a, b)
}

// With two rows enabled, a packet gets what it would with just one of them or just the other.
pub proof fn one_row_is_needless(hits: [u32?], one: Int, other: Int) {
  require 0 <= one < hits.size, 0 <= other < hits.size, one != other
  claim first_hit(hits) == first_hit(hits.with_item_at(one, none))
    or first_hit(hits) == first_hit(hits.with_item_at(other, none))
}

proof fn copy_gives_the_same(hits: [u32?], from: Int, to: Int) {
  require 0 <= from < hits.size, 0 <= to < hits.size, hits[to] is none, from != to
  require hits[from] is none or every row in min(from, to) + 1..max(from, to) { hits[row] is none }
  claim first_hit(hits.with_item_at(to, hits[from])) == first_hit(hits)
  claim first_hit(hits.with_item_at(to, hits[from]).with_item_at(from, none)) == first_hit(hits)
}

// If a packet matches the rule that's moving, it matches none of those that it passes.
proof fn safe_move_passes_no_hit<n>(held: [Entry<n>?], move: Move<n>, key: [u32; n]) {
  spec hits = rule_hits(held, key)

  require is_safe(held, move)

  claim hits[move.from] is none
    or every row in min(move.from, move.to) + 1..max(move.from, move.to) { hits[row] is none }
  claim rule_hits(after_move(held, move), key)
    == hits.with_item_at(move.to, hits[move.from]).with_item_at(move.from, none)

  prove every row in min(move.from, move.to) + 1..max(move.from, move.to) {
    if hits[move.from] is not none { hits[row] is none }
  } by {
    if held[row] is some(passed) and hits[row] is not none {
      shared_packet_is_an_overlap(passed.rule.pattern, move.rule.pattern, key)
    }
  }
}

pub proof fn safe_move_keeps_the_right_answer<n>(held: [Entry<n>?], move: Move<n>, key: [u32; n]) {
  require is_safe(held, move)
  claim right_answer(after_move(held, move), key) == right_answer(held, key)

  // No row between the two answers the packet, so it can't tell which of them has the rule.
  safe_move_passes_no_hit(held, move, key)
  copy_gives_the_same(rule_hits(held, key), move.from, move.to)
}

// No write of a safe move changes the packet's answer, if it keeps clear of any corrupt row.
pub proof fn safe_move_is_unseen<n>(
  before: Mirror<n>,
  after: Mirror<n>,
  held: [Entry<n>?],
  move: Move<n>,
  corrupt: Int,
) {
  require is_safe(held, move), after.is_true, agrees_but_for(before, held, corrupt)
  require after.has_moved(before, move.rule, move.from, move.to), not move.touches(corrupt)
  claim after.answer() == before.answer()
    and after.gave_only(before, before.answer(), before.answer())
  claim agrees_but_for(after, after_move(held, move), corrupt)

  hits = before.hits()
  right_row_hits_alike(after.rows[move.to], held[move.from], after.packet)
  safe_move_passes_no_hit(held, move, after.packet)
  copy_gives_the_same(hits, move.from, move.to)
  prove after.hits() == hits.with_item_at(move.to, hits[move.from]).with_item_at(move.from, none)
}

// As a rule leaves a corrupt row, the packet gets the corrupt answer or the right one.
pub proof fn leaving_a_corrupt_row_is_safe<n>(
  before: Mirror<n>,
  after: Mirror<n>,
  held: [Entry<n>?],
  move: Move<n>,
) {
  require is_safe(held, move), after.is_true, agrees_but_for(before, held, move.from)
  require after.has_moved(before, move.rule, move.from, move.to)
  claim agrees(after, after_move(held, move))
    and after.gave_only(before, before.answer(), after.answer())

  hits = before.hits()
  both = hits.with_item_at(move.to, after.hits()[move.to])
  right_row_hits_alike(after.rows[move.to], held[move.from], after.packet)
  one_row_is_needless(both, move.to, move.from)
  prove hits.with_item_at(move.to, none) == hits and both.with_item_at(move.to, none) == hits
  prove both.with_item_at(move.from, none) == after.hits()
}

// No packet is affected by a row that's right.
pub proof fn right_rows_agree<n>(chip: Mirror<n>, held: [Entry<n>?], corrupt: Int) {
  require chip.rows.size == held.size
  claim if every row in 0..held.size { row == corrupt or is_right(chip.rows[row], held[row]) } {
    agrees_but_for(chip, held, corrupt)
  }

  right_rows_hit_alike(chip, held)
}

pub proof fn mending_keeps_agreement<n>(
  before: Mirror<n>,
  after: Mirror<n>,
  held: [Entry<n>?],
  row: Int,
  wanted: Entry<n>?,
) {
  require after.changed_only(before, row),
    held.size == after.rows.size,
    is_right(after.rows[row], wanted)
  claim if agrees_but_for(before, held, row) { agrees(after, held.with_item_at(row, wanted)) }

  right_row_hits_alike(after.rows[row], wanted, after.packet)
}

// Disabling some rows from the last up leaves a packet its answer, or the one that it will end
// with.
pub proof fn clearing_exposes_nothing(before: [u32?], now: [u32?], after: [u32?], first: Int) {
  require now.size == before.size, after.size == before.size
  require every row, hit in after { hit is none or hit == before[row] }
  require every row, hit in now {
    hit == if row < first { before[row] } else { after[row] }
  }

  claim first_hit(now) == first_hit(before) or first_hit(now) == first_hit(after)
}

// If some rows are freed from the last up, a packet's answer changes once at most.
pub proof fn later_rows_can_go_first<n>(
  held: [Entry<n>?],
  leaving: [Size],
  index: Int,
  key: [u32; n],
) {
  require is_rising(leaving), 0 <= index < leaving.size

  spec last = without_rows(held, leaving[index + 1..])
  spec now = without_rows(held, leaving[index..])
  claim right_answer(last, key) == right_answer(held, key)
    or right_answer(last, key) == right_answer(now, key)

  first = leaving[index] + 1
  prove every row in 0..held.size {
    last[row] == if row < first { held[row] } else { now[row] }
  }

  clearing_exposes_nothing(rule_hits(held, key), rule_hits(last, key), rule_hits(now, key), first)
}

// No packet reaches a row if an earlier one has the same pattern.
pub proof fn hidden_row_is_needless<n>(
  chip: Mirror<n>,
  row: Int,
  hidden: Rule<n>,
  above: Int,
  hider: Rule<n>,
) {
  require 0 <= above < row < chip.rows.size, hider.pattern == hidden.pattern
  require shows(chip.rows[row], hidden), shows(chip.rows[above], hider)
  claim first_hit(chip.hits().with_item_at(row, none)) == chip.answer()

  right_row_hits_alike(chip.rows[row], Entry { id: RuleId(0), rule: hidden }, chip.packet)
  right_row_hits_alike(chip.rows[above], Entry { id: RuleId(0), rule: hider }, chip.packet)
  prove chip.hits()[row] is none or chip.hits()[above] is not none
}

// A row that's right does for the packet just what its rule should.
pub proof fn right_rows_hit_alike<n>(chip: Mirror<n>, held: [Entry<n>?]) {
  require chip.rows.size == held.size
  claim every row in 0..held.size {
    if is_right(chip.rows[row], held[row]) { chip.hits()[row] == rule_hits(held, chip.packet)[row] }
  }

  prove every row in 0..held.size {
    if is_right(chip.rows[row], held[row]) { chip.hits()[row] == rule_hits(held, chip.packet)[row] }
  } by {
    right_row_hits_alike(chip.rows[row], held[row], chip.packet)
  }
}

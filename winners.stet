// Which rule wins a packet, and how a change of the rules can alter that. It's only used in claims.

import ./answers { highest_priority_wins, is_matched, right_answer, rule_hits }
import ./entries { Entry }
import ./mirror { first_hit }
import ./order { has_unique_ids, is_in_order, is_part_of }

// Whether a rule is held, matches a packet and outranks every other that does.
pub spec fn is_winner<n>(held: [Entry<n>?], winner: Entry<n>, key: [u32; n]) -> Bool {
  held.has(winner) and is_matched(winner.rule.pattern, key) and every each in held {
    if each is some(entry) and is_matched(entry.rule.pattern, key) { winner.outranks(entry) }
  }
}

// Whether `after` has gained an entry, lost any other with that id, and kept the rest.
spec fn is_set<n>(before: [Entry<n>?], after: [Entry<n>?], added: Entry<n>) -> Bool {
  every entry: Entry<n> {
    after.has(entry) == (entry == added or (before.has(entry) and entry.id != added.id))
  }
}

proof fn winner_answers<n>(held: [Entry<n>?], winner: Entry<n>, key: [u32; n]) {
  require is_in_order(held), has_unique_ids(held), is_winner(held, winner, key)
  claim right_answer(held, key) == winner.rule.action

  highest_priority_wins(held, key)
}

pub proof fn lower_rule_changes_nothing<n>(
  before: [Entry<n>?],
  after: [Entry<n>?],
  added: Entry<n>,
  winner: Entry<n>,
  key: [u32; n],
) {
  require is_in_order(before), has_unique_ids(before), is_in_order(after), has_unique_ids(after)
  require is_set(before, after, added), is_winner(before, winner, key)
  require added.id != winner.id, winner.outranks(added)
  claim is_winner(after, winner, key) and right_answer(after, key) == right_answer(before, key)

  prove every each in after {
    if each is some(entry) { entry == added or before.has(entry) }
  }

  winner_answers(before, winner, key)
  winner_answers(after, winner, key)
}

// That holds if the new rule hides any that it replaces.
pub proof fn only_the_new_rule_can_win<n>(
  before: [Entry<n>?],
  after: [Entry<n>?],
  added: Entry<n>,
  key: [u32; n],
) {
  require is_in_order(before), has_unique_ids(before), is_in_order(after), has_unique_ids(after)
  require is_set(before, after, added)
  require every each in before {
    if each is some(entry) and entry.id == added.id {
      entry.rule.pattern == added.rule.pattern and added.outranks(entry)
    }
  }

  claim is_winner(after, added, key) or right_answer(after, key) == right_answer(before, key)

  highest_priority_wins(before, key)
  highest_priority_wins(after, key)
  prove after.has(added)
  prove every each in before {
    if each is some(entry) { entry.id == added.id or after.has(entry) }
  }

  prove every each in after {
    if each is some(winner) and winner != added and is_winner(after, winner, key) {
      right_answer(after, key) == right_answer(before, key)
    }
  } by {
    if each is some(winner) {
      prove is_winner(before, winner, key)
      winner_answers(before, winner, key)
      winner_answers(after, winner, key)
    }
  }
}

// A packet keeps its answer whichever rows are disabled, unless one is its winner's.
pub proof fn winner_is_enough<n>(
  held: [Entry<n>?],
  some_rows: [Entry<n>?],
  row: Int,
  winner: Entry<n>,
  key: [u32; n],
) {
  require is_in_order(held),
    has_unique_ids(held),
    is_part_of(some_rows, held),
    is_winner(held, winner, key)
  require 0 <= row < held.size, held[row]?.id == winner.id, some_rows[row] is not none
  claim right_answer(some_rows, key) == right_answer(held, key)

  prove held[row] == winner
  prove every earlier in 0..row {
    rule_hits(held, key)[earlier] is none and rule_hits(some_rows, key)[earlier] is none
  } by {
    if held[earlier] is some(entry) and is_matched(entry.rule.pattern, key) {
      answers.shared_packet_is_an_overlap(entry.rule.pattern, winner.rule.pattern, key)
    }
  }

  prove rule_hits(held, key)[row] == winner.rule.action
    and rule_hits(some_rows, key)[row] == winner.rule.action

  unfold first_hit(rule_hits(held, key))
  unfold first_hit(rule_hits(some_rows, key))
}

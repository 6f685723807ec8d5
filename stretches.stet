// A shortcut for the new rules of a priority that many share, such as routes of one length.
//
// Such a priority is given a stretch of free rows, which its rules take one after another. Every
// other rule is on the same side of all those rows, so the few that are on the wrong side for the
// priority can be listed once. A new rule only has to be compared with those.

import ./curve { Band }
import ./entries { Entries, Entry }
import ./pattern { Pattern, Rule, overlap }
import ./pattern_block { PatternBlock, lanes }
import ./priority_ranges { group_rows }
import ./row_set { Span }

const min_length = 8
const max_length = 2048

// With more than this, a search of the tree would be quicker.
const max_suspects = 2048

// After a band had no stretch to offer, this many rules go by before it's tried again.
const retry_interval = 1024

const slot_count = 32

// `rows` are all free. `suspects` has the pattern of each rule that's above them with a lower
// priority, or below them with the same or a higher one. It may also have some that have gone.
type Stretch<n> {
  priority: Int,
  rows: Band,
  suspects: List<PatternBlock<n>> = [],
  suspect_count: Size = 0,
}
  claim @suspects.size == @suspect_count.ceil_div(lanes)

// A priority's slot is given by its lowest bits. A stretch with no rows left stays there to show
// where the next should start.
type Slot<n> { stretch: Stretch<n>, wait: Size = 0 }

// `open_slots` has a bit for each slot whose stretch may have rows left. Those stretches are in
// order of priority, so the rules that take one are never suspects for another.
pub type Stretches<n> { slots: List<Slot<n>>, pub readonly open_slots: u32 = 0 }
  claim @slots.size == slot_count
  claim every index, slot in @slots {
    slot.stretch.is_used_up()
      or (has_bit(@open_slots, index) and slot_for(slot.stretch.priority) == index)
  }
  claim every index, slot in @slots {
    every other_index, other in @slots {
      index == other_index
        or slot.stretch.is_used_up()
        or other.stretch.is_used_up()
        or slot.stretch.is_in_order_with(other.stretch)
    }
  }

// Whether every stretch's rows are free of these rules, and its suspects are all that they should
// be.
pub spec fn Stretches.suit(self, held: [Entry<n>?]) -> Bool {
  every row in 0..held.size {
    if held[row] is some(entry) { @allow(row, entry.rule.pattern, entry.rule.priority) }
  }
}

pub spec fn Stretches.allow(self, row: Int, pattern: Pattern<n>, priority: Int) -> Bool {
  opaque
  every slot in @slots { slot.stretch.allows(row, pattern, priority) }
}

pub fn Stretches.new() -> Stretches<n> {
  claim every row: Size, pattern: Pattern<n>, priority: Int { result.allow(row, pattern, priority) }

  unused = Slot<n> { stretch: Stretch { priority: 0, rows: Band { first: 0, last: -1 } } }
  Stretches { slots: List.filled(slot_count, unused) }
}

// Gives a row to a rule that's newer than all the others, if its priority has a stretch and it
// would be in order there.
pub inline fn Stretches.take_row(edit self, rule: Rule<n>) -> Size? {
  claim @allow_all_that(old self)
  claim if result is some(row) { @allow(row, rule.pattern, rule.priority) }

  // Each rule that it overlaps is above that row, unless it has a lower priority.
  claim every other: Size, pattern: Pattern<n>, priority: Int {
    if result is some(row)
        and (old self).allow(other, pattern, priority)
        and overlap(pattern, rule.pattern) {
      if priority >= rule.priority { other < row } else { other > row }
    }
  }

  edit stretch = @slots[slot_for(rule.priority)].stretch
  if stretch.priority != rule.priority or stretch.is_used_up() { return none }
  if stretch.suspect_count > 0 and overlaps_any(stretch.suspects, rule.pattern) { return none }

  stretch.rows.first += 1
  stretch.rows.first - 1
}

// Has to be called for every rule that's put in a row which `take_row` didn't give it.
pub inline fn Stretches.note_rule(edit self, row: Size, rule: Rule<n>) {
  claim @allow_all_that(old self) and @allow(row, rule.pattern, rule.priority)

  var open = @open_slots
  while open != 0 {
    invariant every index, slot in @slots {
      slot.stretch.narrows((old @slots)[index].stretch)
        and (slot.stretch.is_used_up() or has_bit(@open_slots, index))
        and (has_bit(open, index) or slot.stretch.allows(row, rule.pattern, rule.priority))
    }

    slot = open.trailing_zeros()
    open &= open - 1
    edit stretch = @slots[slot].stretch
    stretch.note_rule(row, rule)
    if stretch.is_used_up() { @open_slots ^= u32(1) << slot }
  }
}

inline fn Stretch.note_rule(edit self, row: Size, rule: Rule<n>) {
  claim @narrows(old self) and @allows(row, rule.pattern, rule.priority)

  if @rows.first <= row <= @rows.last { @rows.last = row - 1 }
  if @is_on_wrong_side(row, rule.priority) { @add_suspect(rule.pattern) }
}

// Tries to give a priority a stretch within its band, unless its slot has one.
pub fn Stretches.open(edit self, priority: Int, band: Band, entries: Entries<n>) {
  claim if (old self).suit(entries.held) { @suit(entries.held) }

  edit slot = @slots[slot_for(priority)]
  if not slot.stretch.is_used_up() { return }
  if slot.wait > 0 {
    slot.wait -= 1
    return
  }

  // A band moves as the table fills. If it now starts above many rules of its own, they'd all be
  // suspects, so the new stretch follows the old one instead.
  onward = Band { first: max(slot.stretch.rows.first, band.first), last: band.last }
  stretch = Stretch.find(priority, band, entries)
    else Stretch.find(priority, onward, entries) else {
      slot.wait = retry_interval
      return
    }

  spec before = @slots
  for index, edit other in @slots {
    invariant every at, now in @slots {
      now.stretch.narrows(before[at].stretch)
        and (at >= index or now.stretch.is_used_up() or now.stretch.is_in_order_with(stretch))
    }

    if not other.stretch.is_in_order_with(stretch) { other.stretch.close() }
  }

  @slots[slot_for(priority)].stretch = stretch
  @open_slots |= u32(1) << slot_for(priority)
}

// Returns the first stretch in a band, unless it has too many suspects.
fn Stretch.find(priority: Int, band: Band, entries: Entries<n>) -> Stretch<n>? {
  claim if result is some(stretch) {
    stretch.priority == priority and every row, held in entries.held {
      if held is some(entry) { stretch.allows(row, entry.rule.pattern, entry.rule.priority) }
    }
  }

  first = try entries.first_vacant_group(band.first, band.last)

  // A band is a poor guess at first, so a stretch only lasts until the table has doubled.
  share = (band.last - band.first) / (entries.row_count / entries.size)
  last = min(first + share.clamp(min_length, max_length), entries.row_count) - 1
  ahead = Span { direction: :down, first, last }
  var effort = 0
  end = entries.scan_for_any(Pattern<n>.anything(), ahead, edit effort) else (last + 1)
  var stretch = Stretch<n> { priority, rows: Band { first, last: min(end - 1, band.last) } }

  stretch.add_suspects_in(Span { direction: :up, first: first - 1, last: 0 }, entries)
  stretch.add_suspects_in(
    Span { direction: :down, first: end, last: entries.row_count - 1 },
    entries,
  )
  if stretch.is_used_up() { none } else { stretch }
}

// Takes a span that leads away from the stretch.
fn Stretch.add_suspects_in(edit self, span: Span, entries: Entries<n>) {
  proved require if span.direction is :up {
    span.first < @rows.first
  } else {
    span.first >= @rows.first
  }

  claim @narrows(old self)
  claim every row, held in entries.held {
    if span.has(row) and held is some(entry) {
      @is_wary_of(row, entry.rule.pattern, entry.rule.priority)
    }
  }

  var rest = span, crowded_group = -1
  while rest.has(rest.first) and not @is_used_up() {
    invariant every row, held in entries.held {
      if span.has(row) and not rest.has(row) and held is some(entry) {
        @is_wary_of(row, entry.rule.pattern, entry.rule.priority)
      }
    }

    // Suspects come in crowds, so the rest of a group that has one is read row by row.
    if rest.first / group_rows != crowded_group {
      rest.first = @next_suspect(rest, entries) else return
      crowded_group = rest.first / group_rows
    }

    next = rest.first
    if entries.is_used(next) and @is_on_wrong_side(next, entries.priority(next)) {
      @add_suspect(entries.pattern(next))
    }

    rest.first += span.direction.step
  }
}

inline fn Stretch.next_suspect(self, span: Span, entries: Entries<n>) -> Size? {
  var effort = 0
  entries.scan(
    Pattern<n>.anything(),
    span,
    none,
    edit effort,
    range => if span.direction is :up {
      range.lowest < @priority
    } else {
      range.highest >= @priority
    },
    row => @is_on_wrong_side(row, entries.priority(row)),
  )
}

inline fn Stretch.is_on_wrong_side(self, row: Size, priority: Int) -> Bool {
  (row < @rows.first) != (priority >= @priority)
}

fn Stretch.is_in_order_with(self, other: Stretch<n>) -> Bool {
  if @priority > other.priority {
    @rows.last < other.rows.first
  } else {
    @rows.first > other.rows.last
  }
}

// Closes the stretch if it has too many.
fn Stretch.add_suspect(edit self, pattern: Pattern<n>) {
  claim @narrows(old self) and (@is_used_up() or @has_suspect(pattern))

  if @suspect_count == max_suspects {
    @close()
    return
  }

  // A new block has the pattern in every lane, so that a search needn't know which are in use.
  if @suspect_count % lanes == 0 { @suspects.push(PatternBlock.filled(pattern)) }
  @suspects[@suspect_count / lanes].set(@suspect_count % lanes, pattern)
  @suspect_count += 1
}

inline fn Stretch.is_used_up(self) -> Bool { @rows.first > @rows.last }

fn Stretch.close(edit self) {
  claim @is_used_up() and @narrows(old self)

  @rows.last = @rows.first - 1
}

simd fn overlaps_any<n>(blocks: [PatternBlock<n>], pattern: Pattern<n>) -> Bool {
  claim result or every block in blocks {
    every lane in 0..lanes {
      every held: Pattern<n> { not (block.holds(lane, held) and overlap(held, pattern)) }
    }
  }

  for block in blocks {
    if block.overlapping(pattern) != 0 { return true }
  }

  false
}

inline fn slot_for(priority: Int) -> Size { priority & (slot_count - 1) }

spec fn Stretches.allow_all_that(self, before: Stretches<n>) -> Bool {
  every row: Size, pattern: Pattern<n>, priority: Int {
    if before.allow(row, pattern, priority) { @allow(row, pattern, priority) }
  }
}

spec fn Stretch.allows(self, row: Int, pattern: Pattern<n>, priority: Int) -> Bool {
  not @rows.first <= row <= @rows.last and @is_wary_of(row, pattern, priority)
}

spec fn Stretch.is_wary_of(self, row: Int, pattern: Pattern<n>, priority: Int) -> Bool {
  @is_used_up() or (row < @rows.first) == (priority >= @priority) or @has_suspect(pattern)
}

spec fn Stretch.has_suspect(self, pattern: Pattern<n>) -> Bool {
  opaque
  any index in 0..@suspect_count { @has_suspect_at(index, pattern) }
}

spec fn Stretch.has_suspect_at(self, index: Int, pattern: Pattern<n>) -> Bool {
  0 <= index < @suspect_count
    and @suspects.get(index / lanes) is some(block)
    and block.holds(index % lanes, pattern)
}

// It has only lost rows from its end, and gained suspects.
spec fn Stretch.narrows(self, before: Stretch<n>) -> Bool {
  @priority == before.priority
    and @rows.first == before.rows.first
    and (@is_used_up()
      or (@rows.last <= before.rows.last and every pattern: Pattern<n> {
        if before.has_suspect(pattern) { @has_suspect(pattern) }
      }))
}

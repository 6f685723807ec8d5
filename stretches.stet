// A shortcut for the new rules of a priority that many share, such as routes of one length.
//
// Such a priority is given a stretch of free rows, which its rules take one after another. Every
// other rule is on the same side of all those rows, so the few that are on the wrong side for the
// priority can be listed once. A new rule only has to be compared with those.

import ./curve { Band }
import ./entries { Entries }
import ./pattern { Pattern, Rule }
import ./pattern_block { PatternBlock, lanes }
import ./row_set { Span }

const min_length = 8
const max_length = 2048

// With more than this, a search of the tree would be quicker.
const max_suspects = 2048

// After a band had no stretch to offer, this many rules go by before it's tried again.
const retry_interval = 1024

const slot_count = 32

// `rows` are all free. `suspects` has the pattern of each rule that's above them with a lower
// priority, or below them with the same or a higher one. It may also have some that have gone.
type Stretch<n> {
  priority: Int,
  rows: Band,
  suspects: List<PatternBlock<n>> = [],
  suspect_count: Size = 0,
}

// A priority's slot is given by its lowest bits. A stretch with no rows left stays there to show
// where the next should start.
type Slot<n> { stretch: Stretch<n>, wait: Size = 0 }

// `open_slots` has a bit for each slot whose stretch may have rows left. Those stretches are in
// order of priority, so the rules that take one are never suspects for another.
pub type Stretches<n> { slots: List<Slot<n>>, pub readonly open_slots: u32 = 0 }

pub fn Stretches.new() -> Stretches<n> {
  unused = Slot<n> { stretch: Stretch { priority: 0, rows: Band { first: 0, last: -1 } } }
  Stretches { slots: List.filled(slot_count, unused) }
}

// Gives a row to a rule that's newer than all the others, if its priority has a stretch and it
// would be in order there.
pub inline fn Stretches.take_row(edit self, rule: Rule<n>) -> Size? {
  edit stretch = @slots[slot_for(rule.priority)].stretch
  if stretch.priority != rule.priority or stretch.is_used_up() { return none }
  if stretch.suspect_count > 0 and overlaps_any(stretch.suspects, rule.pattern) { return none }

  stretch.rows.first += 1
  stretch.rows.first - 1
}

// Has to be called for every rule that's put in a row which `take_row` didn't give it.
pub inline fn Stretches.note_rule(edit self, row: Size, rule: Rule<n>) {
  var open = @open_slots
  while open != 0 {
    slot = open.trailing_zeros()
    open &= open - 1
    edit stretch = @slots[slot].stretch
    if stretch.rows.first <= row <= stretch.rows.last { stretch.rows.last = row - 1 }
    if stretch.is_on_wrong_side(row, rule.priority) { stretch.add_suspect(rule.pattern) }
    if stretch.is_used_up() { @open_slots ^= u32(1) << slot }
  }
}

// Tries to give a priority a stretch within its band, unless its slot has one.
pub fn Stretches.open(edit self, priority: Int, band: Band, entries: Entries<n>) {
  edit slot = @slots[slot_for(priority)]
  if not slot.stretch.is_used_up() { return }
  if slot.wait > 0 {
    slot.wait -= 1
    return
  }

  // A band moves as the table fills. If it now starts above many rules of its own, they'd all be
  // suspects, so the new stretch follows the old one instead.
  onward = Band { first: max(slot.stretch.rows.first, band.first), last: band.last }
  stretch = Stretch.find(priority, band, entries)
    else Stretch.find(priority, onward, entries) else {
      slot.wait = retry_interval
      return
    }

  for edit other in @slots {
    if not other.stretch.is_in_order_with(stretch) { other.stretch.close() }
  }

  @slots[slot_for(priority)].stretch = stretch
  @open_slots |= u32(1) << slot_for(priority)
}

// Returns the first stretch in a band, unless it has too many suspects.
fn Stretch.find(priority: Int, band: Band, entries: Entries<n>) -> Stretch<n>? {
  first = try entries.first_vacant_group(band.first, band.last)

  // A band is a poor guess at first, so a stretch only lasts until the table has doubled.
  share = (band.last - band.first) / (entries.row_count / entries.size)
  last = min(first + share.clamp(min_length, max_length), entries.row_count) - 1
  ahead = Span { direction: :down, first, last }
  end = entries.scan_for_any(Pattern<n>.anything(), ahead) else (last + 1)
  var stretch = Stretch<n> { priority, rows: Band { first, last: min(end - 1, band.last) } }

  above = Span { direction: :up, first: first - 1, last: 0 }
  below = Span { direction: :down, first: end, last: entries.row_count - 1 }
  var effort = 0
  for span in [above, below] {
    too_many = entries.scan(
      Pattern<n>.anything(),
      span,
      edit effort,
      range => {
        if span.direction is :up { range.lowest < priority } else { range.highest >= priority }
      },
      row => {
        if stretch.is_on_wrong_side(row, entries.priority(row)) {
          stretch.add_suspect(entries.pattern(row))
        }

        stretch.is_used_up()
      },
    )

    if too_many is not none { return none }
  }

  stretch
}

inline fn Stretch.is_on_wrong_side(self, row: Size, priority: Int) -> Bool {
  (row < @rows.first) != (priority >= @priority)
}

fn Stretch.is_in_order_with(self, other: Stretch<n>) -> Bool {
  if @priority > other.priority {
    @rows.last < other.rows.first
  } else {
    @rows.first > other.rows.last
  }
}

// Closes the stretch if it has too many.
fn Stretch.add_suspect(edit self, pattern: Pattern<n>) {
  if @suspect_count == max_suspects {
    @close()
    return
  }

  // A new block has the pattern in every lane, so that a search needn't know which are in use.
  if @suspect_count % lanes == 0 { @suspects.push(PatternBlock.filled(pattern)) }
  @suspects[@suspect_count / lanes].set(@suspect_count % lanes, pattern)
  @suspect_count += 1
}

inline fn Stretch.is_used_up(self) -> Bool { @rows.first > @rows.last }

fn Stretch.close(edit self) { @rows.last = @rows.first - 1 }

simd fn overlaps_any<n>(blocks: [PatternBlock<n>], pattern: Pattern<n>) -> Bool {
  for block in blocks {
    if block.overlapping(pattern) != 0 { return true }
  }

  false
}

inline fn slot_for(priority: Int) -> Size { priority & (slot_count - 1) }

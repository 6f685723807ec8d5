// Notices when new rules keep needing long chains, which means that the free rows are in the wrong
// place. Bringing those to the rules takes moves too, so it waits until the chains have cost as
// much.

import ./entries { Entries }
import ./row_set { Direction }

// Looking through this many rows takes about as long as writing one move.
pub const rows_per_move = 512

const least_debt = 32

// These are in rows.
const harmless_distance = 64
const long_jump = 512

// A broad rule that kept very many others from a chain's free row. The chain may have moved it
// since.
pub data Obstacle { row: Size, priority: Int }

// `debt` is what the chains have cost or may yet cost in moves, less an allowance for each rule
// since then. `rises` and `falls` have a bit for each of the latest rules, which is set if its
// priority was above or below the previous one's. `obstacle` is the latest chain's.
pub type Congestion {
  pub readonly debt: Size = 0,
  next_review: Size = least_debt,
  pub readonly latest: Int = 0,
  pub obstacle: Obstacle? = none,
  rises: u32 = 0,
  falls: u32 = 0,
}

pub fn Congestion.new() -> Congestion { Congestion {} }

pub inline fn Congestion.note_arrival<n>(edit self, priority: Int, entries: Entries<n>) {
  @rises = (@rises <<% 1) | u32(Int(priority > @latest))
  @falls = (@falls <<% 1) | u32(Int(priority < @latest))
  @latest = priority
  if @debt == 0 { return }

  // A chain may take this many moves even if the free rows are spread evenly.
  allowance = rows_per_free_row(entries)
  if @debt > allowance { @debt -= allowance } else { @clear_debt() }
}

// Records one move of a chain, which was chosen from this many rows.
pub fn Congestion.note_link(edit self, rows_searched: Size) {
  @debt += 1 + rows_searched / rows_per_move
}

// Records the disorder that a chain leaves by jumping over rules. A broad rule may later have to
// carry many back, each by a chain of its own, so the cost is the square of the distance.
pub fn Congestion.note_jumps<n>(edit self, moves: Size, distance: Size, entries: Entries<n>) {
  // Rules that get there in one move, or by long jumps, overlap too little for order to matter.
  if moves <= 1 or distance > moves * long_jump or distance < harmless_distance { return }

  // Rules that arrive at random leave runs of about this many rows with none free.
  usual_run = max(rows_per_free_row(entries), 2).pow(2)
  runs = (distance - moves) / usual_run
  @debt += min(runs * runs / 2, entries.size)
}

inline fn rows_per_free_row<n>(entries: Entries<n>) -> Int {
  entries.row_count / (entries.row_count - entries.size)
}

pub fn Congestion.is_due(self) -> Bool { @debt >= @next_review }

// Returns whether it's time to look for free rows. The next time is when the debt is half as much
// again, so that looking takes little time.
pub fn Congestion.start_review(edit self) -> Bool {
  if not @is_due() { return false }
  @next_review = @debt * 3 / 2
  true
}

pub inline fn Congestion.clear_debt(edit self) { (@debt, @next_review) = (0, least_debt) }

// The direction in which the latest rules belong one after another, if all but one of them do.
// Equal priorities go down, since the older rule wins.
pub fn Congestion.trend(self) -> Direction? {
  if @rises.count_ones() <= 1 { :down } else if @falls.count_ones() <= 1 { :up } else { none }
}

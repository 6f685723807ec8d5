// Guesses which rows a rule would have if the table were sorted by priority, and stayed so. Rules
// that sit near those rows seldom have to move for each other. A bad guess only costs moves.

import ./curve { Band, Curve }
import ./entries { Entries }
import ./sorted_load { SortedLoad }

// The curve is fitted to no more rules than this.
pub const sample_size = 2048

// How closely the curve follows the rules of a table that has stopped growing, in rows.
const settled_tolerance = 16

// `fitted_size` is the table's size when the curve was fitted, and `arrivals` counts from then.
// If `is_planned`, the curve allows for rules that are still to come, and so is never fitted to
// those that are there.
pub type Homes {
  pub load: SortedLoad,
  curve: Curve,
  fitted_size: Size = 0,
  arrivals: Int = 0,
  is_planned: Bool = false,
}

pub fn Homes.new(first_priority: Int = 0) -> Homes {
  Homes { load: SortedLoad.new(first_priority), curve: Curve.fit([], [], 0) }
}

// For rules that have their rows already, which are taken to be where they belong.
pub fn Homes.around<n>(entries: Entries<n>) -> Homes {
  var homes = Homes {
    ..Homes.new(),
    load: SortedLoad.ended(entries.size),
    fitted_size: entries.size,
  }

  homes.fit(entries)
  homes
}

// Plans for `count` more rules, by a row for each of some priorities, from the highest down. Those
// rules come in order, but aren't enough to count as a sorted load, which would pack them together.
pub fn Homes.expecting(count: Size, priorities: [Int], rows: [Int]) -> Homes {
  curve = Curve.fit(every_nth(priorities), every_nth(rows), settled_tolerance)
  Homes { load: SortedLoad.ended(count + sample_size), curve, is_planned: count > 0 }
}

// A sample that has the first item and the last.
fn every_nth(items: [Int]) -> List<Int> {
  if items.size <= sample_size { return items }
  List.filled_by(sample_size, index => items[index * (items.size - 1) / (sample_size - 1)])
}

// Records the priority of a rule that's about to be placed. An empty table starts a new record.
pub inline fn Homes.note_arrival<n>(edit self, priority: Int, entries: Entries<n>) {
  if entries.size == 0 and not @is_planned { self = Homes.new(priority) }
  @load.note_arrival(priority, entries)
  @arrivals += 1
}

// Rules that have changed rows make the curve as stale as new ones do.
pub fn Homes.note_moves(edit self, count: Size) { @arrivals += count }

pub inline fn Homes.band_for<n>(edit self, priority: Int, entries: Entries<n>) -> Band {
  if @load.is_next(priority) { return Band.at(@load.next_row) }

  // Rules that came in order are beyond the end of the curve, so fewer of those make it stale.
  growth = entries.size - @fitted_size
  allowed_growth = if @load.is_under_way() { @fitted_size / 256 } else { @fitted_size / 4 }
  if growth > allowed_growth or @arrivals > entries.size / 8 + entries.row_count / 64 {
    @fit(entries)
  }

  // A rule that came before a load's direction was known may be at the wrong end of the table.
  band = @curve.band_for(priority)
  is_in_the_way = @load.is_under_way() and @load.direction.is_beyond(band.middle(), @load.next_row)
  if is_in_the_way { Band.at(@load.next_row - @load.direction.step) } else { band }
}

// While the table is filling in no order, the rules to come will probably be spread as the present
// ones are, so the curve spans all the rows. Otherwise it follows the rows that the rules are in.
fn Homes.fit<n>(edit self, entries: Entries<n>) {
  if @is_planned { return }

  var rows = entries.every_nth_row(max(entries.size.ceil_div(sample_size), 1))
  var priorities = rows.map(row => entries.priority(row))
  priorities.sort_by_int(priority => ~priority)

  var tolerance = settled_tolerance
  if not @load.is_under_way() and 2 * (entries.size - @fitted_size) > @arrivals {
    count = rows.size
    rows = List.filled_by(count, rank => (2 * rank + 1) * entries.row_count / (2 * count))

    // In a sample of k rules, chance hardly ever puts a rank out by more than twice the root of k.
    noise = 2 * entries.row_count / entries.size.isqrt()
    tolerance = min(noise, (entries.row_count - entries.size) / 4)
  }

  @curve = Curve.fit(priorities, rows, tolerance)
  @fitted_size = entries.size
  @arrivals = 0
}

// Picks a free row for a rule. A disabled row keeps its old contents, so one that last held a
// similar rule takes fewer writes, but one that's far from the rule's home may cost moves later.
part of layout

// The rules of a priority can go anywhere in its band, if that's at least this many rows.
const wide_band = 256

// Costs are in parts of a register write.
const write_cost = 1000

// Each row between a rule and its home costs this much, since a new rule that falls between the two
// may have to move it.
const row_cost = 8

const most_rows_tried = 16

// Up to one row in this many is left waiting for a rule like its last, while others take new rows.
const leftover_share = 128

// Gives a new rule the next row of its priority's stretch, unless a leftover would save it writes.
inline fn Layout.row_in_stretch(edit self, entry: Entry<n>) -> Size? {
  if entry.id <= @entries.newest_id or not @wants_stretches() { return none }

  anywhere = Band { first: 0, last: @entries.row_count - 1 }
  if @leftovers.find(entry.rule, anywhere, @entries) is not none { return none }
  @stretches.take_row(entry.rule)
}

fn Layout.open_stretch(edit self, priority: Int) {
  if not @wants_stretches() { return }

  band = @homes.band_for(priority, @entries)
  if is_wide(band) { @stretches.open(priority, band, @entries) }
}

inline fn Layout.wants_stretches(self) -> Bool {
  not @homes.load.is_under_way() and @leftovers.size <= @entries.row_count / leftover_share
}

fn is_wide(band: Band) -> Bool { band.last - band.first >= wide_band }

// Picks a free row between some bounds, if there is one.
fn Layout.free_row_within(edit self, bounds: Bounds, rule: Rule<n>) -> Size? {
  if bounds.below - bounds.above < 2 { return none }

  band = @homes.band_for(rule.priority, @entries)
  if is_wide(band) {
    allowed = Band {
      first: max(band.first, bounds.above + 1),
      last: min(band.last, bounds.below - 1),
    }

    if @leftovers.find(rule, allowed, @entries) is some(row) { return row }
  }

  home = band.middle().clamp(bounds.above + 1, bounds.below - 1)
  var walk = Walk {
    home,
    bounds,
    up: @entries.free.nearest(home, :up) else bounds.above,
    down: @entries.free.nearest(home + 1, :down) else bounds.below,
  }

  var best = try walk.nearest()
  if is_wide(band) or @leftovers.is_empty() or @homes.load.is_next(rule.priority) { return best }

  var least_cost = Int.max_value()
  for _ in 0..most_rows_tried {
    row = walk.nearest() else break
    distance_cost = row_cost * (row - home).abs()
    if distance_cost >= least_cost { break }

    cost = distance_cost + write_cost * @entries.registers_to_change(row, rule)
    if cost < least_cost { (best, least_cost) = (row, cost) }
    walk.pass(row, @entries.free)
  }

  best
}

// Goes through the free rows between some bounds, from the nearest to `home` outward. `up` and
// `down` are the next in each direction.
type Walk { home: Int, bounds: Bounds, up: Int, down: Int }

inline fn Walk.nearest(self) -> Size? {
  has_down = @down < @bounds.below
  if @up > @bounds.above and not (has_down and @down - @home < @home - @up) { return @up }
  if has_down { @down } else { none }
}

inline fn Walk.pass(edit self, row: Size, free: RowSet) {
  if row == @up {
    @up = free.nearest(row - 1, :up) else @bounds.above
  } else {
    @down = free.nearest(row + 1, :down) else @bounds.below
  }
}

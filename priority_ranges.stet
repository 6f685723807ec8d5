// The lowest and highest priority in each group of rows, and in each region of groups. A table is
// usually close to sorted, so these rule out nearly all rows in a search for one that's out of
// order.

pub const group_rows = 64
pub const region_groups = 32

pub data PriorityRange { lowest: Int, highest: Int }

pub const empty_range = PriorityRange { lowest: Int.max_value(), highest: Int.min_value() }

pub inline fn PriorityRange.is_empty(self) -> Bool { @lowest > @highest }

pub spec fn PriorityRange.has(self, priority: Int) -> Bool { @lowest <= priority <= @highest }

pub inline fn PriorityRange.include(edit self, priority: Int) {
  @lowest = min(@lowest, priority)
  @highest = max(@highest, priority)
}

pub type PriorityRanges {
  pub readonly groups: List<PriorityRange>,
  pub readonly regions: List<PriorityRange>,
}
  claim @regions.size == @groups.size.ceil_div(region_groups)

// Whether a search of a group for this priority would be let through, by its region and then by it.
pub spec fn PriorityRanges.covers(self, group: Int, priority: Int) -> Bool {
  0 <= group < @groups.size
    and @groups[group].has(priority)
    and @regions[group / region_groups].has(priority)
}

pub fn PriorityRanges.new(row_count: Size) -> PriorityRanges {
  claim result.groups.size == row_count.ceil_div(group_rows)

  group_count = row_count.ceil_div(group_rows)
  PriorityRanges {
    groups: List.filled(group_count, empty_range),
    regions: List.filled(group_count.ceil_div(region_groups), empty_range),
  }
}

pub inline fn PriorityRanges.include(edit self, group: Size, priority: Int) {
  claim @groups.size == old @groups.size and @covers(group, priority)
  claim every other: Size, kept: Int {
    if (old self).covers(other, kept) { @covers(other, kept) }
  }

  @groups[group].include(priority)
  @regions[group / region_groups].include(priority)
}

// Takes the range of the rules that are left in a group.
pub fn PriorityRanges.narrow(edit self, group: Size, range: PriorityRange) {
  claim @groups.size == old @groups.size
  claim every other: Size, kept: Int {
    if (old self).covers(other, kept) and (other != group or range.has(kept)) {
      @covers(other, kept)
    }
  }

  before = replace(edit @groups[group], range)
  edit region = @regions[group / region_groups]
  if region.lowest < before.lowest and before.highest < region.highest { return }

  region = empty_range
  first = group.round_down(region_groups)
  for other in @groups[first..].first_items(region_groups) {
    region.lowest = min(region.lowest, other.lowest)
    region.highest = max(region.highest, other.highest)
  }
}

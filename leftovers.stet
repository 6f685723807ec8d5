// Remembers rows whose rules were removed, by their care bits and action. A route that takes over
// the row of one with the same length and next hop only has to write its address and enable it.

import ./curve { Band }
import ./entries { Entries }
import ./pattern { Rule }

const bucket_bits = 10

// A bucket forgets its older half when it has this many rows.
const bucket_size = 64

// Nothing tells it when a row is used again, so each is checked when it's found. There are no
// buckets until the first row is added. `size` is roughly how many rows are waiting.
pub type Leftovers { buckets: List<List<Size>> = [], pub readonly size: Size = 0 }

pub fn Leftovers.new() -> Leftovers { Leftovers {} }

pub fn Leftovers.is_empty(self) -> Bool { @buckets.is_empty() }

pub fn Leftovers.add<n>(edit self, row: Size, rule: Rule<n>) {
  if @is_empty() { @buckets.grow_by(1 << bucket_bits, []) }
  edit rows = @buckets[bucket_for(rule)]
  if rows.size == bucket_size { rows.remove_range(0, bucket_size / 2) }
  rows.push(row)
  @size += 1
}

// Records that a rule has taken a row that was probably one of these.
pub fn Leftovers.note_use(edit self) { @size = max(@size - 1, 0) }

// Finds a free row in a band that last held a rule like this one.
pub inline fn Leftovers.find<n>(
  edit self,
  rule: Rule<n>,
  band: Band,
  entries: Entries<n>,
) -> Size? {
  if @is_empty() { return none }

  edit rows = @buckets[bucket_for(rule)]
  for index in reverse 0..rows.size {
    row = rows[index]
    if entries.is_used(row) {
      _ = rows.swap_remove(index)
    } else if band.first <= row <= band.last and entries.registers_to_change(row, rule) <= n {
      return row
    }
  }

  none
}

fn bucket_for<n>(rule: Rule<n>) -> Size {
  var hash = u64(rule.action)
  for care in rule.pattern.care { hash = (hash ^ (u64(care) << 32)) *% 0x9e37_79b9_7f4a_7c15 }
  Size(hash >> (64 - bucket_bits))
}

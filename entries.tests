import random
import ./samples { random_text, rule }

test "rows are found by ids that share buckets" (seed: u32) {
  var rng = random.new(seed)
  row_count = rng.between(1, 40)
  var entries = Entries<1>.new(row_count), plain = List<Entry<1>?>.filled(row_count, none)
  ids = List.filled_by(100, number => RuleId(16 * number))
  for id in ids {
    row = rng.below(row_count)
    if plain[row].take() is not none { entries.vacate(row) }
    if rng.chance(0.2) { continue }
    text = random_text(edit rng, 32, 0.5)
    entry = Entry { id, rule: rule(text, rng.between(-300, 300), u32.wrap(rng.next())) }
    entries.put(row, entry)
    plain[row] = entry
  }

  expect entries.size == plain.count(entry => entry is not none)
  expect ids.all(id => entries.row_of(id) == plain.find_where(entry => entry?.id == id))
  expect entries.row_of(RuleId(-16)) is none
  for row, entry in plain {
    expect if entries.is_used(row) { entry == entries.entry(row) } else { entry is none }
  }
}

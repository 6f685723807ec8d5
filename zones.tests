import random
import ./samples { random_text, rule }

test "a new rule goes on the side of a wall that has free rows, unless a rival holds it back" {
  (covering, wall, below) = (rule("00", 0, 1), rule("*", 0, 2), rule("11", 0, 3))
  found: List<Rule<1>?> = [covering, wall, below, none, none]
  rules = [rule("100", 0, 4), rule("000", 0, 5), covering, below]
  comparison = Comparison.by_priority(found, rules)
  Reranking { order, walls } = rank_by_zone(comparison, [none, none, 0, 2], walls: [1])
  expect order == [1, 2, 0, 3] and walls.get(1) == 2
}

test "no rule is ranked before one that overlaps it and beats it" (seed: u32) {
  var rng = random.new(seed)
  rules = List.filled_by(rng.between(1, 30), _ => rule(random_text(edit rng, 5, 0.7), 0))
  var rows = List<Size>.filled_by(60, row => row), found = List<Rule<1>?>.filled(60, none)
  rng.shuffle(edit rows)
  walls = rows[..rng.between(1, 5)].sorted()
  for row in walls { found[row] = rule("*", 0) }

  kept = List<Size?>.filled_by(rules.size, rank => {
    if rng.chance(0.6) { rows[5 + rank] } else { none }
  })

  for rank, place in kept {
    if place is some(row) { found[row] = rules[rank] }
  }

  order = rank_by_zone(Comparison.by_priority(found, rules), kept, walls).order
  expect order.sorted() == List<Size>.filled_by(rules.size, rank => rank)
  for index, rank in order {
    expect order[..index].all(
      earlier => earlier < rank or not rules[earlier].pattern.overlaps(rules[rank].pattern)
    )
  }
}

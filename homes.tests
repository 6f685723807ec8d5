import random

fn homes_of(priorities: [Int]) -> Homes {
  var homes = Homes {}
  for priority in priorities {
    homes.note_arrival(priority)
    homes.add(priority)
  }

  homes
}

test "priorities that arrive in no order are spread over the table" {
  homes = homes_of([20, 40, 10, 30, 0])
  expect [45, 25, -5].map(priority => homes.row_for(priority, 120)) == [10, 50, 110]
}

test "priorities that arrive in order are packed at one end" {
  expect homes_of([40, 30, 20]).row_for(10, 120) == 3
  expect homes_of([20, 30, 40]).row_for(50, 120) == 116
}

test "the counts agree with a list, over many chunks" (seed: u32) {
  var rng = random.new(seed), homes = Homes {}, model = List<Int>()
  spread = rng.between(1, 400)
  for step in 0..2600 {
    if step < 1300 {
      model.push(rng.below(spread))
      homes.add(model[model.size - 1])
    } else {
      homes.remove(model.swap_remove(rng.below(model.size)))
    }

    if step % 50 == 0 {
      limit = rng.between(0, spread)
      expect homes.count_while(other => other < limit) == model.count(other => other < limit)
    }
  }

  expect homes.chunks.is_empty() and homes.size == 0
}

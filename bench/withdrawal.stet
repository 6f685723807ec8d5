// Times the removal of every route with some next hop, as when a backbone switch's peer goes down.
import random { Rng }
import tcam { Entry }
import ../registers { Registers }
import ./switch { Cost, Switch }
import ./updates { Routes }

data WrongRules {}

// Removes a next hop's routes in no order, with up to `ids_per_call` in each call. It returns how
// many there were, and fails if the calls return other rules.
pub fn withdraw(
  edit switch: Switch<1>,
  next_hop: u32,
  ids_per_call: Size,
  edit rng: Rng,
) -> (Size, Cost) {
  var leaving = switch.table.list().entries.filter(entry => entry.rule.action == next_hop)
  rng.shuffle(edit leaving)
  ids = leaving.map(entry => entry.id)

  start = switch.mark()
  removed = with Registers = edit switch.chip {
    ids.chunks(ids_per_call).list().flat_map(some_ids => switch.table.remove_many(some_ids))
  }

  cost = switch.cost_since(start)
  if removed != leaving.map(entry => entry.rule) { fail WrongRules {} }
  (ids.size, cost)
}

fn main() {
  titles = ["rules", "writes", "moves", "own us"]
  Console.print("".pad_end(20) + titles.map(title => title.pad_start(12)).join(""))

  var rng = random.new(4)
  var switch = Switch<1>.load(1_048_576, Routes.draw().loaded)
  for next_hop, (title, ids_per_call) in [("in one call", 1_048_576), ("two to a call", 2)] {
    (count, cost) = withdraw(edit switch, u32(next_hop), ids_per_call, edit rng)
    counts = [count, cost.writes, cost.moves, cost.time.micros()]
    Console.print(title.pad_end(20) + counts.map(each => each.with_commas().pad_start(12)).join(""))
  }
}

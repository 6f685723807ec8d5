// Removes many routes from a backbone switch, in one call or two at a time, and checks the cost.
import random { Rng }
import tcam { Listing }
import ../bench/switch { Cost, Switch }
import ../bench/updates { Routes }
import ../bench/withdrawal
import ../registers { Registers }
import ../test/support/resumed_chip { check_holds }
import ./support/time_limits { Limit, Pace }

const row_count = 1_048_576
const limit = Limit { time: 500ms }

data WrongCost { next_hop: u32, count: Size, cost: Cost }

fn withdraw(edit switch: Switch<1>, next_hop: u32, ids_per_call: Size, pace: Pace, edit rng: Rng) {
  var wanted = switch.table.list()
  wanted.entries.retain(entry => entry.rule.action != next_hop)
  (count, cost) = withdrawal.withdraw(edit switch, next_hop, ids_per_call, edit rng)
  pace.check("removing next hop {next_hop}", cost.time, limit)
  if count < 14_000 or cost.writes != count or cost.moves != 0 {
    fail WrongCost { next_hop, count, cost }
  }

  check_holds(switch.chip, switch.table, wanted)
}

fn main() {
  var rng = random.new(4)
  pace = Pace.measure()
  var switch = Switch<1>.load(row_count, Routes.draw().loaded)
  withdraw(edit switch, next_hop: 0, ids_per_call: row_count, pace, edit rng)
  withdraw(edit switch, next_hop: 1, ids_per_call: 2, pace, edit rng)

  listing = switch.table.list()
  if Switch<1>.resume(switch.chip, listing).1.writes != 0 { panic("a right chip was written") }

  // This is the longest list that the table can take.
  var ids = listing.entries.map(entry => entry.id)
  rng.shuffle(edit ids)
  _ = with Registers = edit switch.chip { switch.table.remove_many(ids) }
  check_holds(switch.chip, switch.table, Listing { ..listing, entries: [] })
}

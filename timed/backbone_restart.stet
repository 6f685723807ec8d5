// Resumes a backbone switch's two tables at their full size, and checks what that costs.
import random
import tcam { Listing, RuleId }
import ../bench/restart
import ../bench/switch { Cost, Switch }
import ../bench/updates { Routes, Updater }
import ../simulator { SimulatedChip }
import ../test/support/resumed_chip { ResumedChip, check_holds }
import ./support/time_limits { Limit, Pace }

const row_count = 1_048_576

// A plain load should take 50 ms.
const resume_limit = Limit { time: 5s, loads: 100 }

data TooCostly { title: Text, cost: Cost }

fn check_cost(title: Str, cost: Cost, most_writes: Int, limit: Limit, pace: Pace) {
  pace.check(title, cost.time, limit)
  if cost.writes > most_writes { fail TooCostly { title, cost } }
}

fn resume(
  title: Str,
  chip: SimulatedChip<1>,
  listing: Listing<1>,
  most_writes: Int,
  pace: Pace,
) -> Switch<1> {
  (switch, cost) = Switch<1>.resume(chip, listing)
  check_cost(title, cost, most_writes, resume_limit, pace)
  check_holds(switch.chip, switch.table, listing)
  switch
}

fn try_routes(pace: Pace) {
  var rng = random.new(3)
  routes = Routes.draw()
  var first = Updater.new(Switch<1>.load(row_count, routes.loaded))
  loaded = copy first.switch.chip
  var listing = first.switch.table.list()
  rng.shuffle(edit listing.entries)
  usual = routes.change(edit first)

  // The machine may be busy with other tests, so the quickest of three counts.
  costs = List.filled_by(3, _ => {
    var updater = Updater.new(resume("a chip that's right", loaded, listing, 0, pace))
    routes.change(edit updater)
  })

  quickest = costs.min_by(cost => cost.time) else panic("there are three")
  check_cost("later changes", quickest, 350_000, Limit { time: usual.time * 3 }, pace)

  edited = restart.edited_routes(routes, listing, edit rng)
  _ = resume("3,000 differences", loaded, edited, 15_000, pace)
  _ = resume("a blank chip", SimulatedChip<1>.new(row_count), listing, 4_200_000, pace)

  for edit entry in listing.entries { entry.id = RuleId(Int(entry.id) << 32) }
  listing.next_id = RuleId(Int(listing.next_id) << 32)
  _ = resume("ids that are far apart", loaded, listing, 0, pace)
}

fn main() {
  pace = Pace.measure()
  try_routes(pace)
  for seed in 0..50 {
    (damaged, wanted) = restart.damaged_access_rules(seed)
    (_, cost) = Switch<4>.resume(damaged, wanted)
    check_cost("access rules from seed {seed}", cost, 10_000, resume_limit, pace)
    if seed < 2 {
      var checked = ResumedChip.new(damaged, [])
      _ = checked.resume(wanted)
    }
  }
}

// Resumes a backbone switch's two tables at their full size, and checks what that costs.
import random
import tcam { Listing, RuleId }
import ../bench/restart
import ../bench/switch { Cost, Switch }
import ../bench/updates { Routes, Updater }
import ../simulator { SimulatedChip }
import ./support/resumed_chip { ResumedChip, check_holds }

const row_count = 1_048_576

// A resume may take 5 seconds, or on a slow machine this many plain loads, which should take 50 ms.
const most_loads = 100

data TooCostly { title: Text, cost: Cost }

fn judge(title: Str, cost: Cost, most_writes: Int, most_time: Duration) {
  if cost.writes > most_writes or cost.time > most_time { fail TooCostly { title, cost } }
}

fn resume(
  title: Str,
  chip: SimulatedChip<1>,
  listing: Listing<1>,
  most_writes: Int,
  most_time: Duration,
) -> Switch<1> {
  (switch, cost) = Switch<1>.resume(chip, listing)
  judge(title, cost, most_writes, most_time)
  check_holds(switch.chip, switch.table, listing)
  switch
}

// Returns the time that it allows for a resume.
fn try_routes() -> Duration {
  var rng = random.new(3)
  (routes, start) = (Routes.draw(), Clock.monotonic())
  switch = Switch<1>.load(row_count, routes.loaded)
  limit = max((Clock.monotonic() - start) * most_loads, 5s)
  loaded = copy switch.chip
  var listing = switch.table.list(), first = Updater.new(switch)
  rng.shuffle(edit listing.entries)
  usual = routes.change(edit first)

  // The machine may be busy with other tests, so the quickest of three counts.
  costs = List.filled_by(3, _ => {
    var updater = Updater.new(resume("a chip that's right", loaded, listing, 0, limit))
    routes.change(edit updater)
  })

  quickest = costs.min_by(cost => cost.time) else panic("there are three")
  judge("later changes", quickest, 350_000, usual.time * 3)

  _ = resume(
    "3,000 differences",
    loaded,
    restart.edited_routes(routes, listing, edit rng),
    15_000,
    limit,
  )
  _ = resume("a blank chip", SimulatedChip<1>.new(row_count), listing, 4_200_000, limit)

  for edit entry in listing.entries { entry.id = RuleId(Int(entry.id) << 32) }
  listing.next_id = RuleId(Int(listing.next_id) << 32)
  _ = resume("ids that are far apart", loaded, listing, 0, limit)
  limit
}

fn main() {
  limit = try_routes()
  for seed in 0..50 {
    (damaged, wanted) = restart.damaged_access_rules(seed)
    judge("access rules from seed {seed}", Switch<4>.resume(damaged, wanted).1, 10_000, limit)
    if seed < 2 {
      var checked = ResumedChip.new(damaged, [])
      _ = checked.resume(wanted)
    }
  }
}

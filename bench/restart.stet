// Times resumes of a backbone switch's tables, and the changes that follow them.
import random { Rng }
import tcam { Entry, Listing, Rule, RuleId }
import ../registers { Register }
import ../simulator { SimulatedChip }
import ./switch { Cost, Switch }
import ./updates { Routes, Updater, next_hops, rerouted }
import ./workloads

const access_rule_count = 29_500

// Leaves out 1,000 routes, changes the next hops of 1,000 and adds 1,000.
pub fn edited_routes(routes: Routes, listing: Listing<1>, edit rng: Rng) -> Listing<1> {
  added = routes.later[..1000].map(prefix => prefix.route(u32(rng.below(next_hops))))
  edited(listing, added, edit rng, (rule, edit draws) => rerouted(rule, edit draws))
}

// Returns a chip with 10 corrupt rows, and a list that leaves out 100 of its access rules, changes
// the priorities of 100 and adds 100.
pub fn damaged_access_rules(seed: Int) -> (SimulatedChip<4>, Listing<4>) {
  var rng = random.new(seed)
  rules =
    List.filled_by(access_rule_count + 100, number => workloads.access_rule(edit rng, u32(number)))
  var switch = Switch<4>.load(32_768, rules[..access_rule_count])
  listing = switch.table.list()
  for entry in rng.sample(listing.entries, 10) {
    row = switch.table.row_of(entry.id) else panic("the rule was listed")
    word = rng.below(4)
    register = [Register.value(word), :care(word), :care(word), :action, :enable][rng.below(5)]

    // Clearing its care bits makes a row overlap rules that it shouldn't.
    bits = if rng.chance(0.5) { entry.rule.pattern.care[word] | 1 } else { u32.wrap(rng.next()) }
    switch.chip.corrupt(row, register, bits)
  }

  wanted = edited(listing, rules[access_rule_count..], edit rng, (rule, edit draws) => {
    Rule { ..rule, priority: draws.below(1_000_000) }
  })

  (switch.chip, wanted)
}

// Adds some rules, leaves out as many, and changes as many more.
fn edited<n>(
  take listing: Listing<n>,
  added: [Rule<n>],
  edit rng: Rng,
  change: fn(Rule<n>, edit Rng) -> Rule<n>,
) -> Listing<n> {
  rng.shuffle(edit listing.entries)
  for index, rule in added {
    listing.entries[index] = Entry { id: listing.next_id, rule }
    listing.next_id = RuleId(Int(listing.next_id) + 1)
    edit other = listing.entries[added.size + index].rule
    other = change(other, edit rng)
  }

  listing
}

fn report(title: Str, cost: Cost) {
  counts = [cost.reads, cost.writes, cost.moves, cost.time.ms()]
  Console.print(title.pad_end(36) + counts.map(count => count.with_commas().pad_start(12)).join(""))
}

fn main() {
  titles = ["reads", "writes", "moves", "own ms"]
  Console.print("".pad_end(36) + titles.map(title => title.pad_start(12)).join(""))

  var rng = random.new(3)
  routes = Routes.draw()
  var first = Updater.new(Switch<1>.load(1_048_576, routes.loaded))
  var listing = first.switch.table.list()
  loaded = copy first.switch.chip
  rng.shuffle(edit listing.entries)
  report("changing routes, with no restart", routes.change(edit first))

  for (title, chip) in [("right", loaded), ("blank", SimulatedChip<1>.new(1_048_576))] {
    (switch, cost) = Switch<1>.resume(chip, listing)
    report("resuming a chip that's {title}", cost)
    var updater = Updater.new(switch)
    report("  then changing", routes.change(edit updater))
  }

  report(
    "resuming with 3,000 differences",
    Switch<1>.resume(loaded, edited_routes(routes, listing, edit rng)).1,
  )
  (damaged, wanted) = damaged_access_rules(2)
  report("access rules, 310 differences", Switch<4>.resume(damaged, wanted).1)
}

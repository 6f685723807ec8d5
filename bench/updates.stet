// The updates of a backbone switch, which several benchmarks and tests make.
import random { Rng }
import tcam { Rule, RuleId }
import ../registers { Registers }
import ./switch { Cost, Switch }
import ./workloads { Prefix }

pub const next_hops = 64
const route_count = 940_000
const change_count = 200_000

data NeedlessRepair { rows: List<Size> }

// Updates a switch, and reads back 64 rows after every 100 updates. `ids` are those of the rules in
// the table.
pub unique type Updater<n> {
  pub readonly switch: Switch<n>,
  pub readonly ids: List<RuleId>,
  updates: Int = 0,
}

pub fn Updater.new(take switch: Switch<n>) -> Updater<n> {
  ids = switch.table.list().entries.map(entry => entry.id)
  Updater { switch: take switch, ids }
}

pub fn Updater.insert(edit self, rule: Rule<n>) {
  id = with Registers = edit @switch.chip { @switch.table.insert(rule) }
  @ids.push(id)
  @count_update()
}

pub fn Updater.remove_any(edit self, edit rng: Rng) {
  id = @ids.swap_remove(rng.below(@ids.size))
  _ = with Registers = edit @switch.chip { @switch.table.remove(id) }
  @count_update()
}

fn Updater.reroute_any(edit self, edit rng: Rng) {
  id = @ids[rng.below(@ids.size)]
  rule = rerouted(@rule(id), edit rng)
  with Registers = edit @switch.chip { @switch.table.replace(id, rule) }
  @count_update()
}

pub fn Updater.rule(self, id: RuleId) -> Rule<n> {
  @switch.table.get(id) else panic("the id is in use")
}

fn Updater.count_update(edit self) {
  @updates += 1
  if @updates % 100 != 0 { return }
  rows = with Registers = edit @switch.chip { @switch.table.scrub(64) }
  if not rows.is_empty() { fail NeedlessRepair { rows } }
}

// Gives a rule another next hop.
pub fn rerouted<n>(rule: Rule<n>, edit rng: Rng) -> Rule<n> {
  Rule { ..rule, action: (rule.action + u32(rng.between(1, next_hops - 1))) % next_hops }
}

// The routes to load, and a prefix for each later change. `rng` draws those changes.
pub type Routes { pub readonly loaded: List<Rule<1>>, pub readonly later: List<Prefix>, rng: Rng }

pub fn Routes.draw() -> Routes {
  var rng = random.new(1)
  prefixes = workloads.distinct_prefixes(edit rng, route_count + change_count)
  loaded = prefixes[..route_count].map(prefix => prefix.route(u32(rng.below(next_hops))))
  Routes { loaded, later: prefixes[route_count..], rng }
}

// Withdraws routes, adds them and changes their next hops. Each call makes the same changes.
pub fn Routes.change(self, edit updater: Updater<1>) -> Cost {
  var rng = @rng
  start = updater.switch.mark()
  for prefix in @later {
    match rng.below(3) {
      0 => updater.remove_any(edit rng)
      1 => updater.insert(prefix.route(u32(rng.below(next_hops))))
      else => updater.reroute_any(edit rng)
    }
  }

  updater.switch.cost_since(start)
}

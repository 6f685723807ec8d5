// Times the updates of a backbone switch's two tables, where each register write counts as 1 us on
// top of the driver's own time. It fails if a chip then gives any wrong answer.
import random { Rng }
import ../simulator { SimulatedChip }
import ./switch { Cost, Switch }
import ./updates { Routes, Updater }
import ./workloads

data WrongAnswer {}

// Sends packets that are aimed at rules, and compares the answers with a search of all the rules.
fn check_answers<n>(updater: Updater<n>, edit rng: Rng) {
  ids = updater.ids
  keys =
    List.filled_by(100, _ => workloads.key_for(updater.rule(ids[rng.below(ids.size)]), edit rng))
  var winners = List<(Int, Int, u32)?>.filled(keys.size, none)
  for id in ids {
    rule = updater.rule(id)
    ranked = (rule.priority, -Int(id), rule.action)
    for index, key in keys {
      if rule.pattern.matches(key) and (winners[index] is not some(best) or ranked > best) {
        winners[index] = ranked
      }
    }
  }

  for index, key in keys {
    if updater.switch.chip.lookup(key) != winners[index]?.2 { fail WrongAnswer {} }
  }
}

type Total { own_time: Duration = 0s, writes: Int = 0 }

fn open<n>(row_count: Size, edit total: Total) -> Updater<n> {
  chip = SimulatedChip<n>.new(row_count)
  start = Clock.monotonic()
  switch = Switch.open(chip)
  total.own_time += Clock.monotonic() - start
  Updater.new(switch)
}

fn report(title: Str, updates: Size, cost: Cost, edit total: Total) {
  total.own_time += cost.time
  total.writes += cost.writes
  counts = [updates, cost.moves, cost.writes, cost.time.micros()]
  Console.print(title.pad_end(28) + counts.map(count => count.with_commas().pad_start(12)).join(""))
}

fn run_routes(edit total: Total) {
  var rng = random.new(3)
  routes = Routes.draw()
  var updater = open<1>(1_048_576, edit total)

  start = updater.switch.mark()
  for rule in routes.loaded { updater.insert(rule) }
  report("routes, in no order", routes.loaded.size, updater.switch.cost_since(start), edit total)
  report("  then changing", routes.later.size, routes.change(edit updater), edit total)
  check_answers(updater, edit rng)
}

fn run_access_rules(is_sorted: Bool, edit total: Total) {
  var rng = random.new(2)
  var rules =
    List.filled_by(29_500 + 20_000, number => workloads.access_rule(edit rng, u32(number)))
  if is_sorted { rules[..29_500].sort_by_int(rule => -rule.priority) }
  var updater = open<4>(32_768, edit total)

  var start = updater.switch.mark()
  for rule in rules[..29_500] { updater.insert(rule) }
  order = if is_sorted { "highest first" } else { "in no order" }
  report("access rules, {order}", 29_500, updater.switch.cost_since(start), edit total)

  start = updater.switch.mark()
  for rule in rules[29_500..] {
    updater.remove_any(edit rng)
    updater.insert(rule)
  }

  report("  then changing", 2 * 20_000, updater.switch.cost_since(start), edit total)
  check_answers(updater, edit rng)
}

pub fn run() {
  titles = ["updates", "moves", "writes", "own us"]
  Console.print("".pad_end(28) + titles.map(title => title.pad_start(12)).join(""))

  var total = Total {}
  run_routes(edit total)
  run_access_rules(is_sorted: true, edit total)
  run_access_rules(is_sorted: false, edit total)

  (own_ms, write_ms) = (total.own_time.ms(), total.writes / 1000)
  Console.print("{own_ms} ms in the driver + {write_ms} ms of writes = {own_ms + write_ms} ms")
}

fn main() { run() }

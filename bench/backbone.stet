// Times the updates of a backbone switch's two tables, where each register write counts as 1 us on
// top of the driver's own time. It fails if a chip then gives any wrong answer.
import random { Rng }
import tcam { Rule, RuleId, Table }
import ../registers { Registers }
import ../simulator { SimulatedChip }
import ./workloads

const next_hops = 64

data WrongAnswer {}

// The counts at the start of a phase.
data Mark { time: MonotonicTime, updates: Int, moves: Int, writes: Int }

// `ids` are those of the rules in the table.
unique type Switch<n> {
  chip: SimulatedChip<n>,
  table: Table<n>,
  ids: List<RuleId> = [],
  updates: Int = 0,
}

type Total { own_time: Duration = 0s, writes: Int = 0 }

fn Switch.open(row_count: Size, edit total: Total) -> Switch<n> {
  var chip = SimulatedChip<n>.new(row_count)
  start = Clock.monotonic()
  table = with Registers = edit chip { Table<n>.open() }
  total.own_time += Clock.monotonic() - start
  Switch { chip, table: take table }
}

fn Switch.insert(edit self, rule: Rule<n>) {
  id = with Registers = edit @chip { @table.insert(rule) }
  @ids.push(id)
  @count_update()
}

fn Switch.remove_any(edit self, edit rng: Rng) {
  id = @ids.swap_remove(rng.below(@ids.size))
  _ = with Registers = edit @chip { @table.remove(id) }
  @count_update()
}

fn Switch.reroute_any(edit self, edit rng: Rng) {
  id = @ids[rng.below(@ids.size)]
  rule = @rule(id)
  action = (rule.action + u32(rng.between(1, next_hops - 1))) % next_hops
  with Registers = edit @chip { @table.replace(id, Rule { ..rule, action }) }
  @count_update()
}

fn Switch.rule(self, id: RuleId) -> Rule<n> { @table.get(id) else panic("the id is in use") }

fn Switch.count_update(edit self) {
  @updates += 1
  if @updates % 100 != 0 { return }
  repaired = with Registers = edit @chip { @table.scrub(64) }
  if not repaired.is_empty() { fail WrongAnswer {} }
}

fn Switch.mark(self) -> Mark {
  Mark { time: Clock.monotonic(), updates: @updates, moves: @table.moves, writes: @chip.writes }
}

fn Switch.report(self, title: Str, start: Mark, edit total: Total) {
  own_time = Clock.monotonic() - start.time
  writes = @chip.writes - start.writes
  total.own_time += own_time
  total.writes += writes
  counts = [@updates - start.updates, @table.moves - start.moves, writes, own_time.micros()]
  Console.print(title.pad_end(28) + counts.map(count => count.with_commas().pad_start(12)).join(""))
}

// Sends packets that are aimed at rules, and compares the answers with a search of all the rules.
fn Switch.check_answers(self, edit rng: Rng) {
  keys = List.filled_by(100, _ => workloads.key_for(@rule(@ids[rng.below(@ids.size)]), edit rng))
  var winners = List<(Int, Int, u32)?>.filled(keys.size, none)
  for id in @ids {
    rule = @rule(id)
    ranked = (rule.priority, -Int(id), rule.action)
    for index, key in keys {
      if rule.pattern.matches(key) and (winners[index] is not some(best) or ranked > best) {
        winners[index] = ranked
      }
    }
  }

  for index, key in keys {
    if @chip.lookup(key) != winners[index]?.2 { fail WrongAnswer {} }
  }
}

fn run_routes(edit total: Total) {
  var rng = random.new(1)
  var prefixes = workloads.distinct_prefixes(edit rng, 940_000 + 200_000)
  var switch = Switch<1>.open(1_048_576, edit total)

  var start = switch.mark()
  for prefix in prefixes[..940_000] { switch.insert(prefix.route(u32(rng.below(next_hops)))) }
  switch.report("routes, in no order", start, edit total)

  start = switch.mark()
  for prefix in prefixes[940_000..] {
    match rng.below(3) {
      0 => switch.remove_any(edit rng)
      1 => switch.insert(prefix.route(u32(rng.below(next_hops))))
      else => switch.reroute_any(edit rng)
    }
  }

  switch.report("  then changing", start, edit total)
  switch.check_answers(edit rng)
}

fn run_access_rules(is_sorted: Bool, edit total: Total) {
  var rng = random.new(2)
  var rules =
    List.filled_by(29_500 + 20_000, number => workloads.access_rule(edit rng, u32(number)))
  if is_sorted { rules[..29_500].sort_by_int(rule => -rule.priority) }
  var switch = Switch<4>.open(32_768, edit total)

  var start = switch.mark()
  for rule in rules[..29_500] { switch.insert(rule) }
  order = if is_sorted { "highest first" } else { "in no order" }
  switch.report("access rules, {order}", start, edit total)

  start = switch.mark()
  for rule in rules[29_500..] {
    switch.remove_any(edit rng)
    switch.insert(rule)
  }

  switch.report("  then changing", start, edit total)
  switch.check_answers(edit rng)
}

pub fn run() {
  titles = ["updates", "moves", "writes", "own us"]
  Console.print("".pad_end(28) + titles.map(title => title.pad_start(12)).join(""))

  var total = Total {}
  run_routes(edit total)
  run_access_rules(is_sorted: true, edit total)
  run_access_rules(is_sorted: false, edit total)

  (own_ms, write_ms) = (total.own_time.ms(), total.writes / 1000)
  Console.print("{own_ms} ms in the driver + {write_ms} ms of writes = {own_ms + write_ms} ms")
}

fn main() { run() }

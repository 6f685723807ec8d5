// A backbone switch whose changes are timed, and which fails as soon as they're over their limits.
import random { Rng }
import tcam { Entry, Listing, Rule, RuleId }
import ../../bench/switch { Switch }
import ../../bench/workloads
import ../../registers { Registers }
import ./resumed_chip

pub const row_count = 1_048_576

// A second, or on a slow machine as long as five plain loads of 940,000 routes take.
pub fn measure_second() -> Duration {
  var rng = random.new(1)
  (routes, start) = (workloads.routes<1>(edit rng, 940_000, word: 0), Clock.monotonic())
  _ = Switch<1>.load(row_count, routes)
  max((Clock.monotonic() - start) * 5, 1s)
}

data TooCostly { title: Text, inserts: Size, time: Duration, slowest: Duration, moves: Int }

// `rules` has all that have been inserted, in order of id.
pub unique type TimedSwitch<n> { second: Duration, switch: Switch<n>, rules: List<Rule<n>> = [] }

pub fn TimedSwitch.open(second: Duration) -> TimedSwitch<n> {
  TimedSwitch { second, switch: Switch<n>.load(row_count, []) }
}

// Inserts some rules within some seconds in all, and each within one. It prints what that cost, and
// returns the moves.
pub fn TimedSwitch.insert(edit self, title: Str, rules: [Rule<n>], seconds: Size) -> ignorable Int {
  (start, earlier_moves) = (Clock.monotonic(), @switch.table.moves)
  var last = start, slowest = 0s
  for index, rule in rules {
    _ = with Registers = edit @switch.chip { @switch.table.insert(rule) }
    now = Clock.monotonic()
    slowest = max(slowest, now - replace(edit last, now))
    if now - start > @second * seconds or slowest > @second {
      moves = @switch.table.moves - earlier_moves
      fail TooCostly { title, inserts: index + 1, time: now - start, slowest, moves }
    }
  }

  @rules.extend(rules)
  moves = @switch.table.moves - earlier_moves
  Console.print("{title}: {moves} moves in {(last - start).ms()} ms, at worst {slowest.ms()} ms")
  moves
}

pub fn TimedSwitch.lookup(self, key: [u32; n]) -> u32? { @switch.chip.lookup(key) }

// The action of the oldest rule with the highest priority that matches.
pub fn TimedSwitch.right_answer(self, key: [u32; n]) -> u32? {
  @rules.filter(rule => rule.pattern.matches(key)).min_by(rule => -rule.priority)?.action
}

// Checks that the chip has just the rules that were inserted, and sends packets that are aimed at
// some of them.
pub fn TimedSwitch.check(self, edit rng: Rng) {
  entries = List.filled_by(@rules.size, id => Entry { id: RuleId(id), rule: @rules[id] })
  listing = Listing { entries, next_id: RuleId(@rules.size) }
  resumed_chip.check_holds(@switch.chip, @switch.table, listing)
  for _ in 0..20 {
    key = workloads.key_for(@rules[rng.below(@rules.size)], edit rng)
    if @lookup(key) != @right_answer(key) { panic("a packet got a wrong answer") }
  }
}

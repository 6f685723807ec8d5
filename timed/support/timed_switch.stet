// A backbone switch whose changes are timed, and which fails as soon as they're over their limits.
import random { Rng }
import tcam { Entry, Listing, Rule, RuleId }
import ../../bench/switch { Cost, Switch }
import ../../bench/workloads
import ../../registers { Registers }
import ../../test/support/resumed_chip
import ./time_limits { Pace }

pub const row_count = 1_048_576

// `rules` has all that have been inserted, in order of id.
pub unique type TimedSwitch<n> { pace: Pace, switch: Switch<n>, rules: List<Rule<n>> = [] }

pub fn TimedSwitch.open(pace: Pace) -> TimedSwitch<n> {
  TimedSwitch { pace, switch: Switch<n>.load(row_count, []) }
}

// Inserts some rules within some seconds in all, and each within one. It prints what that cost, and
// returns the moves.
pub fn TimedSwitch.insert(edit self, title: Str, rules: [Rule<n>], seconds: Size) -> ignorable Int {
  (mark, start) = (@switch.mark(), Clock.monotonic())
  one_title = "one insert of {title}"
  var last = start, slowest = 0s
  for rule in rules {
    _ = with Registers = edit @switch.chip { @switch.table.insert(rule) }
    now = Clock.monotonic()
    slowest = max(slowest, now - replace(edit last, now))
    @pace.check(one_title, slowest, time_limits.seconds(1))
    @pace.check(title, now - start, time_limits.seconds(seconds))
  }

  @rules.extend(rules)
  Cost { moves, writes, time, .. } = @switch.cost_since(mark)
  Console.print(
    "{title}: {moves} moves and {writes} writes in {time.ms()} ms, at worst {slowest.ms()} ms"
  )
  moves
}

pub fn TimedSwitch.lookup(self, key: [u32; n]) -> u32? { @switch.chip.lookup(key) }

// The action of the oldest rule with the highest priority that matches.
pub fn TimedSwitch.right_answer(self, key: [u32; n]) -> u32? {
  @rules.filter(rule => rule.pattern.matches(key)).min_by(rule => -rule.priority)?.action
}

// Checks that the chip has just the rules that were inserted, and sends packets that are aimed at
// some of them.
pub fn TimedSwitch.check(self, edit rng: Rng) {
  entries = List.filled_by(@rules.size, id => Entry { id: RuleId(id), rule: @rules[id] })
  listing = Listing { entries, next_id: RuleId(@rules.size) }
  resumed_chip.check_holds(@switch.chip, @switch.table, listing)
  for _ in 0..20 {
    key = workloads.key_for(@rules[rng.below(@rules.size)], edit rng)
    if @lookup(key) != @right_answer(key) { panic("a packet got a wrong answer") }
  }
}

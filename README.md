# tcam

This package is a driver for a switch chip's match table, which is also called a TCAM. Each row of the chip holds a pattern of 0, 1 and don't-care bits, and an action. A packet gets the action of the first enabled row that matches its key.

You give the driver rules with priorities, and it chooses their rows. It sometimes has to *move* a rule to another row, which takes several slow register writes, so it makes few moves. Packets keep flowing meanwhile: **after every register write, each packet gets the answer from either before or after the current change.** The driver also repairs corrupt rows, and can be restarted without stopping the chip.

## Changing rules
Add this folder to your project with `stet add DIR local/tcam`. This program runs on the simulated chip that comes with it.

```stet
import local/tcam { Pattern, Rule, Table }
import local/tcam/registers { Registers }
import local/tcam/simulator { SimulatedChip }

fn main() {
  var chip = SimulatedChip<1>.new(1024)  // <1> is the key's width in 32-bit words.
  with Registers = edit chip {
    var table = Table<1>.open()
    network = Pattern<1>.anything().with_field(at: 0, width: 8, bits: 10)  // 10.0.0.0/8
    id = table.insert(Rule { pattern: network, priority: 8, action: 1 })
    _ = table.insert(Rule { pattern: Pattern<1>.anything(), priority: 0, action: 9 })
    table.replace(id, Rule { pattern: network, priority: 8, action: 2 })
    table.scrub(64)  // Call this regularly.
  }

  if chip.lookup([0x0a01_0203]) is some(action) { Console.print("10.1.2.3 gets {action}") }
}
```

It prints `10.1.2.3 gets 2`. Two rules *overlap* if some packet matches both. The higher priority then wins, and in a tie the older rule does, which has the lower id. An id only means something to the table that returned it or was resumed with it.

| Call | What it does |
|-|-|
| `Table<n>.open()` | Takes over a chip, and **disables every row in it**. It fails with `WrongChip` if the chip has another key width or fewer than 2 rows. |
| `insert(rule)` | Adds a rule and returns its id. It only fails if the table is at `capacity()`, which is one less than the chip's rows. |
| `replace(id, rule)` | Changes a rule's pattern, priority or action as one change, even in a full table. The rule keeps its id, and so its place in a tie. |
| `remove(id)` | Removes a rule with one write. |
| `remove_many(ids)` | Removes several rules as one change, with one write each, and returns them in the order of `ids`. It fails for the first id that isn't in the table (`UnknownRule`) or has come before (`RepeatedRule`), and then removes nothing. |
| `scrub(row_count)` | Reads back the next few rows, repairs them, and returns those that were corrupt. Call it from a timer or an idle loop. |
| `list()` | Returns the rules with their ids, lowest id first, and the next id. |
| `get(id)`, `row_of(id)`, `size()`, `moves` | Read the driver's own record and not the chip, as `list` does. |
| `Pattern<n>.parse("10*1")`, `Pattern.new(value, care)` | Make a pattern from text or from words. |

To drive real hardware, provide the four operations in registers.stet. A row has 32-bit registers for its key's value and care bits, one for its action and one that enables it. Each write has to be atomic, and the operations can't fail or sleep, so they suit memory-mapped registers.

To watch each write of a few changes beside the answers that packets get, run `stet run demo/main.stet`.

## Restarting the driver
`Table<n>.resume` takes over a chip without stopping it, and makes it hold just the rules in your list, as one change. To use it, store each rule with its id, and the next id. They're all plain numbers, and no row number is needed.

```stet
import local/tcam { Entry, Pattern, Rule, RuleId, Table }
import local/tcam/registers { Registers }
import local/tcam/simulator { SimulatedChip }

fn main() {
  var chip = SimulatedChip<1>.new(1024)
  var first = with Registers = edit chip { Table<1>.open() }
  default = Rule { pattern: Pattern<1>.anything(), priority: 0, action: 9 }
  _ = with Registers = edit chip { first.insert(default) }

  listing = first.list()
  next_id = Int(listing.next_id)
  stored = listing.entries.map(entry => {
    Rule { pattern, priority, action } = entry.rule
    (Int(entry.id), pattern.value, pattern.care, priority, action)
  })

  // The driver dies here, and another starts. The chip goes on answering packets.
  entries = stored.map(((id, value, care, priority, action)) => {
    Entry { id: RuleId(id), rule: Rule { pattern: Pattern.new(value, care), priority, action } }
  })

  writes = chip.writes
  table = with Registers = edit chip { Table<1>.resume(entries, RuleId(next_id)) }
  Console.print("Resumed {table.size()} rule with {chip.writes - writes} writes")
}
```

It prints `Resumed 1 rule with 0 writes`. Don't use the old table again. The chip may hold anything, and the list may be in any order, with rules added, changed or left out. A row that holds none of the listed rules is *stale*, and is disabled once the new rules are in. After every write, each packet gets the answer that it got when the resume began, or the one that the list gives.

A resume that's refused writes nothing, and gives the first of these failures that applies.

| Failure | When it's given |
|-|-|
| `WrongChip` | The chip couldn't be opened either. |
| `TooManyRules` | The list has more rules than the table's capacity. |
| `BadId` | An id is repeated, negative or not below the next id, or the next id is negative. |
| `TooFewRows` | There isn't room for the stale rows and the new rules together. Its `ids` are the rules that need a new row, lowest first. |

After `TooFewRows`, **resume with the version of each named rule that the chip has, and then `replace` it.** That keeps its id, and so its place in a tie. Leave out a named rule that the chip doesn't have, and insert it afterward.

A resume is always accepted without the named rules, but **a rule that's inserted again has a new id and is the youngest in a tie, which can change a packet's answer for good.** Say that `000` and then `0` were inserted at one priority, and you want to widen the first to `00`. If you replace it, it still wins the key 0. If you leave it out and insert it again, it loses that key to `0`.

`TooFewRows` is never given in these cases:
- The chip and the list differ in just one rule, even in a full table that was left in the middle of a move.
- Besides its one spare row, the chip has a disabled row for each new rule, and two for each changed or corrupt one.
- The enabled rows and the list together have fewer different patterns than the chip has rows. Rules that were right may then have to be rewritten.

If the driver died halfway through a replacement, with both versions of the rule enabled, a list with a third version counts as two differences, so a full table may refuse it. The list from before that call or after it is accepted.

## What it costs
These figures are for made-up rules: IPv4 routes in 1,048,576 rows, and access rules with 128-bit keys in 32,768 rows. The times are the driver's own, on one core of an AMD EPYC, so add your chip's time for each write. To measure a row, build its program and run it, as in `stet build bench/backbone.stet -o tmp/backbone && tmp/backbone`.

| Work | Moves | Writes | Time | Program |
|-|-:|-:|-:|-|
| Insert 940,000 routes in no order | 7 | 3,745,332 | 54 ms | bench/backbone.stet |
| Then remove, insert or replace 200,000 | 1 | 278,272 | 110 ms | bench/backbone.stet |
| Insert 29,500 access rules in no order | 707 | 266,489 | 9 ms | bench/backbone.stet |
| Then remove 20,000 and insert 20,000 | 2,183 | 165,202 | 19 ms | bench/backbone.stet |
| Remove 14,701 of the routes in one call | 0 | 14,701 | 7 ms | bench/withdrawal.stet |
| Insert 800,000 routes below 20,000 access rules | 28,734 | 3,467,533 | 1.1 s | timed/below_a_list.stet |
| Resume the routes on a chip that's right | 0 | 0 | 1.1 s | bench/restart.stet |
| Resume them on a blank chip | 0 | 3,745,299 | 0.6 s | bench/restart.stet |
| Resume them with 25,000 more, and a corrupt row that matches everything | 5,010 to 19,492 | 120,566 to 191,424 | 2.1 s | timed/costly_restarts.stet |
| Resume the access rules with a third of their priorities changed | 82,096 | 911,172 | 0.3 s | timed/costly_restarts.stet |

The driver needs about 25 MB for those routes. A resume reads every row, and while it plans it needs about 450 bytes for each rule, or 420 MB.

Those two sizes were measured by hand, as were the figures below that name no program.

### Changes that cost more
A change makes the moves that it needs itself. It may also *slide* other rules aside, to bring free rows to where later rules will need them. **Sliding takes at most 500 moves in one change, or as many as the change needed if that's more. A change's own moves have no limit.**

- **If your rules overlap heavily, leave a tenth of the rows free.** Among access rules in 65,536 rows, an insert takes 1.4 moves on average at 90% full, and 33 when the table is full. If every two rules overlap, it takes 10 and 223 in just 1,024 rows (bench/main.stet, with the argument 1048576).
- **Expect many moves if most rules overlap and the nearest free row is far away,** as it is in a nearly full table or after a sorted load. A rule on top of 20,000 that all overlap it moves every one, and then as many again for later rules (test/worst_insert.stet).
- **Expect many moves if a broad rule overlaps many unrelated ones whose rows are the wrong way round.** One access rule has taken about 13,000, and a catch-all among two networks' million routes has taken about 320,000. A rule that overlaps most of a million routes can take a second or two.
- If many rules arrive at one place, or go in among those of a sorted load, a run of inserts take about 500 moves each while other rules slide. With a fifth of the rows free, the mean is then up to about 8 moves for one sorted load (test/worst_insert.stet). It's a few tens for awkward orders, and about 90 for sorted batches of 100 that each go to a new place.
- A sorted load into an empty table takes hardly any moves until the table is nine tenths full, unless it's lowest first and many of its rules tie and overlap. Filling the rest with access rules brings the mean to 1.4 moves (bench/main.stet).
- **Load an access list before the routes if you can.** That takes up to about 130,000 moves in all. If 20,000 access rules come after the routes, they can take over 2,000,000, and later inserts may have to finish that slide. With a list of up to 20,000 rules, no load has taken over 4 s, but with a blocklist of hundreds of thousands one can take 9 s (slow/every_list.stet).
- An insert sometimes builds an index of the patterns, which takes 10 to 50 ms for a million rules.

### Restarts that cost more
- If much of the list is missing from the chip, expect up to about two moves for each rule on it or in the list.
- **In a nearly full table, change priorities one at a time with `replace`, unless they have to change together.** If many have changed, a resume may write every rule to a new row, on top of its moves. For the 29,500 access rules, changing a tenth takes up to five moves a rule, a third takes three and all of them take six (slow/every_restart.stet). Changing a third takes 13 moves a rule with 32,200 rules, and about 60 with 32,700. Changing a third of the routes' priorities takes 5 to 10 s.
- A broad stale row, such as one that's corrupted to match everything, can keep new rules from the free rows. **New rules are steered around such rows only if there are at most 16 of those, and at least 64 new rules that mostly don't overlap.** Any other resume is just as safe, but may take many more moves.

## What's proved and what's only tested
### Proved
These hold for a table of any size, with any rules, and for every packet.
- After every write of an insert, a replacement, a removal of one rule or several, or a scrub, a packet gets the answer from either before or after the change, unless a corrupt row matches it or should. That answer is the action of the matching rule with the highest priority, or in a tie, of the oldest.
- A row is disabled, or found disabled, before a rule is written to it, and is only enabled once it has the whole rule. An edit or a repair in place writes to an enabled row at most once, and only if that makes it whole.
- In the driver's record of which rule belongs in each row, overlapping rules are in order after every move and every change. Each row of the chip that agreed with that record before a call agrees with it afterward.
- A change adds, replaces or removes just the rules that it names, and no id is returned twice. `get`, `size` and `list` report just the table's rules, and `list` gives them lowest id first without touching the chip.
- An insert is only refused if the table is at its capacity, and a replacement only if its id isn't in the table. `remove_many` is refused just when an id is unknown or repeated, and names the first. A refusal changes and writes nothing.
- A removal takes at most one write for each rule. `remove_many` returns the rules in the order of their ids in the call, and leaves every other row and the next id as they were.
- Each row that `scrub` reads back is right afterward, so one pass repairs them all, and changing the rules doesn't restart a pass. It reports no healthy row, and writes nothing to a healthy chip. While it repairs a chip's only corrupt row, every packet gets the corrupt answer or the right one.
- An insert, a replacement or a rule that a resume writes slides other rules by at most 500 moves, or by as many as it counted for freeing its own row if that's more. A repair slides nothing.
- After every write of a resume, a packet gets the answer that the chip gave when it began, or the list's, whatever the chip held. Afterward every row is right, the table has just the listed rules under their ids and in order, and its ids go on from the next id.
- A resume is refused for its chip, its number of rules or its ids just when one of those is wrong, and no refusal writes anything.
- Opening a table disables every row. Meanwhile, a packet gets the answer that it had or none.
- Two patterns count as overlapping exactly when some packet matches both. The driver's searches miss no overlap that could put two rules out of order.

### Checked on every call
The proofs don't follow how the driver finds its moves. They rely on checks of each plan, which are proved to let no unsafe one through. A new rule's row has to be in order with each rule that it overlaps, unless a shortcut has proved that already. A move has to go to a free row, and pass no rule that it overlaps. A repair mustn't move another rule past the corrupt row. If a check failed, the driver would panic without writing any of the plan.

A resume's plan is checked as it's carried out. If one of those checks failed, the driver would panic partway through, and the proof says nothing of that call.

### Where the proofs stop
- They don't say that a call finishes, how long it takes, or that it never panics.
- What `open` and `resume` do to the chip, and the limit on sliding, are proved of the inner function that does that work. That the call makes no other writes before or after it is only tested.
- They're about a model of the chip, which may hold anything when a call starts. They assume that each write takes effect, and that the call's reads agree with that model. So if a row is corrupted in the middle of a call, they promise that call's packets nothing, though the record stays right and a later pass repairs the row. The simulated chip is proved to act as the model does, but a provider for real hardware isn't.
- The code is the same for every key width, but the proofs are checked at 1, 3 and 16 words, and most at 4 too.

### Only tested
- A plan is always found, so any rule fits in the last free row, and a rule can always leave a corrupt row.
- Moves and writes are few. A row is freed by the fewest moves in one direction, a small change is made in place, and the mean stays low in nine orders of arrival while a fifth of the rows are free.
- A change counts its own moves rightly when it limits its sliding. A change that has to swap unrelated rules isn't judged by that.
- Between the writes of one change, the chip's overlapping rows are in order too. The proofs only say what packets get there.
- Resuming a chip that's right writes nothing, and a rule that's only left out takes one write. `TooFewRows` is given no more often than is said above, wherever the old driver died. Later changes cost about what they usually do.
- With a million routes and no list, no load, broad rule or renumbering takes 100 times as long as a plain load. Beside a blocklist or 20,000 access rules, a load takes under 10 s and an insert under one. Removing some 14,700 routes takes under a second.
- Resuming a million routes takes under 10 s after a reload, or with a corrupt row and 25,000 new routes, which then take at most a move each. New priorities for 29,500 access rules take at most ten moves a rule.
- `scrub` returns the number of the row that was corrupt, and `Pattern.parse` and `with_field` make the pattern that was meant.

The tests also repeat much of what's proved, by sending packets after each write on chips of up to 1,048,576 rows.

## Working on the driver
The calls and their main claims are in tcam.stet and resume.stet, and `stet doc FILE --code` prints a file without its proofs. NOTES.md has the rules that must always hold, and the smaller ones that this page leaves out.

- **Placing a rule** starts in layout.stet. The rule takes a free row near where its priority belongs (homes.stet), among those that keep it in order with the rules that it overlaps (overlaps.stet).
- **If no free row will do,** the rule displaces another, which displaces a third, until one reaches a free row. That's called a chain (chain.stet). If the rule links two unrelated ones that are the wrong way round, they're swapped first (reorder.stet).
- **If chains keep being long** (congestion.stet), the rules nearby slide apart over the next few changes (spacing.stet).
- **A moved rule is copied before it's erased,** and registers that are already right aren't written (rows.stet).
- **A resume** lets rules keep the rows that are right and in order (matching.stet). It writes the missing rules, each after any that beats it, and then disables the stale rows from the last up (changeover.stet).

`stet prove --thorough` and then `stet test --thorough --scripts` check a change. A new test belongs in the first of these places that fits it.

| Place | What belongs there |
|-|-|
| slow/ | A program that takes over a minute. Run it by hand. |
| timed/ | A program that limits how long something takes, by timed/support/time_limits.stet. test/timed.sh builds each one optimized, and runs it. |
| test/ | A program that checks answers, moves or writes on large tables or many seeds. The shared helpers are in test/support/, and the switch and its rules are in bench/. |
| NAME.tests | Any other test of NAME.stet. |

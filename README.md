# tcam

A switch chip driver that inserts prioritized rules into a first-match hardware table (a TCAM) with few row moves, while packets keep flowing through it. After every register write, each packet gets the answer from either before or after the current change. It comes with a simulated chip.

## Using it
Add this folder to your project with `stet add DIR local/tcam`.

```stet
import local/tcam { Pattern, Rule, Table }
import local/tcam/registers { Registers }
import local/tcam/simulator { SimulatedChip }

fn main() {
  var chip = SimulatedChip<1>.new(1024)  // <1> is the key's width in 32-bit words.
  with Registers = edit chip {
    var table = Table<1>.open()
    network = Pattern<1>.anything().with_field(at: 0, width: 8, bits: 10)  // 10.0.0.0/8
    id = table.insert(Rule { pattern: network, priority: 8, action: 1 })
    _ = table.insert(Rule { pattern: Pattern<1>.anything(), priority: 0, action: 9 })
    table.replace(id, Rule { pattern: network, priority: 8, action: 2 })
    table.scrub(64)  // Call this regularly.
  }

  if chip.lookup([0x0a01_0203]) is some(action) { Console.print("10.1.2.3 gets {action}") }  // 2
}
```

| Call | What it does |
|-|-|
| `Table<n>.open()` | Takes over a chip, and **disables every row in it**. |
| `Table<n>.resume(entries, next_id)` | Takes over a chip without stopping it, and makes it hold just those rules, as one change. |
| `list()` | Returns the rules with their ids, lowest id first, and the next id. It doesn't touch the chip. |
| `insert(rule)` | Adds a rule and returns its id. It only fails if the table is at `capacity()`, which is one less than the chip's rows. |
| `replace(id, rule)` | Changes a rule's pattern, priority or action as one change, even in a full table. |
| `remove(id)` | Removes a rule with one write. |
| `remove_many(ids)` | Removes several rules as one change, with one write each, and returns them in the order of `ids`. It fails for the first id that isn't in the table (`UnknownRule`) or has come before (`RepeatedRule`), and then removes nothing. |
| `scrub(row_count)` | Reads back the next few rows, repairs them, and returns those that were corrupt. Call it from a timer or an idle loop. |
| `get(id)`, `row_of(id)`, `size()`, `moves` | Read the driver's own record, and not the chip. |
| `Pattern<n>.parse("10*1")`, `Pattern.new(value, care)` | Are the other ways to make a pattern. |

The higher priority wins, and in a tie the older rule does, which has the lower id. To drive real hardware, provide the four operations in registers.stet. They can't fail or sleep, so they suit memory-mapped registers.

`stet run demo/main.stet` prints each write of a few changes beside the answers that packets get, while a background task scrubs the chip.

## Restarting the driver
Keep each rule with its id, and the next id. They're all plain numbers: an id is `Int(id)`, and a pattern is its `value` and `care` words. No row number is needed.

```stet
import local/tcam { Entry, Pattern, Rule, RuleId, Table }
import local/tcam/registers { Registers }
import local/tcam/simulator { SimulatedChip }

fn main() {
  with Registers = SimulatedChip<1>.new(1024) {
    var first = Table<1>.open()
    _ = first.insert(Rule { pattern: Pattern<1>.anything(), priority: 0, action: 9 })
    listing = first.list()
    next_id = Int(listing.next_id)
    stored = listing.entries.map(entry => {
      Rule { pattern, priority, action } = entry.rule
      (Int(entry.id), pattern.value, pattern.care, priority, action)
    })

    // The driver dies here, and another starts. The chip goes on answering packets.
    entries = stored.map(((id, value, care, priority, action)) => {
      Entry { id: RuleId(id), rule: Rule { pattern: Pattern.new(value, care), priority, action } }
    })

    var table = Table<1>.resume(entries, RuleId(next_id))  // This writes nothing.
    table.replace(RuleId(0), Rule { pattern: Pattern<1>.anything(), priority: 0, action: 2 })
  }
}
```

The chip may hold anything, and the list may be in any order, with rules added, changed or left out. After every write, each packet gets the answer that it got when the resume began, or the one that the list gives. Don't use the old table again. A refusal writes nothing:

| Failure | When |
|-|-|
| `WrongChip` | The chip couldn't be opened either. |
| `TooManyRules` | The list has more rules than the table's capacity. |
| `BadId` | An id is repeated, negative or not below the next id, or the next id is negative. |
| `TooFewRows` | Old rows have to stay until the new ones are in, and there isn't room for both. Its `ids` are the rules that need a new row. |

After `TooFewRows`, **resume with the version of each named rule that the chip has, and then `replace` it.** That keeps its id, and so its place in a tie. Leave out a named rule that the chip doesn't have, and insert it afterward.

A resume is always accepted without the named rules, but **a rule that's inserted again has a new id and is the youngest in a tie, which can change a packet's answer for good.** Say that `000` and then `0` were inserted at one priority, and you want to widen the first to `00`. Replaced, it still wins the key 0. Left out and inserted again, it loses that key to `0`.

**`TooFewRows` is never given if the chip and the list differ in just one rule,** even in a full table that was left in the middle of a move. **Nor is it given if the chip has, besides the spare, a disabled row for each new rule and two for each changed or corrupt one.** In fact it's enough that the enabled rows and the list together have fewer different patterns than the chip has rows, though rules that were right may then have to be rewritten.

If the driver died halfway through a replacement, with both versions of the rule enabled, a list with a third version counts as two differences, so a full table may refuse it. The list from before that call or after it is accepted.

## How it works
- **Placing** (homes.stet, free_rows.stet). A rule takes a free row near where its priority belongs, among those that keep it in order with the rules that it overlaps. It prefers one whose old contents save writes.
- **Overlaps** (overlaps.stet). That keeps the table nearly sorted, so a scan only has to look at the few rows whose priorities could be out of order (scan.stet). Where that's slow, the driver splits the rules into families, such as routes and a blocklist (forest.stet), and keeps a tree of each one's patterns (overlap_tree.stet). A family that a rule mostly overlaps is still scanned. A priority that many rules share gets a stretch of rows that needs neither (stretches.stet).
- **Sorted loads** (sorted_load.stet). Rules that arrive in order go one after another, with a row in ten left free for later changes if they don't overlap much.
- **Chains** (chain.stet). If no free row will do, it displaces a rule, which jumps past those that it doesn't overlap and displaces another, until one reaches a free row. The driver takes the shortest such chain up or down. Before that, it may move up to four rules that are in the way and far from where they belong.
- **Spacing** (spacing.stet, congestion.stet). If chains keep being long or slow to find, or throw rules far out of order, the rules nearby slide apart, which brings free rows to where the new rules are arriving. A slide is spread over the inserts and replacements that follow. A list that's spread over the table is packed once the new rules all belong beyond it (arrivals.stet).
- **Reordering** (reorder.stet). If the new rule links two unrelated rules that are the wrong way round, they're swapped first. One free row is always enough.
- **Writing** (rows.stet). A rule is copied before it's erased, and registers that are already right aren't written.
- **Removing several** (tcam.stet). Every id is checked first. The rows are then disabled from the last up, so a packet never falls through to a rule that's about to go.
- **Repair** (tcam.stet). One bad register takes one write. If an enabled row has more, its rule is copied to another row before the bad one is disabled.
- **Resuming** (resume.stet). Rules keep the rows that are right and in order (matching.stet). The missing rules go in from the highest priority down, and then the stale rows go out from the last up (changeover.stet). If many are missing and chains get long, the table slides apart to make room for them all. New rules go on whichever side of a broad stale row has free rows (zones.stet). If many priorities have changed, the plan is tried on a copy, and if that's too costly every rule is written again from the top down (sorting.stet).

## What it costs
The rules here are made up, and the times are for one core of an AMD EPYC. They're the driver's own, since the simulated chip's writes don't wait.

These are the updates of a backbone switch, with 64 rows read back after every 100. At 1 µs a write they take 5.1 s in all, of which 0.2 s is the driver's. The process peaks at 57 MB, including 32 MB for the simulated chip and the benchmark's lists. To measure it, run `stet build bench/backbone.stet -o tmp/backbone && tmp/backbone`.

| Updates | Moves | Writes | Time |
|-|-:|-:|-:|
| 940,000 IPv4 routes with 64 next hops, in no order, into 1,048,576 rows | 7 | 3,745,332 | 54 ms |
| Then 200,000 withdrawals, new routes and changes of next hop | 1 | 278,272 | 110 ms |
| 29,500 access rules, highest priority first, into 32,768 rows | 0 | 260,580 | 3 ms |
| Then 20,000 removed and 20,000 inserted | 1,415 | 158,088 | 19 ms |
| The same 29,500, in no order | 707 | 266,489 | 9 ms |
| Then 20,000 removed and 20,000 inserted | 2,183 | 165,202 | 19 ms |

These are restarts of the same switch. A resume reads every row, and while it plans it needs about 450 bytes for each rule, or 420 MB for these routes. Listing them takes 45 ms. To measure the resumes, run `stet build bench/restart.stet -o tmp/restart && tmp/restart`.

| Resume | Reads | Writes | Time |
|-|-:|-:|-:|
| The 940,000 routes, on a chip that's right | 3,977,152 | 0 | 1.1 s |
| Then the 200,000 changes, which took 278,272 writes and 120 ms with no restart | 1,043,735 | 278,971 | 110 ms |
| With 1,000 routes left out, 1,000 new and 1,000 changed next hops | 3,985,152 | 5,985 | 0.9 s |
| The 940,000, on a blank chip | 4,917,152 | 3,745,299 | 0.6 s |
| The 29,500 access rules, with 10 corrupt rows, 100 left out, 100 new and 100 new priorities | 303,968 | 2,345 | 20 ms |

In 1,000 draws of the last, the most was 3,993 writes. If much of the list is missing from the chip, expect up to about two moves for each rule on it or in the list.

These restarts cost more. To measure them, run `stet build timed/costly_restarts.stet -o tmp/costly && tmp/costly`.

| Resume | Moves | Writes | Time |
|-|-:|-:|-:|
| 940,000 routes and a default, on a chip that's right, after 700,000 were withdrawn and others loaded | 0 | 0 | 1.2 s |
| 25,000 new routes, and a row that's corrupted to match everything, among 940,000 loaded shortest first | 5,010 | 120,566 | 2.1 s |
| The same, loaded longest first | 19,492 | 191,424 | 2.1 s |
| The 29,500 access rules, with a third of the priorities changed | 82,096 | 911,172 | 0.3 s |

In some 200 draws of that row and the order, the most was 22,000 moves. Changing a third of those access rules' priorities takes about three moves a rule, and changing them all takes six. Each rule is written to a new row as well, which isn't counted as a move. Changing a tenth takes from 0.3 moves a rule to five, by the draw. **That's with a tenth of the rows free, and fewer cost more:** changing a third takes 5 moves a rule with 31,000 rules, 13 with 32,200 and about 60 with 32,700. So in a nearly full table, `replace` the rules one at a time unless they have to change together. Changing a third of the 940,000 routes' priorities takes 0.1 to 0.2 moves a rule, and 5 to 10 s.

These are routes in 1,048,576 rows with a list above them. Each block is for one source and any destination, so it overlaps every route. To measure them, run `stet build timed/below_a_list.stet -o tmp/below && tmp/below`.

| Inserts | Moves | Time |
|-|-:|-:|
| 900,000 routes in no order, below 20,000 blocks | 685 | 0.5 s |
| 800,000 routes in no order, below 20,000 access rules | 28,734 | 1.1 s |
| 10,000 blocks, above 900,000 routes that were loaded longest first | 15,896 | 0.2 s |
| 10,000 more routes, after 900,000 shortest first and then 10 blocks | 1,377 | 35 ms |
| 100 more routes, after 900,000 shortest first and then 20,000 blocks | 106 | 1 ms |

In any order of routes, with a list of up to 20,000 loaded first or last, no load that was tried took over 4 s. With hundreds of thousands of blocks, one can take 9 s. **Load an access list before the routes if you can.** That takes up to about 130,000 moves in all. Loaded after them, 20,000 access rules can slide the routes aside by over 2,000,000, and later inserts may have to finish that slide.

Removing one next hop's 14,701 routes from the 940,000 takes a write each, and 7 ms in one call. Two to a call, as many take 5 ms in all. To measure that, run `stet build bench/withdrawal.stet -o tmp/withdrawal && tmp/withdrawal`.

These are the means for an insert, in tables that are filled to the last row. To measure them, run `stet build bench/main.stet -o tmp/bench && tmp/bench 65536`.

| Rules | Rows | Filling in random order | Changing at 90% full | Changing when full |
|-|-:|-|-|-|
| IPv4 routes | 65,536 | 0.00 moves, 4 writes, 0.1 µs | 0.00 moves, 3 writes, 0.2 µs | 0.07 moves, 4 writes, 0.3 µs |
| IPv4 routes | 1,048,576 | 0.00 moves, 4 writes, 0.1 µs | 0.00 moves, 3 writes, 0.8 µs | 0.06 moves, 4 writes, 1.2 µs |
| Access rules, 128-bit key | 4,096 | 0.1 moves, 10 writes, 0.5 µs | 0.3 moves, 8 writes, 1.3 µs | 2.5 moves, 28 writes, 11 µs |
| Access rules, 128-bit key | 65,536 | 0.9 moves, 16 writes, 2 µs | 1.4 moves, 17 writes, 2 µs | 33 moves, 282 writes, 130 µs |
| Every two overlap | 1,024 | 6 moves, 34 writes, 2 µs | 10 moves, 55 writes, 3 µs | 223 moves, 1,117 writes, 16 µs |

**A change makes the moves that it needs itself, and for later rules at most as many again, or 500 if that's more.** These loads of access rules into 32,768 rows all need free rows from far away. "The list" is 20,000 rules that were loaded highest priority first. To measure them, run `stet build test/worst_insert.stet -o tmp/worst && tmp/worst`, which tries five draws.

| Inserts | Mean moves | Worst insert |
|-|-:|-:|
| 31,000, highest priority first | 1.3 to 1.4 | 554 |
| 26,000, highest first, after three other rules | 0.1 to 0.5 | 518 |
| 6,000 in order, into the middle of the list | 3.4 to 5.4 | 504 |
| 6,000 in order, on top of the list | 3.4 | 514 |
| 6,000 at random, among the list | 3.7 to 4.8 | 516 |

A change's own moves have no limit, so if rules overlap heavily, leave a tenth of the rows free.
- **Expect a long chain if most rules overlap and the nearest free row is far away,** as it is in a nearly full table, or once a sorted load has packed the rules together. A rule on top of 20,000 that all overlap it moves every one, and then as many again for later rules.
- **Expect a long reordering if a broad rule links many that are the wrong way round.** Filling 65,536 rows with access rules in random order took 1,416 moves at worst. Adding 6,000 to the list in sorted blocks of 100, each at a new place, took about 13,000 at worst. A catch-all among two networks' million routes took about 320,000. In random order, routes alone took 2 at worst.
- If many rules arrive at one place, or go in among those of a sorted load, a run of inserts take about 500 moves each while other rules slide aside. With a fifth of the rows free, the mean is then up to about 8 moves for one sorted load, a few tens for awkward orders, and about 90 for those blocks of 100.
- A sorted load into an empty table takes hardly any moves until the table is nine tenths full, unless it's lowest first and many of its rules tie and overlap. Beyond that it may have to close the gaps that it left. Filling 65,536 rows with access rules took 1.4 moves a rule, and 607 at worst.
- The insert that builds the trees takes 10 to 50 ms for a million rules.
- A rule that overlaps most of a million routes, such as a catch-all with a priority among theirs, can take a second or two.

## What's proved, checked and tested
**Proved,** for a table of any size, with any rules, and for every packet:
- After every write of an insert, a replacement, a removal of one rule or several, or a scrub, a packet gets the answer from either before or after the change, unless a corrupt row matches it or should. That answer is the action of the matching rule with the highest priority, or in a tie, of the oldest.
- A row is disabled, or found disabled, before a rule is written to it, and is only enabled once it has the whole rule. An edit or a repair in place writes to an enabled row at most once, and only if that makes it whole.
- In the driver's record of which rule belongs in each row, overlapping rules are in order after every move and every change. Each row of the chip that agreed with that record before a call agrees with it afterward.
- A change adds, replaces or removes just the rules that it names, `get` and `size` report just those rules, and no id is returned twice.
- An insert is only refused if the table is at its capacity, and a replacement only if its id isn't in the table. A refusal writes nothing.
- `remove_many` frees and disables the rows of just the rules that it names, in at most one write for each, and returns those rules in the order that their ids were given. Every other row, in the record and on the chip, stays as it was, and so does the next id. It's refused just when an id isn't in the table or is repeated. The refusal names the first such id and says which way it's wrong, and nothing is changed or written.
- Each row that `scrub` reads back is right afterward, however many were corrupt, so one pass repairs them all. Changing the rules doesn't restart a pass. It reports no healthy row, and writes nothing to a healthy chip. While it repairs a chip's only corrupt row, every packet gets the corrupt answer or the right one.
- To make room for later rules, an insert or a replacement slides others aside by at most 500 moves, or by as many as its own chain took if that's more. A repair slides nothing, and a removal is at most one write for each rule. That the chain is counted rightly, and is no longer than the change needs, is only tested.
- After every write of a resume, a packet gets the answer that the chip gave when it began, or the list's, whatever the chip held. Afterward every row is right, the table has just the listed rules under their ids and in order, and its ids go on from the next id. Each rule that a resume writes is within the limit on sliding above.
- A resume is refused for its chip, its number of rules or its ids just when one of those is wrong, and no refusal writes anything. That it's refused for too few rows no more often than is said above is only tested.
- `list` gives each of the table's rules once, lowest id first, and the next id. It doesn't touch the chip.
- Opening a table disables every row. Meanwhile, a packet gets the answer that it had or none.
- Two patterns count as overlapping exactly when some packet matches both. The driver's searches miss no overlap that could put two rules out of order.

**Checked on every call.** The proofs don't follow how a plan is found. They rely on three checks of it, which are proved to let no unsafe plan through. If one failed, the driver would panic without writing any of the plan.
- A new rule's row is in order with each rule that it overlaps. A rule that takes a row in a stretch is proved to be, and isn't checked.
- A move goes to a free row, and passes no rule that it overlaps.
- A repair moves no other rule past the corrupt row.

A resume's plan is checked too, but as it's carried out: that the rules go in from the highest priority down, that what goes early or comes late is hidden by a row with the same pattern, and that the rows end up with the list's rules in order. If one of those checks failed, the driver would panic partway through, and the proof says nothing of that call.

**Where the proofs stop.**
- They don't say that a call finishes, how long it takes, or that it never panics.
- What `open` and `resume` do to the chip, and the limit on sliding, are proved of the inner function that does that work. That the call makes no other writes before or after it is only tested.
- They're about a model of the chip (mirror.stet), which may hold anything when a call starts. They assume that each write takes effect, and that the call's reads agree with that model. So if a row is corrupted in the middle of a call, they promise that call's packets nothing, though the record stays right and a later pass repairs the row. The simulated chip is proved to act as the model does (proved.stet), but a provider for real hardware isn't.
- The code is the same for every key width, but the proofs are checked at 1, 3 and 16 words, and most at 4 too.

**Only tested,** against plain models:
- A plan is always found, so any rule fits in the last free row and any corrupt row can be vacated. That includes heavy overlap, awkward orders, and full tables of up to 65,536 rows.
- Moves and writes are few: a chain is a shortest one in its direction, a small change is made in place, and the mean stays low in nine orders of arrival while a fifth of the rows are free.
- No change makes more moves for later rules than a shortest chain would take, or than 500. A change that needs a reordering isn't judged by that, though no insert of the five loads above may take over 1,000.
- With a million routes and no list, no load, broad rule or renumbering keeps the driver busy for 100 times as long as a plain load.
- Beside a blocklist or 20,000 access rules, a load takes under 10 s and an insert under one, whichever is loaded first and in four orders of routes.
- Resuming a million routes takes under 10 s after a reload, or with a corrupt row and 25,000 new routes, which then take at most a move each. New priorities for 29,500 access rules in 32,768 rows take at most ten moves a rule.
- Removing some 14,700 of a million routes takes under a second, in one call or two to a call.
- Between the writes of one change, the chip's overlapping rows are in order too. The proofs only say what packets get there.
- Resuming a chip that's right writes nothing, and a rule that's only left out takes one write. A resume is accepted within the limit above, after any write of any call or of another resume, and without the rules that a refusal names. Later changes then cost about what they usually do.
- `scrub` returns the number of the row that was corrupt.
- `Pattern.parse` and `with_field` make the pattern that was meant.

The tests also repeat much of what's proved, on the running code. After each write of a change, a repair or a resume, they try every packet that matters on small chips. On larger ones, of up to 1,048,576 rows, they try packets that are aimed at where the written row overlaps other rules.

The main claims are in tcam.stet and resume.stet, and the words that they use are defined there and in answers.stet, order.stet and mirror.stet. `stet doc FILE --code` prints a file without its proofs.

NOTES.md has the rules that must always hold, and what was decided where SPEC.md is silent.

# tcam

A switch chip driver that inserts prioritized rules into a first-match hardware table (a TCAM) with few row moves, while packets keep flowing through it. After every register write, each packet gets the answer from either before or after the current change. It comes with a simulated chip.

## Using it
Add this folder to your project with `stet add DIR local/tcam`.

```stet
import local/tcam { Pattern, Rule, Table }
import local/tcam/registers { Registers }
import local/tcam/simulator { SimulatedChip }

fn main() {
  var chip = SimulatedChip<1>.new(1024)  // <1> is the key's width in 32-bit words.
  with Registers = edit chip {
    var table = Table<1>.open()
    network = Pattern<1>.anything().with_field(at: 0, width: 8, bits: 10)  // 10.0.0.0/8
    id = table.insert(Rule { pattern: network, priority: 8, action: 1 })
    _ = table.insert(Rule { pattern: Pattern<1>.anything(), priority: 0, action: 9 })
    table.replace(id, Rule { pattern: network, priority: 8, action: 2 })
    table.scrub(64)  // Call this regularly.
  }

  if chip.lookup([0x0a01_0203]) is some(action) { Console.print("10.1.2.3 gets {action}") }  // 2
}
```

| Call | What it does |
|-|-|
| `Table<n>.open()` | Takes over a chip, and **disables every row in it**. |
| `insert(rule)` | Adds a rule and returns its id. It only fails if the table is at `capacity()`, which is one less than the chip's rows. |
| `replace(id, rule)` | Changes a rule's pattern, priority or action as one change, even in a full table. |
| `remove(id)` | Removes a rule with one write. |
| `scrub(row_count)` | Reads back the next few rows, repairs them, and returns those that were corrupt. Call it from a timer or an idle loop. |
| `get(id)`, `row_of(id)`, `size()`, `moves` | Read the driver's own record, and not the chip. |
| `Pattern<n>.parse("10*1")`, `Pattern.new(value, care)` | Are the other ways to make a pattern. |

The higher priority wins, and in a tie the older rule does. To drive real hardware, provide the four operations in registers.stet.

`stet run demo/main.stet` prints each write of a few changes beside the answers that packets get, while a background task scrubs the chip.

## How it works
- **Overlaps** (overlap_index.stet). The patterns are also kept as a bitmap for each key bit, so one is compared with 1,024 rows at a time.
- **Placing** (homes.stet). A rule takes the free row nearest to where its priority belongs, among those that keep it in order with the rules that it overlaps.
- **Chains** (chain.stet). If there's none, it displaces a rule, which jumps past those that it doesn't overlap and displaces another, until one reaches a free row. The driver takes the shortest such chain up or down.
- **Reordering** (reorder.stet). If the new rule links two unrelated rules that are the wrong way round, they're swapped first. One free row is always enough.
- **Writing** (rows.stet). A rule is copied before it's erased, and registers that are already right aren't written.
- **Repair** (tcam.stet). One bad register takes one write. If an enabled row has more, its rule is copied to another row before the bad one is disabled.

## What an insert costs
These are means for made-up rules, on one core of an AMD EPYC. The time is the driver's own, since the simulated chip's writes don't wait.

| Rules | Rows | Filling in random order | Changing at 90% full | Changing when full |
|-|-:|-|-|-|
| IPv4 routes | 65,536 | 0.00 moves, 4 writes, 2 µs | 0.00 moves, 3 writes, 2 µs | 0.07 moves, 4 writes, 3 µs |
| IPv4 routes | 1,048,576 | 0.00 moves, 4 writes, 31 µs | 0.00 moves, 3 writes, 45 µs | 0.06 moves, 4 writes, 56 µs |
| Access rules, 128-bit key | 4,096 | 0.2 moves, 11 writes, 2 µs | 0.3 moves, 10 writes, 3 µs | 2.7 moves, 30 writes, 10 µs |
| Access rules, 128-bit key | 65,536 | 3.9 moves, 39 writes, 150 µs | 0.8 moves, 14 writes, 53 µs | 35 moves, 298 writes, 2 ms |
| Every two overlap | 1,024 | 18 moves, 94 writes, 49 µs | 7 moves, 41 writes, 25 µs | 223 moves, 1,119 writes, 670 µs |

Filling in sorted order took at most 1 move an insert on average. One insert can take far more than the mean: the worst was 2 moves for routes, and 6,419 for 65,536 access rules. If rules overlap heavily, leave some rows free. To measure it yourself, run `stet build bench/main.stet -o tmp/bench && tmp/bench 65536`.

## What's proved, checked and tested
**Proved.** The code is the same for every key width, but the proofs are checked at 1, 3 and 16 words for the first line, and at 1 and 4 for the others.
- Two patterns count as overlapping exactly when some packet matches both.
- When a rule is put in a row, the row is disabled, or found disabled, before any of the rule is written. It's enabled last, once each register has been written with the rule's contents or found to hold them.
- A move doesn't touch the old row until the new one is enabled, and then disables it.
- An edit or a repair in place writes to an enabled row at most once, and only if all its other registers were found to be right. It only reports a rule's row as healthy after reading all of it.

**Checked on every call:** whenever a plan puts a rule in a row, it's compared with each rule that the index says it overlaps. If a plan had them out of order, the driver would panic without writing any of it.

**Only tested,** against plain models:
- After every write of random inserts, replacements and removals on small chips, every packet gets the old answer or the new one, every enabled row is whole, and overlapping rules are in order. The same goes for a repair, apart from the corrupt row itself.
- The index finds all overlaps, a chain is a shortest one in its direction, and any rule fits in the last free row.
- One pass of `scrub` repairs any corruption, and writes nothing to a healthy chip. Until then, packets that the corrupt rows don't affect still get the right answers.
- A full chip of 65,536 rows gives the right answers to a sample of packets, after the benchmark's changes.

NOTES.md has the rules that must always hold, and what was decided where SPEC.md is silent.

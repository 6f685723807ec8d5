# Notes

## Open questions about the spec
- **Should a long reordering be avoided too?** A broad rule that links many rules that are the wrong way round needs them all moved, and that counts as its own moves, so it has no limit. With a fifth of the rows free it's rare, but one took about 13,000 moves among 26,000 access rules that were added in sorted blocks of 100.

## Rules that must always hold
1. After every single register write, each packet gets the answer from either before or after the current change, whichever calls come in whatever order.
2. A half-written row is never enabled.
3. Where rules overlap, the one with the higher priority always has the earlier row.
4. Once a change has returned, the chip holds exactly the rules that I asked for. A change that's refused writes nothing.
5. My rule is never refused while the table has room, however the rules in it are arranged.
6. One pass of reading back repairs every corrupt row, and writes nothing to a healthy chip.
7. No change makes more moves for the sake of later rules than it needs for itself, or than 500 if that's more. Its own are those that put its rule in order and free a row for it, by a short chain.

## Other rules
The owner has decided these:
- "Few row moves" applies to each update, as rule 7 says, and the mean stays low too.
- Of two overlapping rules with equal priorities, the older wins.
- Rule 1 is promised to every packet that no corrupt row matches or should match, and to all packets during the repair of a table's only corrupt row. A packet is owed no more than that while a row is corrupt.
- A row has 32-bit registers for its key's value and care bits, one for its action and one that enables it. One write is atomic, and a provider can't wait or fail.
- A row isn't read back before it's enabled. A lost write counts as corruption, and so enables a wrong row until `scrub` reaches it.
- A row whose corruption comes back is rewritten and reported by each pass, and isn't retired.
- `open` disables every row and starts the ids again, so an id that was kept from an earlier table may name another rule.

These were left to the programmer:
- Only an insert, or a replacement that needs a new row, goes on making room for later rules. Its own rule takes effect before those moves, and any moves that it made ahead of its chain count against them.
- A replaced rule keeps its id, and its age in a tie.
- An id only means something to the table that returned it, and that table never returns it again.
- Opening a table fails if the chip has another key width or fewer than 2 rows.
- A flipped bit that can't affect any packet isn't corruption: one in an unused, disabled row, a value bit that the rule doesn't care about, or an upper bit of `enable`.
- A corrupt row isn't reported if a change or another row's repair rewrites it before it's read back.
- `Pattern.parse` takes 0, 1, * and spaces, and treats the bits after a short text as don't-care. `with_field` panics if the field doesn't fit in the key or the number doesn't fit in the field.

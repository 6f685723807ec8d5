# Notes

## Open questions about the spec
None.

## Rules that must always hold
1. After every single register write, each packet gets the answer from either before or after the current change, whichever calls come in whatever order.
2. A half-written row is never enabled.
3. Where rules overlap, the one with the higher priority always has the earlier row.
4. Once a change has returned, the chip holds exactly the rules that I asked for. A change that's refused writes nothing.
5. My rule is never refused while the table has room, however the rules in it are arranged.
6. One pass of reading back repairs every corrupt row, and writes nothing to a healthy chip.
7. No change makes more moves for the sake of later rules than it needs for itself, or than 500 if that's more. Its own are those that put its rule in order and free a row for it, by a short chain. In a resume, each rule that's written counts as a change.
8. After every register write of a resume, each packet gets either the answer that the chip gave it when the resume began, or the one that my list gives, whatever the chip held.
9. Resuming a chip that's already right writes nothing.
10. After a resume, the chip holds exactly my rules, in order and under my ids, and no id below the next id that I gave is ever handed out.
11. Once a removal of several rules is accepted, the table and the chip hold exactly the rules that they had, less those that I named. One that's refused removes nothing and writes nothing.
12. A blocklist or an access list above my routes never turns seconds of work into minutes, whichever I load first.
13. A restart takes seconds when the chip is right, whatever its history, and one corrupt row doesn't make it move the table.

## Other rules
The owner has decided these:
- "Few row moves" applies to each update, as rule 7 says, and the mean stays low too.
- A long reordering is a change's own moves, and has no limit.
- Of two overlapping rules with equal priorities, the older wins, which is the one with the lower id.
- Rule 1 is promised to every packet that no corrupt row matches or should match, and to all packets during the repair of a table's only corrupt row. A packet is owed no more than that while a row is corrupt.
- A row has 32-bit registers for its key's value and care bits, one for its action and one that enables it. One write is atomic, and a provider can't wait or fail.
- A row isn't read back before it's enabled. A lost write counts as corruption, and so enables a wrong row until `scrub` reaches it.
- A row whose corruption comes back is rewritten and reported by each pass, and isn't retired.
- `open` disables every row and starts the ids again, so an id that was kept from an earlier table may name another rule. `resume` keeps the ids that it's given.
- A resume leaves the rows that are already right, unless they have to make way.
- A resume may be refused for too few rows, within the limit that README.md gives. It's accepted without the rules that the refusal names.
- A refused rule that's inserted again has a new id and is the youngest in a tie, which can change a packet's answer for good. README.md has to warn of that, and give the way that keeps the id: resume with the version that the chip has, and then replace it.
- A half-finished replacement, with a third version of that rule in my list, is two differences, so a full table may refuse that resume.
- Removing several rules is one change, so rule 1 holds of the whole call. It takes at most one write for each rule, moves nothing and leaves the next id as it was. The freed rows can be used at once, and its time goes with the number of ids.
- It takes the ids in any order, or none, and returns the rules in that order. It's refused for the first id that isn't in the table or is repeated, and a repeated id is wrong at its second mention.

These were left to the programmer:
- Only an insert, or a replacement that needs a new row, goes on making room for later rules. Its own rule takes effect before those moves, and any moves that it made ahead of its chain count against them.
- A replaced rule keeps its id, and its age in a tie.
- An id only means something to the table that returned it or was resumed with it, and that table never returns it again.
- If several refusals apply to a resume, it gives the first in README.md's table. Too few rows names the rules lowest id first.
- The chip knows no ids, so a resume gives a row to any rule with its pattern and action that's in order there. If two rules have changed places, either may be the one that's rewritten or named in a refusal.
- If so many priorities have changed that making way would cost more, a resume writes every rule to a new row. As with any replacement, that write isn't counted in `moves`.
- A resumed table's `moves` starts at the moves that the resume made, and reading back starts at the first row.
- A resume takes any next id from 0 up. Once the next id is the largest Int, an insert panics and writes nothing.
- Opening a table fails if the chip has another key width or fewer than 2 rows.
- A flipped bit that can't affect any packet isn't corruption: one in an unused, disabled row, a value bit that the rule doesn't care about, or an upper bit of `enable`.
- A corrupt row isn't reported if a change or another row's repair rewrites it before it's read back.
- `Pattern.parse` takes 0, 1, * and spaces, and treats the bits after a short text as don't-care. `with_field` panics if the field doesn't fit in the key or the number doesn't fit in the field.

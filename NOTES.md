# Notes

## Open questions about the spec
None.

## Rules that must always hold
1. After every single register write, each packet gets the answer from either before or after the current change, whichever calls come in whatever order. Removing several rules is one change. So is a resume, in which the answer from before is the one that the chip gave, whatever it held.
2. A half-written row is never enabled.
3. Where rules overlap, the one with the higher priority always has the earlier row.
4. Once a change has returned, the table and the chip hold exactly the rules that I asked for, under their ids. A change that's refused changes nothing and writes nothing.
5. A table never hands out an id twice, or one below the next id that I resumed it with.
6. My rule is never refused while the table has room, however the rules in it are arranged. Only a resume may be refused for too few rows, within the limit that README.md gives.
7. One pass of reading back repairs every corrupt row. Neither reading back nor resuming writes to a chip that's already right.
8. No change makes more moves for the sake of later rules than it needs for itself, or than 500 if that's more, and the mean stays low too. Its own are those that put its rule in order and free a row for it, by a short chain. In a resume, each rule that's written counts as a change.
9. A blocklist or an access list above my routes never turns seconds of work into minutes, whichever I load first.
10. A restart takes seconds when the chip is right, whatever its history, and one corrupt row doesn't make it move the table.

## Other rules
The owner has decided these:
- While a row is corrupt, rule 1 is only owed to the packets that no corrupt row matches or should match, and to all packets during the repair of a table's only corrupt row.
- A row isn't read back before it's enabled. A lost write counts as corruption, and so enables a wrong row until `scrub` reaches it.
- A row whose corruption comes back is rewritten and reported by each pass, and isn't retired.
- `open` starts the ids again, so an id that was kept from an earlier table may name another rule.
- A resume leaves the rows that are already right, unless they have to make way.
- `remove_many` takes the ids in any order, or none, and its time goes with their number. The rows that it frees can be used at once.

These were left to the programmer:
- Only an insert, or a replacement that needs a new row, goes on making room for later rules. Its own rule takes effect before those moves, and any moves that it made ahead of its chain count against them.
- The chip knows no ids, so a resume gives a row to any rule with its pattern and action that's in order there. If two rules have changed places, either may be the one that's rewritten or named in a refusal.
- A resumed table's `moves` starts at the moves that the resume made, and reading back starts at the first row. Writing a replaced rule to its new row isn't counted as a move, in a resume or outside one.
- A resume takes any next id from 0 up. Once the next id is the largest Int, an insert panics and writes nothing.
- A flipped bit that can't affect any packet isn't corruption: one in an unused, disabled row, a value bit that the rule doesn't care about, or an upper bit of `enable`.
- A corrupt row isn't reported if a change or another row's repair rewrites it before it's read back.
- `Pattern.parse` takes 0, 1, * and spaces, and treats the bits after a short text as don't-care. `with_field` panics if the field doesn't fit in the key or the number doesn't fit in the field.

# Notes

## Open questions about the spec
- **Which of two overlapping rules wins if their priorities are equal?** The spec doesn't say. Here it's the one that was inserted first, so that a move can never change the winner.
- **What is a packet owed while a row is corrupt?** No driver can stop a corrupt row from answering before it has been read back, and a move past it can expose more packets to it. So rule 1 is promised to every packet that no corrupt row matches or should match, and to all packets during the repair of a table's only corrupt row.
- **What are the chip's registers?** The spec gives none. Here a row has 32-bit registers for its key's value and care bits, one for its action and one that enables it. One write is atomic and can't fail, and a provider can't sleep or wait for I/O.
- **Should a row be read back before it's enabled?** Here it isn't, and a write that's lost counts as corruption. So a lost write, or a bit that flips while the row is being written, enables a wrong row until `scrub` reaches it.
- **Should a row be retired if its corruption comes back?** Here it isn't. Each pass rewrites and reports it again, and a rule in a row with a stuck register gives wrong answers for as long as it stays there.
- **Must packets keep flowing when the driver restarts?** Here they don't. Opening a table disables every row, so packets match nothing until the rules have been inserted again. Ids start again too, so one that was kept from the earlier table may name another rule.
- **Does "few row moves" apply to each update, or to the mean?** Here it's the mean. Where new rules have used up the free rows near them, one insert slides other rules aside for those to come, and can move every rule. A sorted load leaves a row in ten free, which saves later changes nearly all their moves. If that load goes on past nine tenths full, up to four of its inserts close the gaps, and the last of those can move nearly every rule.

## Rules that must always hold
1. After every single register write, each packet gets the answer from either before or after the current change.
2. A half-written row is never enabled.
3. Where rules overlap, the one with the higher priority always has the earlier row.
4. Once a change has returned, the chip holds exactly the rules that I asked for. A change that's refused writes nothing.
5. My rule is never refused while the table has room, however the rules in it are arranged.
6. One pass of reading back repairs every corrupt row, and writes nothing to a healthy chip.

## Other rules
- A replaced rule keeps its id, and its age in a tie.
- An id only means something to the table that returned it, and that table never returns it again.
- Opening a table fails if the chip has another key width or fewer than 2 rows.
- A flipped bit that can't affect any packet isn't corruption: one in an unused, disabled row, a value bit that the rule doesn't care about, or an upper bit of `enable`.
- A corrupt row isn't reported if a change or another row's repair rewrites it before it's read back.
- `Pattern.parse` takes 0, 1, * and spaces, and treats the bits after a short text as don't-care. `with_field` panics if the field doesn't fit in the key or the number doesn't fit in the field.

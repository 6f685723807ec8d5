# Reviews

## 2027-01-09, at dd1937b
Three bugs, all of them a resume that takes minutes where seconds would do. I saw no wrong answer, lost rule or panic.

### Bugs
Each is on a chip of 1,048,576 rows, built by `stet build`. "N routes" are `workloads.distinct_prefixes(edit rng, N)` from bench/, each made a rule by `route(u32(rng.below(64)))`, with `rng = random.new(seed)`. Sorts are stable. The machine was running other jobs, so the times are rough. Each resume that I let finish left the right table.

**1. Resuming a chip that's already right can take two or three minutes.**
- Input: with seed 1, draw 1,880,000 routes. Insert a default route (priority 0), and then the first 940,000 by address and length. Shuffle those routes' ids, and `remove_many` all but the first 240,000. Insert the next 700,000 routes, shortest prefix first. Resume the untouched chip with `table.list()`.
- Right: a few seconds. README.md gives 1.5 s for as many routes, all the steps before the resume take 1.3 s, and without the default route this resume takes 3 s. No rule can be changed, and no row repaired, until it returns.
- Seen: **108 s**, with no write. Keeping 100,000 routes and inserting 840,000, four of the seeds 2 to 7 took over 30 s, and seed 2 took 189 s.

**2. One corrupt row can make a resume that adds routes move the whole table.**
- Input: with seed 3, draw 1,200,000 routes, and insert the first 940,000, shortest prefix first. List them and shuffle the list. Clear the `care` register of row `rng.below(1_048_576)`, so that it matches everything. Add the next 25,000 routes to the list, and resume.
- Right: about what the same resume takes without the corrupt row, which is 1.9 s, 3,391 moves and 113,770 writes. That row costs a write or a few to repair. The spec asks for few moves and low writes, and NOTES.md says that right rows stay unless they have to make way.
- Seen: **115 s, 973,151 moves and 4,175,791 writes**, which is more than writing a blank chip takes. Seeds 1 and 4 made 964,693 and 494,992 moves, in 8 s and 4 s, and seed 2 was fine. If the new routes all have priority 5, each of those four seeds makes about 950,000 moves, in 35 to 76 s.

**3. With many small networks, changing a few priorities makes a resume take minutes.**
- Input: keys are 2 words, a 16-bit network number and then an address. Give each of 939,524 routes one of 4,000 networks at random, and insert them in no order. Then insert a default route (priority 0) for each network. Add 100 to the priorities of 5,000 rules of the list, picked at random, and resume.
- Right: a few seconds. With no priority changed it takes 2.8 s, and only a few hundred registers have to be written.
- Seen: **90 to 155 s** in three draws of three, for 325 to 439 writes. With 1,000 networks, loaded one after another and longest prefix first, 5,000 changed priorities took 168 s and 50,000 took 319 s.

### For the owner to decide
**Should a rule that `TooFewRows` names have to lose its place in a tie?** README.md says to resume without those rules, and then insert them under new ids. In 4 rows, insert `000` (action 1), `110` (action 2) and `0` (action 9), all at priority 5. Resume with the first two widened to `00` and `11`, which is refused for ids 0 and 1. The key 0 gets 1 from the chip and 1 from the list. But it gets 9 after the shorter resume, and **still gets 9 after the inserts**, since its rule is now the younger. Resuming with the old versions and then calling `replace` would keep the ids, but README.md doesn't suggest it.

### What else I tried
- 3,500,000 resumes of chips of 2 to 30 rows, with corrupt rows, twins, ties and the extreme priorities, sending every packet after each write. Every refusal was within README.md's limit, and was accepted without the rules that it named. A rule that was left out took one write.
- 32,500 histories of loads, removals, replacements, repairs and resumes, on up to 5,000 rows, with ten kinds of rule in five orders. The table and the chip were right after each batch.
- 130 such histories on 65,536 or 1,048,576 rows. Of those, 38 ran past my limit of 30 or 40 s, 27 of them in a resume. They led to the bugs above, but I didn't narrow them all down. One was a sorted insert of 263,000 routes among 67,000 access rules that they overlap, which I stopped after four minutes.
- 100,000 histories with rows corrupted and writes lost in the middle of calls, resumes included. One pass of `scrub` put each chip right.
- `remove_many` of up to 100,000 rules with one pattern, among a million routes. It took 0.1 s at most.
- The claims against README.md. A `resume` that disables every row just before it returns still meets its claims, so README.md now says where those proofs stop.

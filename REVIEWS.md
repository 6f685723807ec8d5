# Reviews

## 2027-01-09, at dd1937b
Three bugs, all of them a resume that takes minutes where seconds would do. I saw no wrong answer, lost rule or panic.

### Bugs
Each is on a chip of 1,048,576 rows, built by `stet build`. "N routes" are `workloads.distinct_prefixes(edit rng, N)` from bench/, each made a rule by `route(u32(rng.below(64)))`, with `rng = random.new(seed)`. Sorts are stable. The machine was running other jobs, so the times are rough. Each resume that I let finish left the right table.

**1. Resuming a chip that's already right can take two or three minutes.**
- Input: with seed 1, draw 1,880,000 routes. Insert a default route (priority 0), and then the first 940,000 by address and length. Shuffle those routes' ids, and `remove_many` all but the first 240,000. Insert the next 700,000 routes, shortest prefix first. Resume the untouched chip with `table.list()`.
- Right: a few seconds. README.md gives 1.5 s for as many routes, all the steps before the resume take 1.3 s, and without the default route this resume takes 3 s. No rule can be changed, and no row repaired, until it returns.
- Seen: **108 s**, with no write. Keeping 100,000 routes and inserting 840,000, four of the seeds 2 to 7 took over 30 s, and seed 2 took 189 s.

**2. One corrupt row can make a resume that adds routes move the whole table.**
- Input: with seed 3, draw 1,200,000 routes, and insert the first 940,000, shortest prefix first. List them and shuffle the list. Clear the `care` register of row `rng.below(1_048_576)`, so that it matches everything. Add the next 25,000 routes to the list, and resume.
- Right: about what the same resume takes without the corrupt row, which is 1.9 s, 3,391 moves and 113,770 writes. That row costs a write or a few to repair. The spec asks for few moves and low writes, and NOTES.md says that right rows stay unless they have to make way.
- Seen: **115 s, 973,151 moves and 4,175,791 writes**, which is more than writing a blank chip takes. Seeds 1 and 4 made 964,693 and 494,992 moves, in 8 s and 4 s, and seed 2 was fine. If the new routes all have priority 5, each of those four seeds makes about 950,000 moves, in 35 to 76 s.

**3. With many small networks, changing a few priorities makes a resume take minutes.**
- Input: keys are 2 words, a 16-bit network number and then an address. Give each of 939,524 routes one of 4,000 networks at random, and insert them in no order. Then insert a default route (priority 0) for each network. Add 100 to the priorities of 5,000 rules of the list, picked at random, and resume.
- Right: a few seconds. With no priority changed it takes 2.8 s, and only a few hundred registers have to be written.
- Seen: **90 to 155 s** in three draws of three, for 325 to 439 writes. With 1,000 networks, loaded one after another and longest prefix first, 5,000 changed priorities took 168 s and 50,000 took 319 s.

### For the owner to decide
**Should a rule that `TooFewRows` names have to lose its place in a tie?** README.md says to resume without those rules, and then insert them under new ids. In 4 rows, insert `000` (action 1), `110` (action 2) and `0` (action 9), all at priority 5. Resume with the first two widened to `00` and `11`, which is refused for ids 0 and 1. The key 0 gets 1 from the chip and 1 from the list. But it gets 9 after the shorter resume, and **still gets 9 after the inserts**, since its rule is now the younger. Resuming with the old versions and then calling `replace` would keep the ids, but README.md doesn't suggest it.

### What else I tried
- 3,500,000 resumes of chips of 2 to 30 rows, with corrupt rows, twins, ties and the extreme priorities, sending every packet after each write. Every refusal was within README.md's limit, and was accepted without the rules that it named. A rule that was left out took one write.
- 32,500 histories of loads, removals, replacements, repairs and resumes, on up to 5,000 rows, with ten kinds of rule in five orders. The table and the chip were right after each batch.
- 130 such histories on 65,536 or 1,048,576 rows. Of those, 38 ran past my limit of 30 or 40 s, 27 of them in a resume. They led to the bugs above, but I didn't narrow them all down. One was a sorted insert of 263,000 routes among 67,000 access rules that they overlap, which I stopped after four minutes.
- 100,000 histories with rows corrupted and writes lost in the middle of calls, resumes included. One pass of `scrub` put each chip right.
- `remove_many` of up to 100,000 rules with one pattern, among a million routes. It took 0.1 s at most.
- The claims against README.md. A `resume` that disables every row just before it returns still meets its claims, so README.md now says where those proofs stop.

## 2027-01-09, at d12b573
The last review timed resumes, so this one looked at the other calls, and at tables that hold two kinds of rule. Four bugs, all of them minutes of the driver's own time where seconds would do. I saw no wrong answer, lost rule or panic. The code hasn't changed since that review, so its three bugs are still open.

### Bugs
Each is on a newly opened chip of 1,048,576 rows, built by `stet build`, with `rng = random.new(1)`. To draw N routes, call `workloads.distinct_prefixes(edit rng, N)` and make each a rule by `route(u32(rng.below(64)))`. The draw depends on N. Sorts are stable. Up to four jobs were running at once, so the times are rough.

In the first three, keys are 2 words, a source address and then a destination. A route only cares about the destination. "B blocks" are a blocklist: for each i in 0..B, a rule for the one source `0x0a00_0000 + i` and any destination, with priority 1000 and action 99.

**1. With a blocklist above the routes, inserting one ordinary route can take over two minutes.**
- Input: draw 900,100 routes. Insert the first 900,000, shortest prefix first, and then 20,000 blocks. Insert the other 100 routes as they were drawn.
- Right: well under a second for all 100. The 920,000 inserts before them take 0.8 s, and an eighth of the rows are free. README.md's slowest insert is "a second or two", for a catch-all. No rule can be changed, and no row repaired, until the call returns.
- Seen: the 34th, 38th and 57th took **69 s, 123 s and 145 s, for 2 moves each**. I stopped it after nine minutes, with the 100 not yet in.
- Ten blocks are enough to show it. Draw 910,000 routes and do the same with 10 blocks: the last 10,000 routes took **221 s, 666,460 moves and 2,894,262 writes**. With no block or one, they take 0.05 s, 1,327 moves and 45,403 writes.

**2. Adding a blocklist to routes that were loaded longest first takes nine minutes.**
- Input: draw 900,000 routes, and insert them longest prefix first. Insert 10,000 blocks.
- Right: a few seconds. They take 15,896 moves and 129,148 writes, which is 0.13 s at 1 µs a write. With 20,000 blocks first and then 900,000 routes in that order, the whole load takes 0.9 s.
- Seen: **522 s**. No insert made more than 2 moves, and the slowest grew to over a second. After routes in no order, 10,000 blocks take 9 s.

**3. Loading routes in no order below a blocklist or an access list takes minutes.**
- Input: draw 900,000 routes. Insert 20,000 blocks, and then the routes as they were drawn.
- Right: a few seconds. The routes alone take 0.2 s, and longest first they take 0.9 s below as many blocks. README.md says that with a million routes, no load keeps the driver busy for 100 times as long as a plain load.
- Seen: **119 s**, for 685 moves in all. In another draw, it took 37 s with 5,000 blocks and 2 s with 1,000.
- It's worse with access rules, on keys of 4 words with the routes in the second. Insert 20,000 of `workloads.access_rule(edit rng, u32(rng.below(64)))`, then draw 800,000 routes and insert them. I stopped it **after 500 s, with about 238,500 routes in** and the table a quarter full. One run of 64 inserts took 127 s, for 32 moves. Longest first, those routes take 1 s. This may be the load that the last review stopped and didn't narrow down.

**4. Renumbering the priorities by `replace` takes minutes, though it writes nothing.**
- Input: keys are 4 words, with the routes in the second. Draw 940,000 routes and insert them. Then replace each, longest prefix first, by the same rule with ten times the priority, as one would to make room between the lengths. The rules' order never changes.
- Right: a few seconds. Inserting them all takes 0.2 s, and a resume with the renumbered list takes 2.7 s.
- Seen: **198 s, with no move and no write.** With keys of 1 word it took 47 s, and with 900,000 IPv6 routes, loaded longest first, 88 s.

### For the owner to decide
Nothing new.

### What else I tried
- 1,292 histories with 4,400,000 changes, on keys of 2, 5 and 20 words and chips of 2 to 3,000 rows, many of them just off a multiple of 64. They mixed blocklists, fields that cross words, rising, falling and extreme priorities, full tables, replacements, `remove_many` and repairs. The tests' checked table judged the moves and the answers, and sent packets after each write on chips of under 200 rows. It found nothing.
- `scrub` with up to every row corrupt in two or three registers, among a million routes or 32,767 access rules, in full tables too. One pass took under 2 s, and the next found nothing.
- `remove_many` of up to 500,000 ids among IPv6 routes, exact flows, many networks' routes and mixed tables. It took one write each, and 0.6 s at most.
- Loads and churn of 900,000 IPv6 routes, and of 8 or 4,000 networks' routes, in four orders. None took over 6 s. A catch-all among such routes, or below 1,000 blocks, took under 3 s.
- On 32,768 rows, access rules that expire oldest first, and a new list loaded before the old one is removed. Those took about 5 moves a rule or fewer. Renumbering the list took up to 18 a rule, in half a second.
- README.md's two examples, from another project by `stet add`, and the demo. They run as it says.

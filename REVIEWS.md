# Reviews

## 2027-01-08, after "Take back an answer"
**No bug found.**

### What was tried
- 150,000 random answers, skips, rulings out, takings back and copies on 6,000 shuffled trees, against a new model in exact arithmetic. The trees had headings, many ties, free and untestable questions, and numbers from 0 to the largest Int. Every error, candidate list, question, plan and expected cost agreed.
- Awkward names (empty, with commas, newlines, NUL or joiners), hand-built plans, the README's example, and the demo with stray input.
- Million-node trees with 15 patterns of shape, likelihood and cost, and long runs of each call on them.

### For the owner to decide
None of these breaks a written rule. The lamp is the README's tree.
1. **Taking back an answer keeps the skips and ruling out that came after it,** though the ticket says that the search goes back to where it stood. This is the open question in NOTES.md. On the lamp, answer "yes" to supply, skip fuse and take the answer back: the plan no longer finds the fuse, and costs 2.00 where it cost 4.00.
2. **A node that's ruled out by mistake can't be brought back, and the slip may not show.** Answer "no" to supply, and then rule out fuse, which is accepted and changes nothing that can be seen. Take the answer back and say "yes": the outcome is supply or cord. `take_back` straight after a ruling out undoes the answer before it instead. Keeping a copy is the only way back, and a copy takes 0.14 s on a million nodes.
3. **More bushy trees are slow to plan than the README lists.** NOTES.md allows quadratic time where questions rule out only a few nodes, but a user may not guess that these costs lead there. Each tree has four children to a node, and random likelihoods from 1 to 1,000.
   - With costs of 1 to 9, a million nodes take 2 to 3 s. Make one question in 20 free, and they were stopped after 7 minutes (100,000 take 6 s).
   - Where a leaf costs 1 and any other node 1,000, a million take 107 s.
   - Where a question costs about as much as its branch has nodes, 100,000 take 34 s.
4. **Ruling out many nodes of a large tree is slow,** and the README gives no time for it. Ruling out every other node takes 0.7 s of 100,000 nodes, and 150 s of a million. It matters only if programs rule out parts in bulk.
5. **A plan can cost about twice the cheapest one.** The README says only that it isn't always the cheapest. On 19,000 random trees of up to 8 nodes, plans cost 2% more than the cheapest on average, and 97% more at worst. For a chain a (likelihood 1), b (1, cost 5), c (100, cost 10), it asks about b first and costs 14.90, where asking about c first costs 10.10.

## 2027-01-08, a second look at the same code
**One small bug found.** A node is written as name (likelihood, cost).

### Bug: in a tie, a likelihood of 0 doesn't act as a very small one would
- **Input:** the root a (3,000,000, 1) has b (1,000,000, 3) and d (0, can't be tested) under it, and c (1,000,000, 2) is under b. Make a plan, and then another with d's likelihood changed to 1.
- **Right answer:** the same steps in both. NOTES.md says "a likelihood of 0 acts as a very small one would", and README.md lists that as tested.
- **What it did:** with 0 it asks about c first, and costs 4.40. With 1 it asks about b first, and costs 3.80. It's the same when the other likelihoods are in trillions.
- **How much it matters:** giving just the zeros a trace changed the steps for about 1% of 40,000 random trees of 4 to 8 nodes with small numbers, and the plan with zeros cost up to 17% more. Every target still gets its right outcome.
- Asking about c does follow the tie rule that comes just before that sentence in NOTES.md, so the two can't both hold as written. The test passes because it adds a trace to every candidate, and not just to those at 0.

### What was tried
All of it went through a separate project that adds the package.
- Known answers: even chains of up to 100,000 nodes cost just what a binary search does, and stars with equal costs are asked likeliest first.
- Changing one thing: putting a tree under a new heading, or scaling its likelihoods up to the largest Int, changed none of 5,000 plans. Shuffling the nodes changed the cost of about 1 plan in 1,000, as the rule for ties allows.
- A hunt for the worst plans, against the exact cheapest.
- Time and memory before and after "Take back an answer", on ten jobs of up to a million nodes, with bulk skips, repeated answers and long chains of headings. In single runs, none was more than 8% slower, or needed over 400 MB.
- 300 tasks that each copy one search, answer and take back. Changing a search's tree from outside, and calling private modules, both of which the compiler refuses. `stet release --no-tests`.

### For the owner to decide
Neither breaks a written rule.
1. **A plan can cost far more than the twice that the last review found, and the gap grows with the tree.** It happens when one part is nearly always at fault, and costs a little more to test than the rest. Under a heading, put main (102,400, 21) and ten parts with likelihoods 1, 2, 4 … 512, which each cost 10. Main is 99% likely, but the plan tests all ten others and never asks about it. That costs 99.21, where asking about main first costs 21.20. With twenty such parts and main still at 99%, it's 198.22 against 21.20. README.md says only that a plan "isn't always the cheapest possible".
2. **A search can't be saved and picked up later.** A caller can't write a `Search` as JSON, and no call lists its skips or the nodes that it has ruled out, so a program has to keep its own record of every call and replay it. A whole `Plan` is refused as JSON too, though its steps can be written inside the caller's own record.

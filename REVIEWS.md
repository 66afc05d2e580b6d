# Reviews

## 2027-01-08, after "Take back an answer"
**No bug found.**

### What was tried
- 150,000 random answers, skips, rulings out, takings back and copies on 6,000 shuffled trees, against a new model in exact arithmetic. The trees had headings, many ties, free and untestable questions, and numbers from 0 to the largest Int. Every error, candidate list, question, plan and expected cost agreed.
- Awkward names (empty, with commas, newlines, NUL or joiners), hand-built plans, the README's example, and the demo with stray input.
- Million-node trees with 15 patterns of shape, likelihood and cost, and long runs of each call on them.

### For the owner to decide
None of these breaks a written rule. The lamp is the README's tree.
1. **Taking back an answer keeps the skips and ruling out that came after it,** though the ticket says that the search goes back to where it stood. This is the open question in NOTES.md. On the lamp, answer "yes" to supply, skip fuse and take the answer back: the plan no longer finds the fuse, and costs 2.00 where it cost 4.00.
2. **A node that's ruled out by mistake can't be brought back, and the slip may not show.** Answer "no" to supply, and then rule out fuse, which is accepted and changes nothing that can be seen. Take the answer back and say "yes": the outcome is supply or cord. `take_back` straight after a ruling out undoes the answer before it instead. Keeping a copy is the only way back, and a copy takes 0.14 s on a million nodes.
3. **More bushy trees are slow to plan than the README lists.** NOTES.md allows quadratic time where questions rule out only a few nodes, but a user may not guess that these costs lead there. Each tree has four children to a node, and random likelihoods from 1 to 1,000.
   - With costs of 1 to 9, a million nodes take 2 to 3 s. Make one question in 20 free, and they were stopped after 7 minutes (100,000 take 6 s).
   - Where a leaf costs 1 and any other node 1,000, a million take 107 s.
   - Where a question costs about as much as its branch has nodes, 100,000 take 34 s.
4. **Ruling out many nodes of a large tree is slow,** and the README gives no time for it. Ruling out every other node takes 0.7 s of 100,000 nodes, and 150 s of a million. It matters only if programs rule out parts in bulk.
5. **A plan can cost about twice the cheapest one.** The README says only that it isn't always the cheapest. On 19,000 random trees of up to 8 nodes, plans cost 2% more than the cheapest on average, and 97% more at worst. For a chain a (likelihood 1), b (1, cost 5), c (100, cost 10), it asks about b first and costs 14.90, where asking about c first costs 10.10.

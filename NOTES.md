# Notes

## Open questions about the spec
- **Can the target be a node that has children?** We say yes, since the spec gives every node a likelihood. "Under a node" includes the node itself.
- **Does a likelihood of 0 rule a node out?** We say no, since a truthful answer must never lose the target. So a node that's only a heading stays a candidate, and a search may spend a question to tell it from its last child.
- **Does a branch that can't be tested hide the branches inside it?** We say no. Only the question about that one node is barred, and the same goes for a skip.
- **What "best divides the remaining weight for its cost"?** We take the question that's expected to rule out the most likelihood for each unit of cost, which is the one with the highest `yes × no / cost`.
- **Should a tie allow for the likelihoods too?** We say yes, by the rule below. Every question ties when one candidate has all the likelihood, and going by the counts alone would then ask about impossible nodes before the certain one.
- **How large a tree has to be planned?** The spec gives no size. Where each question rules out only a few nodes, a plan takes quadratic time, which is a minute or two for 100,000 nodes. We accept that, since such a plan asks tens of thousands of questions of one person. To avoid it, the planner would have to keep its ranking from one question to the next, with new proofs.

## Rules that must always hold
1. If I answer truthfully, the node that I'm looking for is never eliminated.
2. I'm never asked a pointless question: whichever way I answer, some candidates stay and some go.
3. I'm never asked about a branch that can't be tested, or one that I've skipped.
4. The search stops only when no allowed question separates the candidates, and then I get all of them, with no guess.
5. No allowed question divides the remaining likelihood better for its cost than the one I'm asked.
6. The written plan asks what a live search would ask, and its expected cost is what following it costs on average.
7. Any list that forms one tree, with numbers in range, is accepted. Any other is refused for a fault that it really has.
8. No call panics or runs forever, whatever I give it.

## Other rules
- Nodes may be given in any order. "Tree order" is depth first, with siblings in the order that they were given.
- A list with several faults is refused for just one of them. The node that a `cycle` error names may be in the circle, or hang below it.
- Names are compared byte for byte.
- A plan's text and an error write a name as a JSON string, and also escape any character that's unsafe to print, such as a terminal control or a mark that changes the text's direction. Names in results are left as they were given.
- A question that costs 0 is asked before any that doesn't, and free questions are ranked by `yes × no`.
- A tie goes to the question that's expected to rule out more candidates for its cost, then to the one that better divides their number for its cost, and then to the first in tree order. So a likelihood of 0 acts as a very small one would.
- An answer may be about any node, and not only the one that was proposed. One that tells us nothing new is accepted.
- A plan's text begins at its first step, as every plan from a search does. It doesn't show that a caller has pointed `start` somewhere else.
- A plan starts from where its search stands, so its expected cost leaves out what's been spent. If no candidate has any likelihood, that cost treats them as equally likely.

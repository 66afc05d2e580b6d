# Notes

## Rules that must always hold
1. If I answer truthfully and never rule out the target, it is never eliminated.
2. I'm never asked a pointless question: whichever way I answer, some candidates stay and some go.
3. I'm never asked about a branch that can't be tested, or one that I've skipped.
4. The search stops only when no allowed question separates the candidates, and then I get all of them, with no guess.
5. I'm always asked the best allowed question with candidates on both sides, whether it's about a candidate, a heading or a node that I've ruled out.
6. The written plan asks what a live search would ask, and its expected cost is what following it costs on average.
7. Any list that forms one tree is accepted, if its numbers are in range, no heading has a likelihood above 0, and some node isn't a heading. Any other is refused for a fault that it really has.
8. No call panics or runs forever, whatever I give it.
9. A heading, or a node that I've ruled out, is never counted or offered as the target, in a search or a plan.
10. An answer that I've taken back no longer keeps any node from being a candidate.
11. Every candidate agrees with all the answers that I haven't taken back.
12. The last candidate can never be ruled out, however many I rule out.

## Other rules
- Any node that isn't a heading can be the target, even one that has children. "Under a node" includes the node itself.
- A likelihood of 0 doesn't rule a node out, or make it a heading.
- Any node can be a heading, including the root and one with nothing under it. It keeps its place in the tree.
- Ruling out a node removes just that candidate and its likelihood, from just that search. The nodes under it stay, and its question isn't skipped.
- Ruling out is refused, and changes nothing, for an unknown name or the last candidate. For a heading, or a node that has already gone, it's accepted and leaves the candidates as they are. That node then stays out, even if the answer that dropped it is taken back.
- A branch that can't be tested doesn't hide the branches inside it. Only the question about that one node is barred. The same goes for a skip, even if another question divides the candidates in the same way.
- The best question is the one that's expected to rule out the most likelihood for each unit of cost, which is the one with the highest `yes × no / cost`.
- A question that costs 0 is asked before any that doesn't, and free questions are ranked by `yes × no`.
- A tie goes to the question that's expected to rule out more candidates for its cost, then to the one that better divides their number for its cost, and then to the first in tree order. So ties fall as if the same very small likelihood were added to every candidate. Changing just the zeros can change the plan.
- An answer may be about any node, and not only the one that was proposed. One that tells us nothing new is accepted. One that would leave no candidates is refused, even if headings or ruled-out nodes agree with it.
- Answers are taken back one at a time, from the last to the first, even once the search has an outcome. I'm told the node that each was about, and whether it was yes or no. With none left, it's refused and changes nothing.
- Every accepted answer can be taken back, even one that told us nothing new or wasn't proposed. A refused answer, a skip and ruling out don't count as answers.
- Taking back an answer gives the candidates, question and plan from just before it, except that a question skipped since then stays skipped, and a node ruled out since then stays out.
- A copy of a search can take back the answers given before it was copied, and neither search affects the other.
- Nodes may be given in any order. "Tree order" is depth first, with siblings in the order that they were given.
- A list with several faults is refused for just one of them. The node that a `cycle` error names may be in the circle, or hang below it.
- Names are compared byte for byte.
- A plan's text and an error write a name as a JSON string, and also escape any character that's unsafe to print, such as a terminal control or a mark that changes the text's direction. Names in results are left as they were given, and a plan's JSON escapes only what JSON has to.
- A plan's text begins at its first step, as every plan from a search does. It doesn't show that a caller has pointed `start` somewhere else.
- A plan starts from where its search stands, so its expected cost leaves out what's been spent. If no candidate has any likelihood, that cost treats the candidates as equally likely.
- A million nodes are planned in seconds only where the questions that rank first divide the candidates fairly evenly. Planning may take quadratic time in a tree of any shape, whenever questions that rule out only a few nodes keep ranking first, as free or much cheaper ones do.

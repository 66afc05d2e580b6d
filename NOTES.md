# Notes

## Rules that must always hold
1. If I answer truthfully and never rule out the target, it is never eliminated.
2. I'm never asked a pointless question: whichever way I answer, some candidates stay and some go. Of the allowed questions that do that, I'm always asked the best, whether it's about a candidate, a heading or a node that I've ruled out.
3. I'm never asked about a branch that can't be tested, or one that I've skipped.
4. The search stops only when no allowed question separates the candidates, and then I get all of them, with no guess.
5. The written plan asks what a live search would ask, and its expected cost is what following it costs on average.
6. Any list that forms one tree is accepted, if its numbers are in range, no heading has a likelihood above 0, and some node isn't a heading. Any other is refused for a fault that it really has.
7. No call panics or runs forever, whatever I give it.
8. A heading, or a node that I've ruled out, is never counted or offered as the target, in a search or a plan.
9. Every candidate agrees with all the answers that I haven't taken back, and one that I've taken back no longer keeps any node from being a candidate.
10. The last candidate can never be ruled out, however many I rule out.

## Other rules
- Nodes may be given in any order, and their names are compared byte for byte.
- A list with several faults is refused for just one of them. The node that a `cycle` error names may be in the circle, or hang below it.
- Free questions are ranked among themselves by `yes × no`.
- A skip bars only the question about that one node. Those about the branches inside it are still allowed, and so is any other that divides the candidates in the same way.
- A plan's expected cost leaves out what its search has already spent. If no candidate has any likelihood, that cost treats the candidates as equally likely.
- A plan's text begins at its first step, as every plan from a search does. It doesn't show that a caller has pointed `start` somewhere else.
- A plan's text and an error write a name as a JSON string, and also escape any character that's unsafe to print, such as a terminal control or a mark that changes the text's direction. Names in results are left as they were given, and a plan's JSON escapes only what JSON has to.

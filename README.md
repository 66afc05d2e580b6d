# locate
This Stet package finds one unknown node in a tree, such as a fault in a machine or the place to file an item, when all you can ask is "is it at or under this node?". You give each node a likelihood and the cost of asking about it. The package proposes a question, narrows down the candidates by your answer, and can write out the whole plan with its expected cost.

## Finding a node
Add the package to your project with `stet add PATH/TO/THIS/FOLDER vendor/locate`. Then put this in src/main.stet, and run it with `stet run src/main.stet`. It builds the tree for a broken lamp, prints the plan, and answers questions until there's an outcome.

```stet
import vendor/locate { Node, Search, Tree }

fn main() {
  tree = Tree.new([
    Node { name: "lamp", likelihood: 0, cost: none, is_heading: true },  // It only groups the rest.
    Node { name: "supply", parent: "lamp", likelihood: 1, cost: 2 },
    Node { name: "fuse", parent: "supply", likelihood: 3, cost: 4 },
    Node { name: "cord", parent: "supply", likelihood: 1, cost: none },  // It can't be tested.
    Node { name: "bulb", parent: "lamp", likelihood: 5, cost: 3 },
  ])

  var search = Search.new(tree)
  Console.print(search.plan().text())
  loop {
    match search.next() {
      // A real program would ask someone. This one pretends that the fuse is at fault.
      :ask(question) => search.answer(question.branch, tree.is_under("fuse", question.branch))
      :found(name) => return Console.print("Found: {name}")
      :undecided(names) => return Console.print("One of: {names.join(", ")}")
    }
  }
}
```
```text
1. Is it at or under "supply"? (cost 2)
   yes: go to 2
   no: it's "bulb"
2. Is it at or under "fuse"? (cost 4)
   yes: it's "fuse"
   no: it's one of "supply", "cord"
Expected cost: 4.00
Found: fuse
```

No question can tell the supply from its cord, so there the outcome names both, and doesn't guess.

For a program that asks you the questions, try the demo about a car that won't start. In this folder, build it with `stet build demo/main.stet -o tmp/demo`, and run `tmp/demo`.

## Skipping, ruling out and taking back
You can skip a question that you can't answer, rule out a node that you know isn't the target, and take back an answer that was wrong. To try them, put these lines just after `var search` in the program above.

```stet
  search.skip("supply")  // The meter for that test is missing.
  search.rule_out("supply")  // It's been replaced, though its fuse and cord haven't.

  search.answer("bulb", true)  // This is a slip, which leaves only the bulb.
  slip = search.take_back()
  Console.print("Took back the answer about {slip.branch}")
```
```text
Took back the answer about bulb
1. Is it at or under "bulb"? (cost 3)
   yes: it's "bulb"
   no: go to 2
2. Is it at or under "fuse"? (cost 4)
   yes: it's "fuse"
   no: it's "cord"
Expected cost: 4.78
Found: fuse
```

- **Ruling out a node** removes just that candidate and its likelihood, from just that search. The nodes under it stay, and its question isn't skipped. To remove all that's under it too, answer "no" to its question.
- **Taking back an answer** returns the search to where it stood just before that answer. Do it again to go further back, even once there's an outcome. Every accepted answer counts, even one that told you nothing new, but a refused one doesn't.
- **Skips and ruling out are never taken back,** even if they came after the answer. To be able to undo one, keep a copy of the search.
- **A copy of a search** can take back the answers that were given before it was copied, and neither search affects the other.

## Describing a tree
- **Likelihoods and costs** are whole numbers from 0 up, in any unit, so write a probability of 0.035 as 35 in a thousand. The likelihoods have to add up to no more than the largest Int.
- **A likelihood is for the node itself,** and not for those under it. Any node but a heading can be the target, even one with children or a likelihood of 0.
- **A heading only groups other nodes,** and is never a candidate. Mark it with `is_heading: true`, and give it a likelihood of 0. Any node can be one, even the root or a leaf, but a tree needs at least one node that isn't.
- **A cost of `none`** means that the node can't be asked about. The nodes under it still can.

## The calls
| Call | What it does |
|-|-|
| `Tree.new(nodes)` | Fails with a `TreeError` unless the nodes form one tree, with distinct names and numbers in range. It also fails if a heading's likelihood is above 0, or there are only headings. |
| `tree.is_under(name, branch)` | Says whether a node is the branch or is under it. It's false for an unknown name. |
| `Search.new(tree)` | Starts with every node but the headings as a candidate. |
| `search.next()` | Returns `:ask(question)`, `:found(name)` or `:undecided(names)`. A question has its `branch` and `cost`, and the `count` and `likelihood` of the candidates on its `yes` and `no` sides. |
| `search.answer(branch, is_under)` | Keeps the candidates that agree with an answer, which may be about any node. It fails, and changes nothing, if the name is unknown or no candidate would be left, even if a heading or a ruled-out node agrees with it. |
| `search.take_back()` | Undoes the last answer that hasn't been taken back, and returns it as an `Answer`, with its `branch` and `is_under`. It fails with `no_answer`, and changes nothing, if there isn't one. |
| `search.skip(branch)` | Never proposes that question again. It fails if the name is unknown. |
| `search.rule_out(name)` | Stops one node from being a candidate. It fails, and changes nothing, if the name is unknown or it's the last candidate. It does nothing to a heading. A node that an answer has already dropped stays out if that answer is taken back. |
| `search.candidates()` | Returns the names that are left, in the tree's order. |
| `search.plan()` | Returns every question from here on, as `start`, `steps` and `expected_cost`. Its `text()` writes them out for a person, and `json.encode(plan)` for another program. |

### Which question is proposed
The question that's proposed has the highest `yes × no / cost`, where `yes` and `no` are the likelihoods on its two sides. That's the one expected to rule out the most likelihood for its cost. Free questions come first. Ties fall as if the same very small likelihood were added to every candidate. Changing just the zeros, even to something very small, can change the plan.

A heading or a ruled-out node can still be asked about, at its own cost. Its question competes with all the others, even those that divide the candidates in the same way.

### A plan as JSON
After `import json`, write a whole plan with `json.encode(search.plan())`. This is the lamp's, from the first example, with line breaks added:

```json
{"start":{"step":0},"steps":[
  {"branch":"supply","cost":2,"if_yes":{"step":1},"if_no":{"found":"bulb"}},
  {"branch":"fuse","cost":4,"if_yes":{"found":"fuse"},"if_no":{"undecided":["supply","cord"]}}
],"expected_cost":4}
```

A `step` is an index into `steps`, so it counts from 0, where the text counts from 1. Costs are written exactly, but some readers, such as JavaScript's, round a number of over 15 digits.

## Limits
### A plan can cost several times the cheapest
The ranking looks only one question ahead. **A plan can cost several times the cheapest where one part is nearly always at fault and dearer to test.**

Say that a heading which can't be tested has "main" under it, with a likelihood of 102,400 and a cost of 21. Beside it are ten parts with likelihoods of 1, 2, 4 and so on to 512, which each cost 10. Main is 99% likely, yet the plan tests the ten others and never asks about it. That costs 99.21, where starting with main costs 21.20.

If you have such a part, you may answer about it first, since `answer` takes any node, and not only the one that was proposed. Here "yes" to main ends the search, and after `search.answer("main", false)` the plan for the rest costs 19.89.

### How long it takes
Each question takes about one pass over the candidates and the branches that separate them. Giving an answer, or taking it back, takes about one pass over the candidates that there were before it.

Ruling out a node takes about one binary search of the candidates, on average, in any order and after any answers. So a million nodes are ruled out, one at a time, in about a second at most. Now and then one call also makes a pass over the candidates, which is counted in that time.

**Planning can take quadratic time in a tree of any shape, whenever questions that rule out only a few nodes keep ranking first,** as free or much cheaper ones do. It also happens where there are no others, as when one node has very many leaves, or only the leaves can be tested. Then 100,000 nodes can take minutes.

Only where the questions that rank first divide the candidates fairly evenly are a million nodes planned in seconds, with or without headings. These times are for a tree with four children to a node, and likelihoods from 1 to 1,000:

| Costs | A plan for 100,000 nodes |
|-|-|
| 1 to 9 | 0.2 seconds, and about 2 seconds for a million |
| 1 to 9, but one question in 20 is free | 5 to 7 seconds, and minutes for a million |
| 1 for a leaf, and 1,000 for any other node | 10 seconds |
| As much as the branch has nodes | Over a minute |

## What's proved
Every call finishes without a panic, for any input, unless it runs out of memory. No proof says how long it takes.

**Trees**
- A list is accepted if it's one tree, with distinct names, numbers in range, no heading whose likelihood is above 0, and some node that isn't a heading. Any other is refused, with an error that's true of it.
- A tree holds the nodes that were given, and "under" follows their parents.
- The tree's order is depth first, with siblings in the order that they were given. Candidates are listed in that order.

**Searches**
- A node is a candidate exactly when it isn't a heading, hasn't been ruled out, and agrees with every answer that you haven't taken back.
- A node that has gone comes back only when an answer is taken back. One that you've ruled out never does.
- An answer keeps exactly the candidates that agree with it. Ruling out a node removes just that one, and skips no question. If it wasn't a candidate, the candidates stay as they are.
- If you answer truthfully and never rule out the target, it's never eliminated, and nothing that you say about a node in the tree is refused.
- An answer, a skip or ruling out is refused only for an unknown name, an answer that would leave no candidates, or ruling out the last candidate. The error says which, and nothing changes.
- Taking back undoes and returns the last accepted answer that's left. It removes no candidate, and undoes no skip or ruling out. It's refused only if no answer is left, and then the error says so and nothing changes.
- If you give any answers and take them all back, with no skip or ruling out in between, the search has the same candidates, question and plan as before, and the same answers left to take back.

**Questions**
- Every question that `next` proposes has candidates on both sides, and is allowed: it can be tested, and has never been skipped.
- Its cost, counts and likelihoods are the true ones, and cover only the candidates.
- No allowed question with candidates on both sides ranks higher by `yes × no / cost`, with free questions first. That doesn't make the whole search the cheapest.
- A tie goes to the question that's expected to rule out more candidates for its cost, then to the one that better divides their number for its cost, and then to the first in the tree's order.
- In that ranking, a question always loses to one that costs no more, divides the likelihood at least as evenly, and is expected to leave fewer candidates.
- `next` stops asking only when no allowed question separates the candidates, and then it returns just them.

**Plans**

A plan is for the search as it stood when the plan was made. After a skip, a ruling out, taking back an answer or answering some other question, make a new one.
- Whatever the answers, a plan's steps ask what a live search would, at the same costs, and end in the same outcome. So they ask only allowed questions with candidates on both sides, and stop only when nothing allowed separates the rest.
- Following a plan truthfully for any candidate comes to an outcome that holds it. Whatever the answers, the outcome holds only the search's candidates, so never a heading or a node that was ruled out.
- A step only leads to later ones, no step is left over, and there are fewer steps than candidates.

A plan's expected cost, text and JSON aren't proved. The rules that span several calls are proved in proved.stet.

## What's only tested
- A plan's expected cost, which is a float, is compared with exact arithmetic on generated trees, with numbers up to the largest Int.
- Generated plans with awkward names are read back from their text and from their JSON.
- Tests check the wording of each error, and that a name in an error or a plan's text is safe to print.
- Tests check that ruling out a node, or taking back an answer, leaves other searches alone, including copies.
- Generated trees show that ties fall as if the same very small likelihood were added to every candidate.
- test/large.stet runs and times large trees, with and without headings, and takes back 9,999 answers.
- test/ruling_out.stet checks that ruling out most of a million nodes takes seconds at most, and leaves the other calls quick.

Searches and plans are also compared with a slow, plain model, on small and large numbers with many ties, headings, ruled-out nodes and answers taken back.

Some indexes and sums are still checked at run time, though they're proved never to fail. A program that says `must not panic` and `must terminate` can make every call, which test/importer.sh checks.

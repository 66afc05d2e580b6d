// Works out every question that a search could ask, and what they're expected to cost.
import json
import ./candidates { Choice, are_connected, best_question, is_open, pruned }
import ./split { Side, Split }
import ./tree { Tree }

// Where a plan begins, or where an answer leads. `step` is an index into the plan's steps.
pub type Lead = step(Int) | found(Text) | undecided(List<Text>)

// "Is the target `branch`, or anywhere under it?"
pub data Step { branch: Text, cost: Int, if_yes: Lead, if_no: Lead }

// The steps are a flat list, since a plan may be as deep as it is large. A step only leads to later
// ones. The expected cost is the average, by likelihood, of what it costs to reach each candidate.
pub data Plan { start: Lead, steps: List<Step>, expected_cost: F64 }

// The text numbers the steps from 1. Names are quoted as in JSON, so that a comma or a line break
// in one can't be misread.
Plan is Shown {
  fn text(self) -> Text {
    var text = ""
    if @steps.is_empty() { text.add("Nothing to ask: {describe(@start)}\n") }
    for index, step in @steps {
      text.add("{index + 1}. Is it at or under {json.quote(step.branch)}? (cost {step.cost})\n")
      text.add("   yes: {describe(step.if_yes)}\n")
      text.add("   no: {describe(step.if_no)}\n")
    }

    text.add("Expected cost: {@expected_cost.to_fixed(2)}")
    text
  }
}

fn describe(lead: Lead) -> Text {
  match lead {
    :step(index) => "go to {index + 1}"
    :found(name) => "it's {json.quote(name)}"
    :undecided(names) => "it's one of {names.map(name => json.quote(name)).join(", ")}"
  }
}

// A question that has been given its number, but whose answers haven't been followed yet.
type Waiting { choice: Choice, candidates: List<Int> }

type Queue { waiting: Deque<Waiting> = Deque(), numbered: Int = 0 }

pub fn plan_for(tree: Tree, skipped: Set<Int>, candidates: [Int]) -> Plan {
  proved require are_connected(tree, candidates)

  total = candidates.sum(node => tree.nodes[node].likelihood)
  whole = Side { count: candidates.size, likelihood: total }

  var queue = Queue {}, steps = List<Step>(), expected_cost = 0.0
  start = queue.lead_to(tree, skipped, candidates)
  while queue.waiting.pop_front() is some(next) {
    invariant queue.is_sound(tree, skipped)

    branch = next.choice.branch
    split = next.choice.split
    if_yes = queue.lead_to(tree, skipped, pruned(tree, next.candidates, branch, true))
    if_no = queue.lead_to(tree, skipped, pruned(tree, next.candidates, branch, false))
    steps.push(Step { branch: tree.nodes[branch].name, cost: split.cost, if_yes, if_no })
    expected_cost += F64(split.cost) * chance_of_asking(split, whole)
  }

  Plan { start, steps, expected_cost }
}

// Queues the question for these candidates, or returns their outcome if there isn't one.
fn Queue.lead_to(edit self, tree: Tree, skipped: Set<Int>, take candidates: List<Int>) -> Lead {
  proved require are_connected(tree, candidates) and @is_sound(tree, skipped)
  claim @is_sound(tree, skipped)

  if best_question(tree, skipped, candidates) is some(choice) {
    @waiting.push_back(Waiting { choice, candidates })
    @numbered += 1
    return :step(@numbered - 1)
  }

  names = candidates.map(node => tree.nodes[node].name)
  if names.size == 1 { :found(names[0]) } else { :undecided(names) }
}

// If no candidate has any likelihood, they count as equally likely.
fn chance_of_asking(split: Split, whole: Side) -> F64 {
  if whole.likelihood == 0 {
    return F64(split.yes.count + split.no.count) / F64(whole.count)
  }

  F64(split.yes.likelihood + split.no.likelihood) / F64(whole.likelihood)
}

spec fn Queue.is_sound(self, tree: Tree, skipped: Set<Int>) -> Bool {
  every next in @waiting {
    are_connected(tree, next.candidates)
      and is_open(tree, skipped, next.candidates, next.choice.branch)
  }
}

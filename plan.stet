// Works out every question that a search could ask, and what they're expected to cost.

// locate.stet's line covers this file too, but without this one `stet add` still warns of guards.
must not panic

part proofs/plan

import json { Json }
import ./candidates {
  Choice, are_candidates, best_question, is_allowed, is_chosen, is_measured, is_open,
  likelihood_fits, on_side, pruned, sides_add_up,
}
import ./outcome { outcome_of }
import ./quoting { quoted }
import ./split { Side, Split }
import ./tree { Tree }

// Where a plan begins, or where an answer leads. `step` is an index into the plan's steps.
pub type Lead = step(Int) | found(Text) | undecided(List<Text>)

// "Is the target `branch`, or anywhere under it?"
pub data Step { branch: Text, cost: Int, if_yes: Lead, if_no: Lead }

// The steps are a flat list, since a plan may be as deep as it is large. A step only leads to later
// ones. The expected cost is the average, by likelihood, of what it costs to reach each candidate.
pub data Plan { start: Lead, steps: List<Step>, expected_cost: F64 }

// As JSON, a plan is its parts, so the steps are numbered from 0.
Plan is Json

// The text numbers the steps from 1.
Plan is Shown {
  fn text(self) -> Text {
    var text = ""
    if @steps.is_empty() { text.add("Nothing to ask: {describe(@start)}\n") }
    for index, step in @steps {
      text.add("{index + 1}. Is it at or under {quoted(step.branch)}? (cost {step.cost})\n")
      text.add("   yes: {describe(step.if_yes)}\n")
      text.add("   no: {describe(step.if_no)}\n")
    }

    text.add("Expected cost: {@expected_cost.to_fixed(2)}")
    text
  }
}

fn describe(lead: Lead) -> Text {
  match lead {
    :step(index) => "go to {i128(index) + 1}"  // A caller may build a plan with any number here.
    :found(name) => "it's {quoted(name)}"
    :undecided(names) => "it's one of {names.map(name => quoted(name)).join(", ")}"
  }
}

// A question that has been given its number, but whose answers haven't been followed yet.
type Waiting { choice: Choice, candidates: List<Int> }

// Questions become steps in the order that they're queued, so a step can lead to one that's still
// waiting.
type Queue {
  waiting: Deque<Waiting> = Deque(),

  // How many questions have ever been queued, which is the index that the next one's step will
  // have.
  numbered: Int = 0,

  // The candidates that reach each of those questions, by index. They let the proof say what a step
  // is right for once it has left the queue, and they aren't kept at run time.
  groups: ProofOnly<List<List<Int>>> = proof_only([]),
}

pub fn plan_for(tree: Tree, skipped: Set<Int>, candidates: [Int]) -> Plan {
  proved require are_candidates(tree, candidates)
  claim is_planned(tree, skipped, result.steps, result.start, 0, candidates)
  claim every step in result.steps {
    tree.positions.get(step.branch) is some(branch) and is_allowed(tree, skipped, branch)
  }

  claim result.is_well_formed()
  claim result.steps.size < candidates.size

  proof likelihood_fits(tree, candidates)
  total = candidates.sum(node => tree.nodes[node].likelihood)
  whole = Side { count: candidates.size, likelihood: total }

  var queue = Queue {}, steps = List<Step>(), expected_cost = 0.0
  start = queue.lead_to(tree, skipped, candidates)

  // Each question parts its candidates, so there are fewer questions than candidates.
  for done in 0..candidates.size - 1 {
    invariant queue.is_sound(tree, skipped) and queue.numbered == steps.size + queue.waiting.size

    // The start, and each step so far, is right for the candidates that reach it.
    invariant is_lead_for(tree, skipped, queue.groups, start, 0, candidates)
    invariant every number, step in steps { is_step_for(tree, skipped, queue.groups, number, step) }
    invariant are_led_to(start, steps, queue.numbered)
    invariant steps.size == done and steps.size + queue.load() < candidates.size

    next = queue.waiting.pop_front() else break
    branch = next.choice.branch
    split = next.choice.split
    proof likelihood_fits(tree, next.candidates)
    proof sides_add_up(tree, next.candidates, branch)
    if_yes = queue.lead_to(tree, skipped, pruned(tree, next.candidates, branch, true))
    if_no = queue.lead_to(tree, skipped, pruned(tree, next.candidates, branch, false))
    steps.push(Step { branch: tree.nodes[branch].name, cost: split.cost, if_yes, if_no })
    expected_cost += F64(split.cost) * chance_of_asking(split, whole)
  }

  proof steps_join_up(tree, skipped, queue.groups, steps, start, 0, candidates)
  Plan { start, steps, expected_cost }
}

// Queues the question for these candidates, or returns their outcome if there isn't one.
fn Queue.lead_to(edit self, tree: Tree, skipped: Set<Int>, take candidates: List<Int>) -> Lead {
  proved require are_candidates(tree, candidates) and @is_sound(tree, skipped)
  require @numbered < Int.max_value()
  claim @is_sound(tree, skipped) and @numbered - @waiting.size == old (@numbered - @waiting.size)
  claim if result is :step(number) {
    number == old @numbered and @numbered == number + 1
  } else {
    @numbered == old @numbered
  }

  claim @load() <= old @load() + candidates.size - 1
  claim (old @groups).is_prefix_of(@groups)
  claim is_lead_for(tree, skipped, @groups, result, old @numbered, candidates)

  if best_question(tree, skipped, candidates) is some(choice) {
    @groups = proof_only(@groups + [candidates])
    @waiting.push_back(Waiting { choice, candidates })
    @numbered += 1
    return :step(@numbered - 1)
  }

  match take outcome_of(tree, candidates) {
    :found(name) => :found(name)
    :undecided(names) => :undecided(names)
  }
}

// If no candidate has any likelihood, they count as equally likely.
fn chance_of_asking(split: Split, whole: Side) -> F64 {
  require split.yes.count + split.no.count <= Int.max_value()
  require split.yes.likelihood + split.no.likelihood <= Int.max_value()

  if whole.likelihood == 0 {
    return F64(split.yes.count + split.no.count) / F64(whole.count)
  }

  F64(split.yes.likelihood + split.no.likelihood) / F64(whole.likelihood)
}

// The claims above are written in these terms.

// Every answer leads to an outcome or a later step, and no step is left over.
pub spec fn Plan.is_well_formed(self) -> Bool {
  are_led_to(@start, @steps, @steps.size) and every number, step in @steps {
    (if step.if_yes is :step(later) { number < later < @steps.size })
      and (if step.if_no is :step(later) { number < later < @steps.size })
  }
}

// Whether each of the first `count` numbers is where the plan starts, or where some answer leads.
spec fn are_led_to(start: Lead, steps: [Step], count: Int) -> Bool {
  every number in 0..count {
    start == :step(number)
      or any step in steps { step.if_yes == :step(number) or step.if_no == :step(number) }
  }
}

// Whether a step asks the question that's chosen for these candidates, at its true cost.
pub spec fn is_question(tree: Tree, skipped: Set<Int>, step: Step, candidates: [Int]) -> Bool {
  tree.positions.get(step.branch) is some(branch)
    and is_chosen(tree, skipped, candidates, branch)
    and tree.nodes[branch].cost == step.cost
}

// Whether no allowed question separates the candidates, and the lead names just them, in order.
pub spec fn is_outcome(tree: Tree, skipped: Set<Int>, lead: Lead, candidates: [Int]) -> Bool {
  (every branch in 0..tree.nodes.size { not is_open(tree, skipped, candidates, branch) })
    and match lead {
      :step(_) => false
      :found(name) => are_names_of(tree, [name], candidates)
      :undecided(names) => names.size >= 2 and are_names_of(tree, names, candidates)
    }
}

spec fn are_names_of(tree: Tree, names: [Text], nodes: [Int]) -> Bool {
  names.size == nodes.size and every at, node in nodes { tree.nodes.get(node)?.name == names[at] }
}

// Whether every way on from a lead asks the right questions, and ends in the right outcome. Those
// ways may only use the steps from `first` on, and only go forward.
pub spec fn is_planned(
  tree: Tree,
  skipped: Set<Int>,
  steps: [Step],
  lead: Lead,
  first: Int,
  candidates: [Int],
) -> Bool {
  decreases steps.size - first

  :step(number) = lead else return is_outcome(tree, skipped, lead, candidates)
  if number < first { return false }
  step = steps.get(number) else return false
  branch = tree.positions.get(step.branch) else return false
  yes = on_side(tree, candidates, branch, true)
  no = on_side(tree, candidates, branch, false)
  is_question(tree, skipped, step, candidates)
    and is_planned(tree, skipped, steps, step.if_yes, number + 1, yes)
    and is_planned(tree, skipped, steps, step.if_no, number + 1, no)
}

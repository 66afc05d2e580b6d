// Lemmas for choosing the best question.
part of candidates

proof fn rises_by_at_least_one(numbers: [Int]) {
  require every i in 0..numbers.size {
    every j in 0..i { numbers[j] < numbers[i] }
  }

  claim every i in 0..numbers.size {
    every j in 0..=i { numbers[i] - numbers[j] >= i - j }
  }
}

// A question has its run on one side, and the rest of the candidates on the other.
proof fn sides_of_run(tree: Tree, candidates: [Int], branch: Int, start: Int, end: Int) {
  require is_run(tree, candidates, branch, start, end)
  claim on_side(tree, candidates, branch, true) == candidates[start..end]
  claim on_side(tree, candidates, branch, false) == candidates[..start] + candidates[end..]

  prove candidates == candidates[..start] + candidates[start..end] + candidates[end..]
  prove on_side(tree, candidates[..start], branch, false) == candidates[..start]
  prove on_side(tree, candidates[start..end], branch, false).size == 0
  prove on_side(tree, candidates[end..], branch, false) == candidates[end..]
}

// Both sides of a question can be measured from the running totals at the ends of its run.
proof fn measure_run(tree: Tree, candidates: [Int], branch: Int, start: Int, end: Int) {
  require is_run(tree, candidates, branch, start, end)

  spec yes = on_side(tree, candidates, branch, true)
  spec no = on_side(tree, candidates, branch, false)
  claim yes.size == end - start and no.size == candidates.size - yes.size
  claim likelihood_of(tree, yes)
    == likelihood_of(tree, candidates[..end]) - likelihood_of(tree, candidates[..start])
  claim likelihood_of(tree, no) == likelihood_of(tree, candidates) - likelihood_of(tree, yes)

  sides_of_run(tree, candidates, branch, start, end)
}

// A question that has the true numbers is ranked as its branch is.
proof fn has_its_worth(tree: Tree, candidates: [Int], choice: Choice) {
  require is_measured(tree, candidates, choice)
  claim choice.split.worth() == worth_of(tree, candidates, choice.branch)
}

// An earlier question that the leader doesn't outrank is ahead of all that the leader was.
proof fn takes_the_lead(tree: Tree, candidates: [Int], leader: Int, next: Int) {
  spec ours = worth_of(tree, candidates, next)
  spec beaten = worth_of(tree, candidates, leader)

  require next < leader and not beaten.outranks(ours)

  claim every other in 0..tree.nodes.size {
    if stays_ahead(tree, candidates, leader, other) { stays_ahead(tree, candidates, next, other) }
  }
}

// A branch that comes after both a node's parent and the candidate before it has no candidates.
proof fn none_between(tree: Tree, skipped: Set<Int>, candidates: [Int], branch: Int, start: Int) {
  require are_candidates(tree, candidates) and is_first_in(tree, candidates, branch, start)
  require 0 < branch < tree.nodes.size
  claim every other in tree.parents[branch] + 1..branch {
    if start == 0 or candidates[start - 1] < other { not is_open(tree, skipped, candidates, other) }
  }
}

// If a branch holds every candidate, then each earlier one holds all of them or none.
proof fn none_up_to(tree: Tree, skipped: Set<Int>, candidates: [Int], branch: Int) {
  require 0 <= branch and every node in candidates { is_in_branch(tree, branch, node) }
  claim every other in 0..=branch { not is_open(tree, skipped, candidates, other) }
}

// The likelihood of any of a tree's nodes fits in an Int, since that of all of them does.
pub proof fn likelihood_fits(tree: Tree, nodes: [Int]) {
  require every at, node in nodes {
    0 <= node < tree.nodes.size and every earlier in 0..at { nodes[earlier] < node }
  }

  claim 0 <= likelihood_of(tree, nodes) <= Int.max_value()

  weights = tree.nodes.map(node => node.likelihood)
  some_weigh_less(weights, nodes)
}

// Each candidate is on just one side of a question.
pub proof fn sides_add_up(tree: Tree, candidates: [Int], branch: Int) {
  spec yes = on_side(tree, candidates, branch, true)
  spec no = on_side(tree, candidates, branch, false)
  claim yes.size + no.size == candidates.size
  claim likelihood_of(tree, yes) + likelihood_of(tree, no) == likelihood_of(tree, candidates)
}

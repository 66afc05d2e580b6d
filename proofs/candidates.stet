// Lemmas for choosing the best question.
part of candidates

proof fn rises_by_at_least_one(numbers: [Int]) {
  require every i in 0..numbers.size {
    every j in 0..i { numbers[j] < numbers[i] }
  }

  claim every i in 0..numbers.size {
    every j in 0..=i { numbers[i] - numbers[j] >= i - j }
  }
}

// Both sides of a question can be measured from the running totals at the ends of its run.
proof fn measure_run(tree: Tree, candidates: [Int], start: Int, end: Int) {
  require is_run(tree, candidates, start, end)

  spec yes = on_side(tree, candidates, candidates[start], true)
  spec no = on_side(tree, candidates, candidates[start], false)
  claim yes.size == end - start and no.size == candidates.size - yes.size
  claim likelihood_of(tree, yes)
    == likelihood_of(tree, candidates[..end]) - likelihood_of(tree, candidates[..start])
  claim likelihood_of(tree, no) == likelihood_of(tree, candidates) - likelihood_of(tree, yes)

  prove yes == candidates[start..end]
  prove no == candidates[..start] + candidates[end..]
}

// What doesn't outdo the leader doesn't outdo the one that replaces it.
proof fn passes_the_lead(tree: Tree, candidates: [Int], leader: Split, next: Split) {
  require not is_better_value(leader.gain(), leader.cost, next.gain(), next.cost)
  claim every branch in 0..tree.nodes.size {
    if outdoes(tree, candidates, branch, next) { outdoes(tree, candidates, branch, leader) }
  }
}

// The likelihood of any of a tree's nodes fits in an Int, since that of all of them does.
pub proof fn likelihood_fits(tree: Tree, nodes: [Int]) {
  require every at, node in nodes {
    0 <= node < tree.nodes.size and every earlier in 0..at { nodes[earlier] < node }
  }

  claim 0 <= likelihood_of(tree, nodes) <= Int.max_value()

  weights = tree.nodes.map(node => node.likelihood)
  some_weigh_less(weights, nodes)
  sum_same(nodes, node => weights.get(node) else 0, node => tree.nodes.get(node)?.likelihood else 0)
}

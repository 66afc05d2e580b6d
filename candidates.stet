// Chooses a question for some candidates, and prunes them by an answer.
//
// Candidates are positions in the tree, in rising order. Each answer keeps a whole branch or cuts
// one off, so they always form one connected piece of the tree. The branches that separate them are
// therefore just the candidates themselves, apart from the first, which has all the others under
// it.
import ./split { Side, Split }
import ./tree { Tree }

pub data Choice { branch: Int, split: Split }

// Returns none if no allowed question separates the candidates. Of equally good questions, it
// returns the first.
pub fn best_question(tree: Tree, skipped: Set<Int>, candidates: [Int]) -> Choice? {
  proved require are_connected(tree, candidates)
  claim if result is some(choice) { is_open(tree, skipped, candidates, choice.branch) }
  claim if result is none {
    every branch in 0..tree.nodes.size { not is_open(tree, skipped, candidates, branch) }
  }

  totals = running_totals(tree, candidates)
  var best: Choice? = none
  for start in 1..candidates.size {
    invariant if best is some(leader) { is_open(tree, skipped, candidates, leader.branch) }
    invariant if best is none {
      every at in 1..start { not is_allowed(tree, skipped, candidates[at]) }
    }

    branch = candidates[start]
    cost = tree.nodes[branch].cost else continue
    if skipped.has(branch) { continue }

    end = end_of_branch(tree, candidates, start)
    yes = Side { count: end - start, likelihood: totals[end] - totals[start] }
    no = Side {
      count: candidates.size - yes.count,
      likelihood: totals[candidates.size] - yes.likelihood,
    }

    split = Split { yes, no, cost }
    if best is some(leader) and not split.beats(leader.split) { continue }
    best = Choice { branch, split }
  }

  best
}

// Returns the candidates that agree with an answer.
pub fn pruned(tree: Tree, candidates: [Int], branch: Int, is_under: Bool) -> List<Int> {
  proved require are_connected(tree, candidates) and 0 <= branch < tree.nodes.size
  claim every node in 0..tree.nodes.size {
    result.has(node) == (candidates.has(node) and tree.covers(branch, node) == is_under)
  }

  claim result.is_empty() or are_connected(tree, result)

  candidates.filter(node => tree.covers(branch, node) == is_under)
}

// Item i of the result is the likelihood of the first i candidates.
fn running_totals(tree: Tree, candidates: [Int]) -> List<Int> {
  var totals = List.filled(candidates.size + 1, 0)
  for at, node in candidates { totals[at + 1] = totals[at] + tree.nodes[node].likelihood }
  totals
}

// The candidates under candidates[start] are those in start..result.
fn end_of_branch(tree: Tree, candidates: [Int], start: Int) -> Int {
  branch = candidates[start]
  end = tree.ends[branch]

  // Most branches are small, and none holds more candidates than it has nodes.
  limit = min(start + (end - branch), candidates.size)
  start + candidates[start..limit].partition_point(node => node < end)
}

// The candidates are in rising order and all under the first, with no gaps on the way down to any.
pub spec fn are_connected(tree: Tree, candidates: [Int]) -> Bool {
  candidates.size > 0
    and (every node in candidates { 0 <= node < tree.nodes.size })
    and (every i in 0..candidates.size {
      every j in 0..i { candidates[j] < candidates[i] }
    })
    and (every node in candidates { tree.covers(candidates[0], node) })
    and every node in candidates {
      every above in candidates[0]..node {
        if tree.covers(above, node) { candidates.has(above) }
      }
    }
}

spec fn is_allowed(tree: Tree, skipped: Set<Int>, branch: Int) -> Bool {
  0 <= branch < tree.nodes.size and tree.nodes[branch].cost is not none and not skipped.has(branch)
}

// Whether a question is allowed, and has candidates on both sides.
pub spec fn is_open(tree: Tree, skipped: Set<Int>, candidates: [Int], branch: Int) -> Bool {
  is_allowed(tree, skipped, branch)
    and (any node in candidates { tree.covers(branch, node) })
    and any node in candidates { not tree.covers(branch, node) }
}

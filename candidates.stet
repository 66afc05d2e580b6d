// Chooses a question for some candidates, and prunes them by an answer.
//
// Candidates are positions in the tree, in rising order. Each answer keeps a whole branch or cuts
// one off, so they always form one connected piece of the tree. The branches that separate them are
// therefore just the candidates themselves, apart from the first, which has all the others under
// it.
import ./split { Side, Split }
import ./tree { Tree }

pub data Choice { branch: Int, split: Split }

// Returns none if no allowed question separates the candidates. Of equally good questions, it
// returns the first.
pub fn best_question(tree: Tree, skipped: Set<Int>, candidates: [Int]) -> Choice? {
  totals = running_totals(tree, candidates)
  var best: Choice? = none
  for start in 1..candidates.size {
    branch = candidates[start]
    cost = tree.nodes[branch].cost else continue
    if skipped.has(branch) { continue }

    end = end_of_branch(tree, candidates, start)
    yes = Side { count: end - start, likelihood: totals[end] - totals[start] }
    no = Side {
      count: candidates.size - yes.count,
      likelihood: totals[candidates.size] - yes.likelihood,
    }

    split = Split { yes, no, cost }
    if best is some(leader) and not split.beats(leader.split) { continue }
    best = Choice { branch, split }
  }

  best
}

// Returns the candidates that agree with an answer.
pub fn pruned(tree: Tree, candidates: [Int], branch: Int, is_under: Bool) -> List<Int> {
  candidates.filter(node => tree.covers(branch, node) == is_under)
}

// Item i of the result is the likelihood of the first i candidates.
fn running_totals(tree: Tree, candidates: [Int]) -> List<Int> {
  var totals = List.filled(candidates.size + 1, 0)
  for at, node in candidates { totals[at + 1] = totals[at] + tree.nodes[node].likelihood }
  totals
}

// The candidates under candidates[start] are those in start..result.
fn end_of_branch(tree: Tree, candidates: [Int], start: Int) -> Int {
  branch = candidates[start]
  end = tree.ends[branch]

  // Most branches are small, and none holds more candidates than it has nodes.
  limit = min(start + (end - branch), candidates.size)
  start + candidates[start..limit].partition_point(node => node < end)
}

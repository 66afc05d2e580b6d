// Chooses a question for some candidates, and prunes them by an answer.
//
// Candidates are positions in the tree, in rising order. Each answer keeps a whole branch or cuts
// one off, so they always form one connected piece of the tree. The branches that separate them are
// therefore just the candidates themselves, apart from the first, which has all the others under
// it.
part proofs/candidates

import ./split { Side, Split, Worth, is_better_value }
import ./tree { Tree, some_weigh_less }

pub data Choice { branch: Int, split: Split }

// Returns none if no allowed question separates the candidates. Of equally good questions, it
// returns the first.
pub fn best_question(tree: Tree, skipped: Set<Int>, candidates: [Int]) -> Choice? {
  proved require are_connected(tree, candidates)
  claim terminates
  claim never panics
  claim if result is some(choice) { is_open(tree, skipped, candidates, choice.branch) }
  claim if result is some(choice) { is_measured(tree, candidates, choice) }
  claim if result is some(choice) {
    every branch in 0..tree.nodes.size {
      if is_open(tree, skipped, candidates, branch) {
        not outdoes(tree, candidates, branch, choice.split)
      }
    }
  }

  claim if result is some(choice) { is_chosen(tree, skipped, candidates, choice.branch) }
  claim if result is none {
    every branch in 0..tree.nodes.size { not is_open(tree, skipped, candidates, branch) }
  }

  totals = running_totals(tree, candidates)
  var best: Choice? = none
  for start in 1..candidates.size {
    invariant if best is some(leader) { is_open(tree, skipped, candidates, leader.branch) }
    invariant if best is some(leader) {
      every at in 1..start {
        if is_allowed(tree, skipped, candidates[at]) {
          stays_ahead(tree, candidates, leader.branch, candidates[at])
        }
      }
    }

    invariant if best is some(leader) { leader.branch <= candidates[start - 1] }
    invariant if best is none {
      every at in 1..start { not is_allowed(tree, skipped, candidates[at]) }
    }

    branch = candidates[start]
    cost = tree.nodes[branch].cost else continue
    if skipped.has(branch) { continue }

    end = end_of_branch(tree, candidates, start)
    yes = Side { count: end - start, likelihood: totals[end] - totals[start] }
    no = Side {
      count: candidates.size - yes.count,
      likelihood: totals[candidates.size] - yes.likelihood,
    }

    split = Split { yes, no, cost }
    proof measure_run(tree, candidates, start, end)
    proof has_its_worth(tree, candidates, Choice { branch, split })
    prove if best is some(leader) {
      leader.split.worth() == worth_of(tree, candidates, leader.branch)
    }

    if best is some(leader) and not split.beats(leader.split) { continue }
    proof if best is some(leader) { takes_the_lead(tree, candidates, leader.branch, branch) }
    best = Choice { branch, split }
  }

  prove if best is some(choice) { is_chosen(tree, skipped, candidates, choice.branch) }
  proof if best is some(choice) { is_not_outdone(tree, skipped, candidates, choice) }
  best
}

// Returns the candidates that agree with an answer.
pub fn pruned(tree: Tree, candidates: [Int], branch: Int, is_under: Bool) -> List<Int> {
  proved require are_connected(tree, candidates) and 0 <= branch < tree.nodes.size
  claim every node in 0..tree.nodes.size {
    result.has(node) == (candidates.has(node) and tree.covers(branch, node) == is_under)
  }

  claim result == on_side(tree, candidates, branch, is_under)
  claim result.is_empty() or are_connected(tree, result)

  candidates.filter(node => tree.covers(branch, node) == is_under)
}

// Item i of the result is the likelihood of the first i candidates.
fn running_totals(tree: Tree, candidates: [Int]) -> List<Int> {
  proved require are_connected(tree, candidates)
  claim result.size == candidates.size + 1
  claim every i in 0..=candidates.size { result[i] == likelihood_of(tree, candidates[..i]) }

  var totals = List.filled(candidates.size + 1, 0)
  for at, node in candidates {
    invariant every i in 0..=at { totals[i] == likelihood_of(tree, candidates[..i]) }

    proof likelihood_fits(tree, candidates[..at + 1])
    totals[at + 1] = totals[at] + tree.nodes[node].likelihood
  }

  totals
}

// The candidates under candidates[start] are those in start..result.
fn end_of_branch(tree: Tree, candidates: [Int], start: Int) -> Int {
  proved require are_connected(tree, candidates) and 0 <= start < candidates.size
  claim is_run(tree, candidates, start, result)

  proof rises_by_at_least_one(candidates)
  branch = candidates[start]
  end = tree.ends[branch]

  // Most branches are small, and none holds more candidates than it has nodes.
  limit = min(start + (end - branch), candidates.size)
  start + candidates[start..limit].partition_point(node => node < end)
}

// The claims above are written in these terms.

spec fn is_in_branch(tree: Tree, branch: Int, node: Int) -> Bool {
  branch <= node < (tree.ends.get(branch) else 0)
}

// The candidates are in rising order and all under the first, with no gaps on the way down to any.
pub spec fn are_connected(tree: Tree, candidates: [Int]) -> Bool {
  candidates.size > 0
    and (every node in candidates { 0 <= node < tree.nodes.size })
    and (every i in 0..candidates.size {
      every j in 0..i { candidates[j] < candidates[i] }
    })
    and (every node in candidates { is_in_branch(tree, candidates[0], node) })
    and every node in candidates {
      every above in candidates[0]..node {
        if is_in_branch(tree, above, node) { candidates.has(above) }
      }
    }
}

pub spec fn is_allowed(tree: Tree, skipped: Set<Int>, branch: Int) -> Bool {
  0 <= branch < tree.nodes.size and tree.nodes[branch].cost is not none and not skipped.has(branch)
}

// Whether a question is allowed, and has candidates on both sides.
pub spec fn is_open(tree: Tree, skipped: Set<Int>, candidates: [Int], branch: Int) -> Bool {
  is_allowed(tree, skipped, branch)
    and (any node in candidates { is_in_branch(tree, branch, node) })
    and any node in candidates { not is_in_branch(tree, branch, node) }
}

spec fn likelihood_of(tree: Tree, nodes: [Int]) -> Int {
  nodes.sum(node => tree.nodes.get(node)?.likelihood else 0)
}

// The candidates for which `is_under` is the truthful answer.
pub spec fn on_side(tree: Tree, candidates: [Int], branch: Int, is_under: Bool) -> [Int] {
  candidates.filter(node => is_in_branch(tree, branch, node) == is_under)
}

spec fn describes(side: Side, tree: Tree, nodes: [Int]) -> Bool {
  side.count == nodes.size and side.likelihood == likelihood_of(tree, nodes)
}

// Whether a choice's numbers are the true ones for its branch.
pub spec fn is_measured(tree: Tree, candidates: [Int], choice: Choice) -> Bool {
  tree.nodes.get(choice.branch)?.cost == choice.split.cost
    and describes(choice.split.yes, tree, on_side(tree, candidates, choice.branch, true))
    and describes(choice.split.no, tree, on_side(tree, candidates, choice.branch, false))
}

spec fn gain_of(tree: Tree, candidates: [Int], branch: Int) -> Int {
  likelihood_of(tree, on_side(tree, candidates, branch, true))
    * likelihood_of(tree, on_side(tree, candidates, branch, false))
}

// Whether asking about a branch would divide the likelihood better for its cost than `split` does.
pub spec fn outdoes(tree: Tree, candidates: [Int], branch: Int, split: Split) -> Bool {
  tree.nodes.get(branch)?.cost is some(cost)
    and is_better_value(gain_of(tree, candidates, branch), cost, split.gain(), split.cost)
}

spec fn worth_of(tree: Tree, candidates: [Int], branch: Int) -> Worth {
  opaque

  claim result.cost >= 0

  yes = on_side(tree, candidates, branch, true)
  no = on_side(tree, candidates, branch, false)
  Worth {
    gain: gain_of(tree, candidates, branch),
    ruled_out: likelihood_of(tree, yes) * no.size + likelihood_of(tree, no) * yes.size,
    spread: yes.size * no.size,
    cost: tree.nodes.get(branch)?.cost else 0,
  }
}

// Whether `leader` outranks `other`, or ties with it and is no later in tree order.
spec fn stays_ahead(tree: Tree, candidates: [Int], leader: Int, other: Int) -> Bool {
  ours = worth_of(tree, candidates, leader)
  theirs = worth_of(tree, candidates, other)
  not theirs.outranks(ours) and (leader <= other or ours.outranks(theirs))
}

// Whether this is the question to ask. At most one branch can be.
pub spec fn is_chosen(tree: Tree, skipped: Set<Int>, candidates: [Int], branch: Int) -> Bool {
  is_open(tree, skipped, candidates, branch) and every other in 0..tree.nodes.size {
    if is_open(tree, skipped, candidates, other) { stays_ahead(tree, candidates, branch, other) }
  }
}

// Whether the candidates under candidates[start] are just those in start..end.
spec fn is_run(tree: Tree, candidates: [Int], start: Int, end: Int) -> Bool {
  0 <= start < end <= candidates.size and every at, node in candidates {
    is_in_branch(tree, candidates[start], node) == (start <= at < end)
  }
}

// Chooses a question for some candidates, and prunes them by an answer.
//
// Candidates are positions in the tree, in rising order, so those in any one branch are a run of
// the list. A question may be about a node that isn't a candidate itself.
part proofs/candidates

import ./split { Side, Split, Worth }
import ./tree { Tree, some_weigh_less }

pub data Choice { branch: Int, split: Split }

// Returns none if no allowed question separates the candidates. Of equally good questions, it
// returns the first.
pub fn best_question(tree: Tree, skipped: Set<Int>, candidates: [Int]) -> Choice? {
  proved require are_candidates(tree, candidates)
  claim terminates
  claim never panics
  claim if result is some(choice) { is_open(tree, skipped, candidates, choice.branch) }
  claim if result is some(choice) { is_measured(tree, candidates, choice) }
  claim if result is some(choice) { is_chosen(tree, skipped, candidates, choice.branch) }
  claim if result is none {
    every branch in 0..tree.nodes.size { not is_open(tree, skipped, candidates, branch) }
  }

  totals = running_totals(tree, candidates)
  last = candidates[candidates.size - 1]

  // This visits just the branches that have candidates on both sides, from the last to the first.
  // It climbs from each candidate for as long as that's the first one in the branch.
  var start = candidates.size - 1, branch = last
  var best: Choice? = none
  for visited in 0..last {
    invariant branch <= last - visited and is_first_in(tree, candidates, branch, start)
    invariant leads_after(tree, skipped, candidates, best, branch)

    if start == 0 and tree.covers(branch, last) { break }
    if tree.nodes[branch].cost is some(cost) and not skipped.has(branch) {
      end = end_of_branch(tree, candidates, branch, start)
      yes = Side { count: end - start, likelihood: totals[end] - totals[start] }
      no = Side {
        count: candidates.size - yes.count,
        likelihood: totals[candidates.size] - yes.likelihood,
      }

      split = Split { yes, no, cost }
      proof measure_run(tree, candidates, branch, start, end)
      proof has_its_worth(tree, candidates, Choice { branch, split })
      proof if best is some(leader) { has_its_worth(tree, candidates, leader) }
      proof if best is some(leader) and not leader.split.beats(split) {
        takes_the_lead(tree, candidates, leader.branch, branch)
      }

      is_beaten = best is some(leader) and leader.split.beats(split)
      if not is_beaten { best = Choice { branch, split } }
    }

    prove leads_after(tree, skipped, candidates, best, branch - 1)
    proof none_between(tree, skipped, candidates, branch, start)
    branch = tree.parents[branch]
    if start > 0 and branch <= candidates[start - 1] {
      start -= 1
      branch = candidates[start]
    }
  }

  proof none_up_to(tree, skipped, candidates, branch)
  best
}

// Returns the candidates that agree with an answer.
pub fn pruned(tree: Tree, candidates: [Int], branch: Int, is_under: Bool) -> List<Int> {
  proved require are_candidates(tree, candidates) and 0 <= branch < tree.nodes.size
  claim every node in 0..tree.nodes.size {
    result.has(node) == (candidates.has(node) and tree.covers(branch, node) == is_under)
  }

  claim result == on_side(tree, candidates, branch, is_under)
  claim result.is_empty() or are_candidates(tree, result)

  start = candidates.partition_point(node => node < branch)
  end = candidates.partition_point(node => node < tree.ends[branch])
  proof sides_of_run(tree, candidates, branch, start, end)
  if is_under { copy candidates[start..end] } else { candidates[..start] + candidates[end..] }
}

// Puts the two sides of a question back together, in order.
pub fn rejoined(tree: Tree, branch: Int, yes: [Int], no: [Int]) -> List<Int> {
  proved require is_side(tree, yes, branch, true) and is_side(tree, no, branch, false)
  claim result.is_empty() or are_candidates(tree, result)
  claim result.size == yes.size + no.size
  claim is_permutation(result, yes + no) and is_permutation(result, no + yes)
  claim every node: Int { result.has(node) == (yes.has(node) or no.has(node)) }

  start = no.partition_point(node => node < branch)
  no[..start] + yes + no[start..]
}

// Item i of the result is the likelihood of the first i candidates.
fn running_totals(tree: Tree, candidates: [Int]) -> List<Int> {
  proved require are_candidates(tree, candidates)
  claim result.size == candidates.size + 1
  claim every i in 0..=candidates.size { result[i] == likelihood_of(tree, candidates[..i]) }

  var totals = List.filled(candidates.size + 1, 0)
  for at, node in candidates {
    invariant every i in 0..=at { totals[i] == likelihood_of(tree, candidates[..i]) }

    proof likelihood_fits(tree, candidates[..at + 1])
    totals[at + 1] = totals[at] + tree.nodes[node].likelihood
  }

  totals
}

// The candidates in a branch are those in start..result.
fn end_of_branch(tree: Tree, candidates: [Int], branch: Int, start: Int) -> Int {
  proved require are_candidates(tree, candidates) and is_first_in(tree, candidates, branch, start)
  claim is_run(tree, candidates, branch, start, result)

  proof rises_by_at_least_one(candidates)
  end = tree.ends[branch]

  // No branch holds more candidates than it has nodes. Most hold just that many, and need no
  // search.
  limit = min(start + (end - branch), candidates.size)
  if candidates[limit - 1] < end { return limit }
  start + candidates[start..limit].partition_point(node => node < end)
}

// The claims above are written in these terms.

pub spec fn is_in_branch(tree: Tree, branch: Int, node: Int) -> Bool {
  branch <= node < (tree.ends.get(branch) else 0)
}

// There's at least one candidate, and they're positions in the tree, in rising order.
pub spec fn are_candidates(tree: Tree, candidates: [Int]) -> Bool {
  candidates.size > 0
    and (every node in candidates { 0 <= node < tree.nodes.size })
    and every i in 0..candidates.size {
      every j in 0..i { candidates[j] < candidates[i] }
    }
}

// Whether these could be the candidates on one side of a question. There may be none.
pub spec fn is_side(tree: Tree, nodes: [Int], branch: Int, is_under: Bool) -> Bool {
  (nodes.size == 0 or are_candidates(tree, nodes))
    and every node in nodes { is_in_branch(tree, branch, node) == is_under }
}

pub spec fn is_allowed(tree: Tree, skipped: Set<Int>, branch: Int) -> Bool {
  0 <= branch < tree.nodes.size and tree.nodes[branch].cost is not none and not skipped.has(branch)
}

// Whether a question is allowed, and has candidates on both sides.
pub spec fn is_open(tree: Tree, skipped: Set<Int>, candidates: [Int], branch: Int) -> Bool {
  is_allowed(tree, skipped, branch)
    and (any node in candidates { is_in_branch(tree, branch, node) })
    and any node in candidates { not is_in_branch(tree, branch, node) }
}

spec fn likelihood_of(tree: Tree, nodes: [Int]) -> Int {
  nodes.sum(node => tree.nodes.get(node)?.likelihood else 0)
}

// The candidates for which `is_under` is the truthful answer.
pub spec fn on_side(tree: Tree, candidates: [Int], branch: Int, is_under: Bool) -> [Int] {
  candidates.filter(node => is_in_branch(tree, branch, node) == is_under)
}

spec fn describes(side: Side, tree: Tree, nodes: [Int]) -> Bool {
  side.count == nodes.size and side.likelihood == likelihood_of(tree, nodes)
}

// Whether a choice's numbers are the true ones for its branch.
pub spec fn is_measured(tree: Tree, candidates: [Int], choice: Choice) -> Bool {
  tree.nodes.get(choice.branch)?.cost == choice.split.cost
    and describes(choice.split.yes, tree, on_side(tree, candidates, choice.branch, true))
    and describes(choice.split.no, tree, on_side(tree, candidates, choice.branch, false))
}

spec fn worth_of(tree: Tree, candidates: [Int], branch: Int) -> Worth {
  opaque

  claim result.cost >= 0

  yes = on_side(tree, candidates, branch, true)
  no = on_side(tree, candidates, branch, false)
  Worth {
    likelihood_product: likelihood_of(tree, yes) * likelihood_of(tree, no),
    cross_product: likelihood_of(tree, yes) * no.size + likelihood_of(tree, no) * yes.size,
    count_product: yes.size * no.size,
    cost: tree.nodes.get(branch)?.cost else 0,
  }
}

// Whether `leader` outranks `other`, or ties with it and is no later in tree order.
spec fn stays_ahead(tree: Tree, candidates: [Int], leader: Int, other: Int) -> Bool {
  ours = worth_of(tree, candidates, leader)
  theirs = worth_of(tree, candidates, other)
  not theirs.outranks(ours) and (leader <= other or ours.outranks(theirs))
}

// Whether this is the question to ask. At most one branch can be.
pub spec fn is_chosen(tree: Tree, skipped: Set<Int>, candidates: [Int], branch: Int) -> Bool {
  is_open(tree, skipped, candidates, branch) and every other in 0..tree.nodes.size {
    if is_open(tree, skipped, candidates, other) { stays_ahead(tree, candidates, branch, other) }
  }
}

// Whether `best` is the best of the open questions that come after a position, if there are any.
spec fn leads_after(
  tree: Tree,
  skipped: Set<Int>,
  candidates: [Int],
  best: Choice?,
  position: Int,
) -> Bool {
  (if best is some(leader) {
    leader.branch > position
      and is_open(tree, skipped, candidates, leader.branch)
      and is_measured(tree, candidates, leader)
  })
    and every other in position + 1..tree.nodes.size {
      if is_open(tree, skipped, candidates, other) {
        best is some(leader) and stays_ahead(tree, candidates, leader.branch, other)
      }
    }
}

// Whether candidates[start] is the first candidate in a branch.
spec fn is_first_in(tree: Tree, candidates: [Int], branch: Int, start: Int) -> Bool {
  0 <= start < candidates.size
    and is_in_branch(tree, branch, candidates[start])
    and (start == 0 or candidates[start - 1] < branch)
}

// Whether the candidates in a branch are just those in start..end.
spec fn is_run(tree: Tree, candidates: [Int], branch: Int, start: Int, end: Int) -> Bool {
  0 <= start <= end <= candidates.size
    and every at, node in candidates { is_in_branch(tree, branch, node) == (start <= at < end) }
}

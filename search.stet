// One search for one unknown node, an answer at a time. The terms that its claims use are defined
// in search_terms.stet.

// locate.stet's line covers this file too, but without this one `stet add` still warns of guards.
must not panic

part search_terms, proofs/search

import ./candidates {
  Choice, are_candidates, best_question, is_chosen, is_in_branch, is_measured, is_side, on_side,
  pruned, rejoined,
}
import ./outcome { outcome_of }
import ./plan { Lead, Plan, is_planned, plan_for }
import ./pool { Pool }
import ./quoting { quoted }
import ./split { Amount, Side, Split }
import ./tree { Tree }

// "Is the target `branch`, or anywhere under it?" `yes` and `no` are what each answer would leave.
pub data Question { branch: Text, cost: Amount, yes: Side, no: Side }

// What was said about a branch: `is_under` is true for "yes".
pub data Answer { branch: Text, is_under: Bool }

pub type Next =
  | ask(Question)
  | found(Text)
  | undecided(List<Text>)  // No allowed question separates these two or more candidates.

pub type SearchError = unknown_branch(Text) | contradiction(Text) | last_candidate(Text) | no_answer

SearchError is Shown {
  fn text(self) -> Text {
    match self {
      :unknown_branch(name) => "{quoted(name)} isn't in the tree"
      :contradiction(name) => "that answer about {quoted(name)} would leave no candidates"
      :last_candidate(name) => "{quoted(name)} can't be ruled out, since it's the last candidate"
      :no_answer => "there's no answer to take back"
    }
  }
}

// An answer that hasn't been taken back. It keeps just the nodes that it took from the pool, so a
// search holds each node at most once however many answers it's given. Some of those nodes may have
// been ruled out, before the answer or since, and they won't come back.
type Standing { branch: Int, is_under: Bool, dropped: List<Int> }

pub type Search {
  pub readonly tree: Tree,
  pool: Pool,
  skipped: Set<Int>,
  answers: List<Standing>,  // The latest is last.
}
  claim @pool.is_for(@tree)
  claim every node in @pool.held() { not @tree.nodes[node].is_heading }
  claim every answer in @answers {
    0 <= answer.branch < @tree.nodes.size
      and is_side(@tree, answer.dropped, answer.branch, not answer.is_under)
      and is_side(@tree, @pool.held(), answer.branch, answer.is_under)
  }

  // The candidates are just the nodes that pass every answer. Each answer holds those that it was
  // the first to drop, and perhaps some that have been ruled out.
  claim every node in 0..@tree.nodes.size {
    @remaining().has(node) == passes(@tree, @pool.marks(), @answers, @answers.size, node)
  }

  claim every number, answer in @answers {
    every node in 0..@tree.nodes.size {
      (answer.dropped.has(node) and not @pool.marks()[node])
        == (passes(@tree, @pool.marks(), @answers, number, node)
          and is_in_branch(@tree, answer.branch, node) != answer.is_under)
    }
  }

  claim every pub method {
    identical(@tree, old @tree) and every name: Text {
      (if (old self).is_skipped(name) { @is_skipped(name) })
        and (if (old self).is_ruled_out(name) { @is_ruled_out(name) })
    }
  }
  claim every pub method except [rule_out] { identical(@pool.marks(), (old self).pool.marks()) }
  claim every pub method except [answer, take_back] { @standing() == (old self).standing() }
  claim every pub method except [take_back] {
    every name: Text {
      if @is_candidate(name) { (old self).is_candidate(name) }
    }
  }

// Every node but a heading starts as a candidate, even one whose likelihood is 0.
pub fn Search.new(take tree: Tree) -> Search {
  claim terminates
  claim never panics
  claim identical(result.tree, old tree)
  claim every node in result.tree.nodes {
    result.is_candidate(node.name) == (not node.is_heading) and not result.is_skipped(node.name)
  }

  claim result.standing().size == 0 and every name: Text { not result.is_ruled_out(name) }

  Search { pool: Pool.new(tree), tree, skipped: Set(), answers: [] }
}

// Returns the best question, or the outcome if there's nothing left to ask.
pub fn Search.next(self) -> Next {
  claim terminates
  claim never panics
  claim if result is :ask(question) {
    @may_ask(question.branch) and @is_separated_by(question.branch)
  }

  claim if result is :ask(question) { @is_truly_described(question) }
  claim if result is :ask(question) { @should_ask(question.branch) }
  claim if result is not :ask(_) {
    every node in @tree.nodes { not (@may_ask(node.name) and @is_separated_by(node.name)) }
  }

  claim if result is :found(found) {
    every name: Text { @is_candidate(name) == (name == found) }
  }

  claim if result is :undecided(names) {
    names.size >= 2 and every name: Text { @is_candidate(name) == names.has(name) }
  }

  claim if result is :undecided(names) { @are_in_tree_order(names) }

  positions = @pool.positions()
  if best_question(@tree, @skipped, positions) is some(choice) {
    split = choice.split
    branch = @tree.nodes[choice.branch].name
    return :ask(Question { branch, cost: split.cost, yes: split.yes, no: split.no })
  }

  match take outcome_of(@tree, positions) {
    :found(name) => :found(name)
    :undecided(names) => :undecided(names)
  }
}

// Records whether the target is under a branch, which needn't be the one that was proposed. An
// answer that's refused changes nothing.
pub fn Search.answer(edit self, branch: Str, is_under: Bool) fails SearchError {
  claim terminates
  claim never panics
  claim succeeds == (@tree.positions.has(branch) and (old self).could_answer(branch, is_under))
  claim if fails { identical(self, old self) }
  claim if fails error {
    @is_reason(error, branch) and error is not :last_candidate(_)
  }

  claim identical(@skipped, old @skipped)
  claim if succeeds {
    @standing() == (old self).standing() + [Answer { branch, is_under }]
  }

  claim if succeeds {
    @remaining() == on_side(@tree, (old self).remaining(), @tree.positions[branch], is_under)
  }

  claim if succeeds {
    every name: Text {
      @is_candidate(name)
        == ((old self).is_candidate(name) and @tree.is_under(name, branch) == is_under)
    }
  }

  position = @tree.positions.get(branch) else fail SearchError.unknown_branch(branch)
  proof @could_answer_by_position(branch, is_under)
  dropped = @pool.narrow(@tree, position, is_under) else fail SearchError.contradiction(branch)
  @answers.push(Standing { branch: position, is_under, dropped })
}

// Undoes the latest answer that hasn't been taken back, and returns it. A question that has been
// skipped since then stays skipped, and a node that has been ruled out stays out.
pub fn Search.take_back(edit self) -> ignorable Answer fails SearchError {
  claim terminates
  claim never panics
  claim succeeds == ((old self).standing().size > 0)
  claim if fails { identical(self, old self) }
  claim if fails error { @is_reason(error, none) }
  claim if succeeds { (old self).standing() == @standing() + [result] }
  claim identical(@skipped, old @skipped)
  claim every name: Text { @is_candidate(name) == @is_possible(name) }

  // Taking back an answer never loses a candidate.
  claim every name: Text {
    if (old self).is_candidate(name) { @is_candidate(name) }
  }

  last = @answers.pop() else fail SearchError.no_answer
  @pool.restore(@tree, last.branch, last.is_under, take last.dropped)
  proof @candidates_are_possible()
  Answer { branch: @tree.nodes[last.branch].name, is_under: last.is_under }
}

// Never proposes this question again. Those about branches inside it are still allowed, and so is
// an answer to it, if one turns up later.
pub fn Search.skip(edit self, branch: Str) fails SearchError {
  claim terminates
  claim never panics
  claim succeeds == @tree.positions.has(branch)
  claim if fails { identical(self, old self) }
  claim if fails error { @is_reason(error, branch) }
  claim every name: Text {
    @is_skipped(name) == ((old self).is_skipped(name) or (succeeds and name == branch))
  }

  claim @remaining() == (old self).remaining()

  position = @tree.positions.get(branch) else fail SearchError.unknown_branch(branch)
  @skipped.add(position)
}

// Records that one node isn't the target. The nodes under it stay, and it may still be asked about.
// It's recorded even if an answer has dropped the node, since that answer may be taken back. If the
// call is refused, nothing changes.
pub fn Search.rule_out(edit self, name: Str) fails SearchError {
  claim terminates
  claim never panics
  claim succeeds == (@tree.positions.has(name) and not (old self).is_last_candidate(name))
  claim if fails { identical(self, old self) }
  claim if fails error { @is_reason(error, name) and error is not :contradiction(_) }
  claim if not (old self).is_candidate(name) { @remaining() == (old self).remaining() }
  claim identical(@skipped, old @skipped)
  claim if succeeds {
    every other: Text {
      @is_candidate(other) == ((old self).is_candidate(other) and other != name)
    }
  }

  claim every other: Text {
    @is_ruled_out(other) == ((old self).is_ruled_out(other) or (succeeds and other == name))
  }

  position = @tree.positions.get(name) else fail SearchError.unknown_branch(name)
  if not @pool.rule_out(position) { fail SearchError.last_candidate(name) }
}

// Returns the nodes that may still be the target, in tree order.
pub fn Search.candidates(self) -> List<Text> {
  claim terminates
  claim never panics
  claim result.size == @remaining().size
  claim every name: Text { result.has(name) == @is_candidate(name) }
  claim every name: Text { result.has(name) == @is_possible(name) }
  claim @are_in_tree_order(result)

  @tree.names_at(@pool.positions())
}

// Returns all that this search would ask from here on, if it's given only the answers to those
// questions. A skip, ruling out, taking back or an answer to another question can outdate the plan.
pub fn Search.plan(self) -> Plan {
  claim terminates
  claim never panics
  claim @is_planned_by(result, result.start)
  claim every step in result.steps { @may_ask(step.branch) }
  claim result.is_well_formed() and result.steps.size < @remaining().size

  plan_for(@tree, @skipped, @pool.positions())
}

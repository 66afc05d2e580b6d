// The terms that a search's claims are written in. None of this is built.
part of search

// The candidates' positions, in rising order.
spec fn Search.remaining(self) -> [Int] { @pool.remaining() }

pub spec fn Search.is_candidate(self, name: Str) -> Bool {
  @tree.positions.get(name) is some(position) and @remaining().has(position)
}

// The answers that were accepted and haven't been taken back, from the first to the last.
pub spec fn Search.standing(self) -> [Answer] {
  @answers.map(each => Answer { branch: @tree.nodes[each.branch].name, is_under: each.is_under })
}

pub spec fn Search.is_ruled_out(self, name: Str) -> Bool {
  @tree.positions.get(name) is some(position) and @pool.marks()[position]
}

// Whether a node could be the target, going only by what has been said and not taken back.
pub spec fn Search.is_possible(self, name: Str) -> Bool {
  @tree.positions.get(name) is some(position)
    and not @tree.nodes[position].is_heading
    and not @is_ruled_out(name)
    and every answer in @standing() { @tree.is_under(name, answer.branch) == answer.is_under }
}

// Whether this search has been told just what an earlier one had, and then `count` more answers.
pub spec fn Search.is_ahead_of(self, earlier: Search, count: Int) -> Bool {
  identical(@tree, earlier.tree)
    and identical(@skipped, earlier.skipped)
    and identical(@pool.marks(), earlier.pool.marks())
    and @answers.size == earlier.answers.size + count
    and earlier.answers.is_prefix_of(@answers)
}

// Whether a node isn't a heading or ruled out, and agrees with the first `count` answers.
spec fn passes(tree: Tree, ruled_out: [Bool], answers: [Standing], count: Int, node: Int) -> Bool {
  tree.nodes.get(node)?.is_heading == false
    and ruled_out.get(node) == false
    and every number, answer in answers {
      if number < count { is_in_branch(tree, answer.branch, node) == answer.is_under }
    }
}

pub spec fn Search.is_last_candidate(self, name: Str) -> Bool {
  @is_candidate(name) and @remaining().size == 1
}

pub spec fn Search.are_in_tree_order(self, names: [Text]) -> Bool {
  every at in 1..names.size {
    @tree.positions.get(names[at - 1]) is some(before)
      and @tree.positions.get(names[at]) is some(after)
      and before < after
  }
}

pub spec fn Search.is_skipped(self, name: Str) -> Bool {
  @tree.positions.get(name) is some(position) and @skipped.has(position)
}

pub spec fn Search.may_ask(self, branch: Str) -> Bool {
  @tree.positions.get(branch) is some(position)
    and @tree.nodes[position].cost is not none
    and not @is_skipped(branch)
}

// Whether this would be the truthful answer for some candidate.
pub spec fn Search.could_answer(self, branch: Str, is_under: Bool) -> Bool {
  any node in @remaining() { @tree.is_under(@tree.nodes[node].name, branch) == is_under }
}

// Whether an error is true of this search, and names the node that the call was about, if any.
pub spec fn Search.is_reason(self, error: SearchError, subject: Str?) -> Bool {
  match error {
    :unknown_branch(name) => subject == name and not @tree.positions.has(name)
    :contradiction(name) =>
      subject == name and @tree.positions.has(name) and not @is_separated_by(name)
    :last_candidate(name) => subject == name and @is_last_candidate(name)
    :no_answer => subject is none and @standing().size == 0
  }
}

pub spec fn Search.is_separated_by(self, branch: Str) -> Bool {
  @could_answer(branch, true) and @could_answer(branch, false)
}

spec fn Question.split(self) -> Split { Split { yes: @yes, no: @no, cost: @cost } }

// Whether a question has its branch's cost, and the true count and likelihood on each side.
pub spec fn Search.is_truly_described(self, question: Question) -> Bool {
  @tree.positions.get(question.branch) is some(branch)
    and is_measured(@tree, @remaining(), Choice { branch, split: question.split() })
}

// Whether this is the best of the open questions, once ties are broken.
pub spec fn Search.should_ask(self, branch: Str) -> Bool {
  @tree.positions.get(branch) is some(position)
    and is_chosen(@tree, @skipped, @remaining(), position)
}

// Whether the plan, from this lead on, is right for the candidates that are left.
pub spec fn Search.is_planned_by(self, plan: Plan, lead: Lead) -> Bool {
  is_planned(@tree, @skipped, plan.steps, lead, 0, @remaining())
}

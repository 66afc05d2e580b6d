// What's true of a plan while it's being built. `groups` is the queue's field of that name.
part of plan

// Each waiting question is the right one for the group that has its number.
spec fn Queue.is_sound(self, tree: Tree, skipped: Set<Int>) -> Bool {
  @groups.size == @numbered and @waiting.size <= @numbered and every at, next in @waiting {
    next.candidates == @groups[@numbered - @waiting.size + at]
      and next.candidates.size >= 2
      and are_candidates(tree, next.candidates)
      and is_chosen(tree, skipped, next.candidates, next.choice.branch)
      and is_measured(tree, next.candidates, next.choice)
  }
}

// The most steps that the waiting questions can still need.
spec fn Queue.load(self) -> Int { @waiting.items().sum(next => next.candidates.size - 1) }

// Whether a lead is the outcome for some candidates, or else goes to their step, from `first` on.
spec fn is_lead_for(
  tree: Tree,
  skipped: Set<Int>,
  groups: [List<Int>],
  lead: Lead,
  first: Int,
  candidates: [Int],
) -> Bool {
  if lead is :step(number) { return first <= number and groups.get(number) == candidates }
  is_outcome(tree, skipped, lead, candidates)
}

spec fn is_step_for(
  tree: Tree,
  skipped: Set<Int>,
  groups: [List<Int>],
  number: Int,
  step: Step,
) -> Bool {
  candidates = groups.get(number) else return false
  branch = tree.positions.get(step.branch) else return false
  is_question(tree, skipped, step, candidates)
    and is_lead_for(
      tree,
      skipped,
      groups,
      step.if_yes,
      number + 1,
      on_side(tree, candidates, branch, true),
    )
    and is_lead_for(
      tree,
      skipped,
      groups,
      step.if_no,
      number + 1,
      on_side(tree, candidates, branch, false),
    )
}

// If each step is right for its group, then so is every way through them.
proof fn steps_join_up(
  tree: Tree,
  skipped: Set<Int>,
  groups: [List<Int>],
  steps: [Step],
  lead: Lead,
  first: Int,
  candidates: [Int],
) {
  require groups.size == steps.size and first >= 0
  require every number, step in steps { is_step_for(tree, skipped, groups, number, step) }
  require is_lead_for(tree, skipped, groups, lead, first, candidates)
  claim is_planned(tree, skipped, steps, lead, first, candidates)
  decreases steps.size - first

  if lead is :step(number) and tree.positions.get(steps[number].branch) is some(branch) {
    step = steps[number]
    steps_join_up(
      tree,
      skipped,
      groups,
      steps,
      step.if_yes,
      number + 1,
      on_side(tree, candidates, branch, true),
    )
    steps_join_up(
      tree,
      skipped,
      groups,
      steps,
      step.if_no,
      number + 1,
      on_side(tree, candidates, branch, false),
    )
  }
}

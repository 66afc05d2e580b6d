// Laws about several calls. This file is only here for its proofs, and users can't import it.
import ./plan { Lead, Plan }
import ./search { Next, Search }

pub type Move = answer(Text) | skip(Text)

// Makes any moves at all, answering truthfully for the target.
pub fn play_truthfully(edit search: Search, target: Str, moves: [Move]) {
  proved require search.is_candidate(target)
  claim search.is_candidate(target)

  // No truthful answer is refused.
  claim if fails {
    any move in moves { not (old search).tree.positions.has(move.branch()) }
  }

  for move in moves {
    match move {
      :answer(branch) => search.answer(branch, search.tree.is_under(target, branch))
      :skip(branch) => search.skip(branch)
    }
  }
}

fn Move.branch(self) -> Str {
  match self {
    :answer(branch) | :skip(branch) => branch
  }
}

// Skips a question, and then makes any moves at all, truthful or not.
pub fn skip_then_play(edit search: Search, skipped: Str, moves: [(Move, Bool)]) -> Next {
  claim succeeds == (old search).tree.positions.has(skipped)
  claim if succeeds and result is :ask(question) { question.branch != skipped }

  search.skip(skipped)
  for (move, is_under) in moves {
    match move {
      :answer(branch) => search.answer(branch, is_under) catch _ { continue }
      :skip(branch) => search.skip(branch) catch _ { continue }
    }
  }

  search.next()
}

// Gives a plan and a live search the same answers, truthful or not. They always agree on what comes
// next, and the search refuses none of the answers.
pub fn plan_agrees_with_search(edit search: Search, answers: [Bool]) -> Bool {
  claim succeeds and result
  claim never panics

  plan = search.plan()
  var lead = copy plan.start
  for is_under in answers {
    invariant search.is_planned_by(plan, lead)

    if not says_the_same(search, plan, lead) { return false }
    :step(number) = lead else break
    lead = take_step(edit search, plan, number, is_under)
  }

  says_the_same(search, plan, lead)
}

// Follows a plan truthfully for the target. It comes to an outcome, and that holds the target.
pub fn follow_plan(edit search: Search, target: Str) -> Lead {
  proved require search.is_candidate(target)
  claim succeeds and match result {
    :step(_) => false
    :found(name) => name == target
    :undecided(names) => names.has(target)
  }

  claim terminates
  claim never panics

  plan = search.plan()
  var lead = copy plan.start
  while lead is :step(number) {
    invariant search.is_planned_by(plan, lead) and search.is_candidate(target)
    decreases if lead is :step(at) { plan.steps.size - at } else { 0 }

    is_under = search.tree.is_under(target, plan.steps[number].branch)
    lead = take_step(edit search, plan, number, is_under)
  }

  lead
}

fn says_the_same(search: Search, plan: Plan, lead: Lead) -> Bool {
  claim if search.is_planned_by(plan, lead) { result }

  match search.next() {
    :ask(question) => lead is :step(number)
      and plan.steps.get(number) is some(step)
      and step.branch == question.branch
      and step.cost == question.cost
    :found(name) => lead == :found(name)
    :undecided(names) => lead == :undecided(names)
  }
}

// Answers a step's question in the live search, and returns where the plan goes for that answer.
fn take_step(edit search: Search, plan: Plan, number: Int, is_under: Bool) -> Lead {
  proved require search.is_planned_by(plan, :step(number))
  claim succeeds and search.is_planned_by(plan, result)

  step = plan.steps[number]
  search.answer(step.branch, is_under)
  if is_under { step.if_yes } else { step.if_no }
}

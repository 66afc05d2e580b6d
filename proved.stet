// Laws about several calls. This file is only here for its proofs, and users can't import it.
import ./plan { Lead, Plan }
import ./search { Answer, Next, Search }

pub type Move = answer(Text) | skip(Text) | rule_out(Text) | take_back

// Makes any moves at all, answering truthfully for the target, and never ruling it out.
pub fn play_truthfully(edit search: Search, target: Str, moves: [Move]) {
  proved require search.is_candidate(target)
  proved require every move in moves { not (move is :rule_out(name) and name == target) }
  claim search.is_candidate(target)

  // No truthful move is refused.
  claim if fails {
    any move in moves {
      move.branch() is some(branch) and not (old search).tree.positions.has(branch)
    }
  }

  for move in moves {
    match move {
      :answer(branch) => search.answer(branch, search.tree.is_under(target, branch))
      :skip(branch) => search.skip(branch)
      :rule_out(name) => search.rule_out(name)
      :take_back => _ = search.take_back() catch :no_answer { continue }
    }
  }
}

fn Move.branch(self) -> Str? {
  match self {
    :answer(branch) | :skip(branch) | :rule_out(branch) => branch
    :take_back => none
  }
}

// Skips a question, and then makes any moves at all, truthful or not.
pub fn skip_then_play(edit search: Search, skipped: Str, moves: [(Move, Bool)]) -> Next {
  claim succeeds == (old search).tree.positions.has(skipped)
  claim if succeeds and result is :ask(question) { question.branch != skipped }

  search.skip(skipped)
  play(edit search, moves)
  search.next()
}

// Rules out a node, and then makes any moves at all. It's never a candidate again.
pub fn rule_out_then_play(edit search: Search, name: Str, moves: [(Move, Bool)]) {
  claim succeeds
    == ((old search).tree.positions.has(name) and not (old search).is_last_candidate(name))
  claim if succeeds { not search.is_candidate(name) }

  search.rule_out(name)
  play(edit search, moves)
}

// Gives any answers at all, and takes back one of them at each `none`. Once the rest are taken back
// too, the search has the same answers, candidates, question and plan as it had before.
pub fn answer_then_take_back(edit search: Search, answers: [Answer?]) {
  claim succeeds and search.is_ahead_of(old search, 0)
  claim search.candidates() == (old search).candidates()
  claim search.next() == (old search).next()
  claim identical(search.plan(), (old search).plan())

  var given = 0
  for at, move in answers {
    invariant 0 <= given <= at and search.is_ahead_of(old search, given)

    if move is some(answer) {
      search.answer(answer.branch, answer.is_under) catch _ { continue }
      given += 1
    } else if given > 0 {
      search.take_back()
      given -= 1
    }
  }

  for done in 0..given {
    invariant search.is_ahead_of(old search, given - done)

    search.take_back()
  }

  proof search.is_the_same_as(old search)
}

// Makes each move, truthful or not, and carries on if it's refused.
fn play(edit search: Search, moves: [(Move, Bool)]) {
  claim every name: Text {
    (if (old search).is_skipped(name) { search.is_skipped(name) })
      and (if (old search).is_ruled_out(name) { search.is_ruled_out(name) })
  }

  for (move, is_under) in moves {
    match move {
      :answer(branch) => search.answer(branch, is_under) catch _ { continue }
      :skip(branch) => search.skip(branch) catch _ { continue }
      :rule_out(name) => search.rule_out(name) catch _ { continue }
      :take_back => _ = search.take_back() catch _ { continue }
    }
  }
}

// Gives a plan and a live search the same answers, truthful or not. They always agree on what comes
// next, and the search refuses none of the answers.
pub fn plan_agrees_with_search(edit search: Search, answers: [Bool]) -> Bool {
  claim succeeds and result
  claim never panics

  plan = search.plan()
  var lead = copy plan.start
  for is_under in answers {
    invariant search.is_planned_by(plan, lead)

    if not says_the_same(search, plan, lead) { return false }
    :step(number) = lead else break
    lead = take_step(edit search, plan, number, is_under)
  }

  says_the_same(search, plan, lead)
}

// Follows a plan truthfully for the target. It comes to an outcome, and that holds the target.
pub fn follow_plan(edit search: Search, target: Str) -> Lead {
  proved require search.is_candidate(target)
  claim succeeds and match result {
    :step(_) => false
    :found(name) => name == target
    :undecided(names) => names.has(target)
  }

  claim terminates
  claim never panics

  plan = search.plan()
  var lead = copy plan.start
  while lead is :step(number) {
    invariant search.is_planned_by(plan, lead) and search.is_candidate(target)
    decreases if lead is :step(at) { plan.steps.size - at } else { 0 }

    is_under = search.tree.is_under(target, plan.steps[number].branch)
    lead = take_step(edit search, plan, number, is_under)
  }

  lead
}

// Follows a plan with any answers, truthful or not. It only ever offers the search's candidates.
pub fn plan_offers_candidates(edit search: Search, answers: [Bool]) -> Lead {
  claim succeeds and match result {
    :step(_) => true
    :found(name) => (old search).is_candidate(name)
    :undecided(names) => every name in names { (old search).is_candidate(name) }
  }

  plan = search.plan()
  var lead = copy plan.start
  for is_under in answers {
    invariant search.is_planned_by(plan, lead)
    invariant every name: Text {
      if search.is_candidate(name) { (old search).is_candidate(name) }
    }

    :step(number) = lead else break
    lead = take_step(edit search, plan, number, is_under)
  }

  lead
}

fn says_the_same(search: Search, plan: Plan, lead: Lead) -> Bool {
  claim if search.is_planned_by(plan, lead) { result }

  next = search.next()
  prove if search.is_planned_by(plan, lead) { (next is :ask(_)) == (lead is :step(_)) }
  prove if search.is_planned_by(plan, lead) and next is :ask(question) and lead is :step(number) {
    plan.steps.get(number)?.branch == question.branch
  }

  prove if search.is_planned_by(plan, lead) and next is :found(name) { lead == :found(name) }
  prove if search.is_planned_by(plan, lead) and next is :undecided(names) {
    lead == :undecided(names)
  }

  match next {
    :ask(question) => lead is :step(number)
      and plan.steps.get(number) is some(step)
      and step.branch == question.branch
      and step.cost == question.cost
    :found(name) => lead == :found(name)
    :undecided(names) => lead == :undecided(names)
  }
}

// Answers a step's question in the live search, and returns where the plan goes for that answer.
fn take_step(edit search: Search, plan: Plan, number: Int, is_under: Bool) -> Lead {
  proved require search.is_planned_by(plan, :step(number))
  claim succeeds and search.is_planned_by(plan, result)

  step = plan.steps[number]
  search.answer(step.branch, is_under)
  if is_under { step.if_yes } else { step.if_no }
}

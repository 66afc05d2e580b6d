// A plan's steps and expected cost, beside a live search and the slow model.
import big
import locate { Lead, Node, Plan, Search, Step }
import ./helpers { picked_name, start }
import ./model { Model, exact }
import ./samples { LargeSketch, Sketch, heading, lamp_as_part, node }

test "a plan has every question, and its expected cost" {
  plan = start(lamp_as_part()).plan()
  expect plan.start == :step(0)
  expect plan.steps == [
    Step { branch: "supply", cost: 2, if_yes: :step(1), if_no: :step(2) },
    Step { branch: "fuse", cost: 4, if_yes: :found("fuse"), if_no: :undecided(["supply", "cord"]) },
    Step { branch: "bulb", cost: 3, if_yes: :found("bulb"), if_no: :found("lamp") },
  ]

  expect plan.expected_cost == 5.5  // This is 2, and then 4 or 3 with an even chance.
}

test "a plan with nothing to ask costs nothing" {
  expect start([node("a", none)]).plan()
    == Plan { start: :found("a"), steps: [], expected_cost: 0.0 }
  plan = start([node("a", none), node("b", "a", 1, none)]).plan()
  expect plan == Plan { start: :undecided(["a", "b"]), steps: [], expected_cost: 0.0 }
}

test "with no likelihoods to go by, only the candidates are equally likely" {
  parts = [node("a", "box", 0, 1), node("b", "box", 0, 2), node("c", "box", 0, none)]
  plan = start([heading("box", none)] + parts).plan()
  expect plan.steps == [
    Step { branch: "a", cost: 1, if_yes: :found("a"), if_no: :step(1) },
    Step { branch: "b", cost: 2, if_yes: :found("b"), if_no: :found("c") },
  ]

  expect (plan.expected_cost - 7.0 / 3.0).abs() < 1e-12
  expect plan.text().ends_with("Expected cost: 2.33")
}

test "the largest likelihoods and costs don't overflow" {
  half = Int.max_value() / 2
  most = Int.max_value()
  plan = start([node("a", none, 0), node("b", "a", half, most), node("c", "a", half, most)]).plan()
  expect plan.expected_cost == 1.5 * F64(most)
}

// Follows the plan beside a live search, and returns what the questions cost.
fn follow(plan: Plan, take search: Search, nodes: [Node], target: Str) -> Int {
  var lead = copy plan.start, spent = 0
  loop {
    match search.next() {
      :ask(question) => {
        :step(number) = lead else panic("the plan ends too soon")
        step = plan.steps[number]
        expect step.branch == question.branch and step.cost == question.cost
        is_under = model.is_under(nodes, target, step.branch)
        search.answer(step.branch, is_under)
        spent += step.cost
        lead = if is_under { step.if_yes } else { step.if_no }
        if lead is :step(later) { expect later > number }
      }
      :found(name) => {
        expect name == target and lead == :found(name)
        return spent
      }
      :undecided(names) => {
        expect names.has(target) and lead == :undecided(names)
        return spent
      }
    }
  }
}

test "a plan does what a live search does, at the cost that it says" (
  sketch: Sketch,
  skips: List<u8>,
  cut_off: u8?,
  ruled_out: List<u8>,
) {
  nodes = sketch.nodes()
  var search = start(nodes)
  for pick in skips.first_items(2) { search.skip(picked_name(nodes, pick)) }
  if cut_off is some(pick) {
    branch = picked_name(nodes, pick)
    if search.candidates().any(name => not model.is_under(nodes, name, branch)) {
      search.answer(branch, false)
    }
  }

  for pick in ruled_out {
    if search.candidates().size > 1 { search.rule_out(picked_name(nodes, pick)) }
  }

  plan = search.plan()
  targets = nodes.filter(each => search.candidates().has(each.name))
  are_equal = targets.all(target => target.likelihood == 0)
  var spent = 0, total = 0
  for target in targets {
    weight = if are_equal { 1 } else { target.likelihood }
    spent += weight * follow(plan, search, nodes, target.name)
    total += weight
  }

  expect (plan.expected_cost - F64(spent) / F64(total)).abs() < 1e-9
  expect plan.steps.size < targets.size
}

// Compares all that follows a lead with the model, and notes the numbers of the steps that it
// meets. Returns the sum of each question's cost times the weight of the candidates that it's asked
// of.
fn walk(plan: Plan, lead: Lead, plain: Model, by_count: Bool, edit met: List<Int>) -> big.Integer {
  match plain.next() {
    :found(name) => expect lead == :found(name)
    :undecided(names) => expect lead == :undecided(names)
    :ask(question) => {
      :step(number) = lead else panic("the plan ends too soon")
      met.push(number)
      step = plan.steps[number]
      expect step.branch == question.branch and step.cost == question.cost

      weight = plain.candidates.sum(each => if by_count { 1 } else { each.likelihood })
      var spent = exact(weight).mul_int(question.cost)
      for answer in [true, false] {
        var after = copy plain
        expect after.answer(question.branch, answer)
        next = if answer { step.if_yes } else { step.if_no }
        spent = spent.add(walk(plan, next, after, by_count, edit met))
      }

      return spent
    }
  }

  exact(0)
}

test "a plan with large numbers agrees with the model, and has no spare steps" (
  sketch: LargeSketch,
  skip: u8?,
  answer: (u8, Bool)?,
  ruled_out: List<u8>,
) {
  nodes = sketch.nodes()
  var search = start(nodes), plain = Model.new(nodes)
  if skip is some(pick) {
    branch = picked_name(nodes, pick)
    search.skip(branch)
    plain.skipped.push(branch)
  }

  if answer is some((pick, is_under)) {
    branch = picked_name(nodes, pick)
    if plain.answer(branch, is_under) { search.answer(branch, is_under) }
  }

  for pick in ruled_out {
    name = picked_name(nodes, pick)
    if plain.rule_out(name) { search.rule_out(name) }
  }

  plan = search.plan()
  total = plain.candidates.sum(each => each.likelihood)
  var met = List<Int>()
  spent = walk(plan, plan.start, plain, total == 0, edit met).to_float() else panic("too large")
  expect met.sorted() == List.filled_by(plan.steps.size, number => number)

  average = spent / F64(if total == 0 { plain.candidates.size } else { total })
  expect (plan.expected_cost - average).abs() <= average * 1e-13
}

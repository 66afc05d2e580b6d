import big
import locate { Lead, Node, Plan, Search, Step }
import ./helpers { picked_name, proposed, start, written_cost }
import ./model { Model, exact }
import ./samples { LargeSketch, Scale, Sketch, heading, lamp_as_part, node }

test "a plan has every question, and its expected cost" {
  plan = start(lamp_as_part()).plan()
  expect plan.start == :step(0)
  expect plan.steps == [
    Step { branch: "supply", cost: 2, if_yes: :step(1), if_no: :step(2) },
    Step { branch: "fuse", cost: 4, if_yes: :found("fuse"), if_no: :undecided(["supply", "cord"]) },
    Step { branch: "bulb", cost: 3, if_yes: :found("bulb"), if_no: :found("lamp") },
  ]

  expect plan.expected_cost == 5.5  // This is 2, and then 4 or 3 with an even chance.
}

test "a plan with nothing to ask costs nothing" {
  expect start([node("a", none)]).plan()
    == Plan { start: :found("a"), steps: [], expected_cost: 0.0 }
  plan = start([node("a", none), node("b", "a", 1, none)]).plan()
  expect plan == Plan { start: :undecided(["a", "b"]), steps: [], expected_cost: 0.0 }
}

test "with no likelihoods to go by, a chain is cut in half each time" {
  chain =
    List.filled_by(8, i => if i == 0 { node("n0", none, 0) } else { node("n{i}", "n{i - 1}", 0) })
  expect start(chain).plan().expected_cost == 3.0
}

test "the largest likelihoods and costs don't overflow" {
  half = Int.max_value() / 2
  most = Int.max_value()
  plan = start([node("a", none, 0), node("b", "a", half, most), node("c", "a", half, most)]).plan()
  expect plan.expected_cost == 1.5 * F64(most)
}

test "a plan is written out as numbered questions" {
  expect "{start(lamp_as_part()).plan()}" == """
    1. Is it at or under "supply"? (cost 2)
       yes: go to 2
       no: go to 3
    2. Is it at or under "fuse"? (cost 4)
       yes: it's "fuse"
       no: it's one of "supply", "cord"
    3. Is it at or under "bulb"? (cost 3)
       yes: it's "bulb"
       no: it's "lamp"
    Expected cost: 5.50
    """
}

test "a name can't add a line to the written plan" {
  plan = start([node("a\n\"b", none)]).plan()
  expect plan.text().lines() == [`Nothing to ask: it's "a\n\"b"`, "Expected cost: 0.00"]
}

test "a plan that was built by hand can be written out, whatever its numbers" {
  step = Step { branch: "a", cost: 1, if_yes: :step(Int.max_value()), if_no: :found("b") }
  plan = Plan { start: :step(0), steps: [step], expected_cost: 1.0 }
  expect plan.text().lines()[1] == "   yes: go to 9223372036854775808"
}

// Follows the plan beside a live search, and returns what the questions cost.
fn follow(plan: Plan, take search: Search, nodes: [Node], target: Str) -> Int {
  var lead = copy plan.start, spent = 0
  loop {
    match search.next() {
      :ask(question) => {
        :step(number) = lead else panic("the plan ends too soon")
        step = plan.steps[number]
        expect step.branch == question.branch and step.cost == question.cost
        is_under = model.is_under(nodes, target, step.branch)
        search.answer(step.branch, is_under)
        spent += step.cost
        lead = if is_under { step.if_yes } else { step.if_no }
        if lead is :step(later) { expect later > number }
      }
      :found(name) => {
        expect name == target and lead == :found(name)
        return spent
      }
      :undecided(names) => {
        expect names.has(target) and lead == :undecided(names)
        return spent
      }
    }
  }
}

test "a plan does what a live search does, at the cost that it says" (
  sketch: Sketch,
  skips: List<u8>,
  cut_off: u8?,
  ruled_out: List<u8>,
) {
  nodes = sketch.nodes()
  var search = start(nodes)
  for pick in skips.first_items(2) { search.skip(picked_name(nodes, pick)) }
  if cut_off is some(pick) {
    branch = picked_name(nodes, pick)
    if search.candidates().any(name => not model.is_under(nodes, name, branch)) {
      search.answer(branch, false)
    }
  }

  for pick in ruled_out {
    if search.candidates().size > 1 { search.rule_out(picked_name(nodes, pick)) }
  }

  plan = search.plan()
  targets = nodes.filter(each => search.candidates().has(each.name))
  are_equal = targets.all(target => target.likelihood == 0)
  var spent = 0, total = 0
  for target in targets {
    weight = if are_equal { 1 } else { target.likelihood }
    spent += weight * follow(plan, search, nodes, target.name)
    total += weight
  }

  expect (plan.expected_cost - F64(spent) / F64(total)).abs() < 1e-9
  expect plan.steps.size < targets.size
}

// Compares all that follows a lead with the model, and notes the numbers of the steps that it
// meets. Returns the sum of each question's cost times the weight of the candidates that it's asked
// of.
fn walk(plan: Plan, lead: Lead, plain: Model, by_count: Bool, edit met: List<Int>) -> big.Integer {
  match plain.next() {
    :found(name) => expect lead == :found(name)
    :undecided(names) => expect lead == :undecided(names)
    :ask(question) => {
      :step(number) = lead else panic("the plan ends too soon")
      met.push(number)
      step = plan.steps[number]
      expect step.branch == question.branch and step.cost == question.cost

      weight = plain.candidates.sum(each => if by_count { 1 } else { each.likelihood })
      var spent = exact(weight).mul_int(question.cost)
      for answer in [true, false] {
        var after = copy plain
        expect after.answer(question.branch, answer)
        next = if answer { step.if_yes } else { step.if_no }
        spent = spent.add(walk(plan, next, after, by_count, edit met))
      }

      return spent
    }
  }

  exact(0)
}

test "a plan with large numbers agrees with the model, and has no spare steps" (
  sketch: LargeSketch,
  skip: u8?,
  answer: (u8, Bool)?,
  ruled_out: List<u8>,
) {
  nodes = sketch.nodes()
  var search = start(nodes), plain = Model.new(nodes)
  if skip is some(pick) {
    branch = picked_name(nodes, pick)
    search.skip(branch)
    plain.skipped.push(branch)
  }

  if answer is some((pick, is_under)) {
    branch = picked_name(nodes, pick)
    if plain.answer(branch, is_under) { search.answer(branch, is_under) }
  }

  for pick in ruled_out {
    name = picked_name(nodes, pick)
    if plain.rule_out(name) { search.rule_out(name) }
  }

  plan = search.plan()
  total = plain.candidates.sum(each => each.likelihood)
  var met = List<Int>()
  spent = walk(plan, plan.start, plain, total == 0, edit met).to_float() else panic("too large")
  expect met.sorted() == List.filled_by(plan.steps.size, number => number)

  average = spent / F64(if total == 0 { plain.candidates.size } else { total })
  expect (plan.expected_cost - average).abs() <= average * 1e-13
}

test "the units of likelihood and cost don't change what a plan asks" (
  sketch: Sketch,
  scale: Scale,
) {
  nodes = sketch.nodes()
  small = start(nodes).plan()
  large = start(scale.apply(nodes)).plan()
  expect large.start == small.start
  expect large.steps.map(step => Step { ..step, cost: 0 })
    == small.steps.map(step => Step { ..step, cost: 0 })
}

test "a node that's certain to be the target is asked about first" {
  unlikely = List.filled_by(999, i => node("n{i}", "root", 0))
  plan = start([node("root", none, 0)] + unlikely + [node("certain", "root", 100)]).plan()
  expect plan.steps[0].branch == "certain" and plan.expected_cost == 1.0
}

test "of the two parts under an impossible node, the likelier is asked about first" {
  plan = start([node("lamp", none, 0), node("fuse", "lamp", 1), node("bulb", "lamp", 3)]).plan()
  expect plan.steps[0].branch == "bulb" and plan.expected_cost == 1.25
}

// This is the README's example of a plan that costs several times the cheapest.
test "a dear part that's nearly always at fault isn't asked about, but may be answered first" {
  others = List.filled_by(10, i => node("p{1 << i}", "top", 1 << i, 10))
  var search = start([heading("top", none), node("main", "top", 102_400, 21)] + others)
  expect proposed(search) == "p512"
  plan = search.plan()
  expect plan.steps.size == 10 and plan.steps.all(step => step.branch != "main")
  expect written_cost(plan) == "99.21"

  search.answer("main", false)
  rest = search.plan()
  expect written_cost(rest) == "19.89"
  expect (21.0 + rest.expected_cost * 1023.0 / 103_423.0).to_fixed(2) == "21.20"
}

// No candidate's likelihood here is 0, and each is a trillion times what it was, give or take a
// trace.
fn with_a_trace_each(nodes: [Node]) -> List<Node> {
  nodes.map(each => Node {
    ..each,
    likelihood: if each.is_heading { 0 } else { each.likelihood * 1_000_000_000_000 + 1 },
  })
}

test "ties fall as if the same trace of likelihood were added to every candidate" (sketch: Sketch) {
  nodes = sketch.nodes()
  expect start(nodes).plan().steps == start(with_a_trace_each(nodes)).plan().steps
}

// Returns the first question and the expected cost, for these likelihoods.
fn opening(a: Int, b: Int, c: Int, d: Int) -> (Text, Text) {
  nodes = [
    node("a", none, a, 1),
    node("b", "a", b, 3),
    node("c", "b", c, 2),
    node("d", "a", d, none),
  ]
  plan = start(nodes).plan()
  (plan.steps[0].branch, written_cost(plan))
}

test "a trace of likelihood for just the zeros can change the plan" {
  expect opening(3_000_000, 1_000_000, 1_000_000, 0) == ("c", "4.40")
  expect opening(3_000_000, 1_000_000, 1_000_000, 1) == ("b", "3.80")
  expect opening(3_000_001, 1_000_001, 1_000_001, 1) == ("c", "4.40")
}

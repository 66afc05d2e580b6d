// Which question is asked first, and how ties fall.
import locate { Node, Step }
import ./helpers { asks, branches_of, proposed, start, written_cost }
import ./samples { Scale, Sketch, heading, house, node }

test "a node that's certain to be the target is asked about first" {
  unlikely = List.filled_by(999, i => node("n{i}", "root", 0))
  plan = start([node("root", none, 0)] + unlikely + [node("certain", "root", 100)]).plan()
  expect plan.steps[0].branch == "certain" and plan.expected_cost == 1.0
}

test "of the two parts under an impossible node, the likelier is asked about first" {
  plan = start([node("lamp", none, 0), node("fuse", "lamp", 1), node("bulb", "lamp", 3)]).plan()
  expect plan.steps[0].branch == "bulb" and plan.expected_cost == 1.25
}

test "free questions come first, and the one that divides the likelihood better leads" {
  parts = [node("a", "top", 5, 1), node("b", "top", 1, 0), node("c", "top", 4, 0)]
  search = start([heading("top", none)] + parts)
  expect branches_of(search.plan()) == ["c", "b"]
  expect written_cost(search.plan()) == "0.00"
}

// This is the README's example of a plan that costs several times the cheapest.
test "a dear part that's nearly always at fault isn't asked about, but may be answered first" {
  others = List.filled_by(10, i => node("p{1 << i}", "top", 1 << i, 10))
  var search = start([heading("top", none), node("main", "top", 102_400, 21)] + others)
  expect proposed(search) == "p512"
  plan = search.plan()
  expect plan.steps.size == 10 and plan.steps.all(step => step.branch != "main")
  expect written_cost(plan) == "99.21"

  search.answer("main", false)
  rest = search.plan()
  expect written_cost(rest) == "19.89"
  expect (21.0 + rest.expected_cost * 1023.0 / 103_423.0).to_fixed(2) == "21.20"
}

test "the units of likelihood and cost don't change what a plan asks" (
  sketch: Sketch,
  scale: Scale,
) {
  nodes = sketch.nodes()
  small = start(nodes).plan()
  large = start(scale.apply(nodes)).plan()
  expect large.start == small.start
  expect large.steps.map(step => Step { ..step, cost: 0 })
    == small.steps.map(step => Step { ..step, cost: 0 })
}

test "a difference of one between the largest numbers decides the question" {
  third = Int.max_value() / 3
  most = Int.max_value()
  root = node("root", none, third)
  a = node("a", "root", third, most)
  expect proposed(start([root, a, node("b", "root", third, most)])) == "a"
  expect proposed(start([root, a, node("b", "root", third + 1, most)])) == "b"
  expect proposed(start([root, a, node("b", "root", third, most - 1)])) == "b"
}

test "an exact tie between different large numbers goes by the counts, and then by tree order" {
  // Both are worth the same, since 1 * 9 / 9 == 5 * 5 / 25.
  unit = each(1, 1 << 30, 1 << 53, Int.max_value() / 25)
  root = node("root", none, 4 * unit)
  a = node("a", "root", unit, 9 * unit)
  b = node("b", "root", 5 * unit, 25 * unit)
  expect proposed(start([root, b, a])) == "a"

  // These are worth the same too, but the likelier one is expected to rule out more candidates.
  c = node("c", "root", 3 * unit, 7 * unit)
  d = node("d", "root", 7 * unit, 7 * unit)
  bare = node("root", none, 0)
  expect proposed(start([bare, c, d])) == "d" and proposed(start([bare, d, c])) == "d"

  // Where nothing else differs, the first one wins.
  twin = Node { ..d, name: "twin" }
  expect proposed(start([bare, twin, d])) == "twin" and proposed(start([bare, d, twin])) == "d"
}

test "a heading wins a tie if it's the first in tree order" {
  expect start(house(4, 4, 4)).next() == asks("kitchen", 4, yes: (1, 3), no: (1, 1))
}

test "with no likelihoods to go by, a chain is cut in half each time" {
  chain =
    List.filled_by(8, i => if i == 0 { node("n0", none, 0) } else { node("n{i}", "n{i - 1}", 0) })
  expect start(chain).plan().expected_cost == 3.0
}

// No candidate's likelihood here is 0, and each is a trillion times what it was, give or take a
// trace.
fn with_a_trace_each(nodes: [Node]) -> List<Node> {
  nodes.map(each => Node {
    ..each,
    likelihood: if each.is_heading { 0 } else { each.likelihood * 1_000_000_000_000 + 1 },
  })
}

test "ties fall as if the same trace of likelihood were added to every candidate" (sketch: Sketch) {
  nodes = sketch.nodes()
  expect start(nodes).plan().steps == start(with_a_trace_each(nodes)).plan().steps
}

// Returns the first question and the expected cost, for these likelihoods.
fn opening(a: Int, b: Int, c: Int, d: Int) -> (Text, Text) {
  nodes = [
    node("a", none, a, 1),
    node("b", "a", b, 3),
    node("c", "b", c, 2),
    node("d", "a", d, none),
  ]
  plan = start(nodes).plan()
  (plan.steps[0].branch, written_cost(plan))
}

test "a trace of likelihood for just the zeros can change the plan" {
  expect opening(3_000_000, 1_000_000, 1_000_000, 0) == ("c", "4.40")
  expect opening(3_000_000, 1_000_000, 1_000_000, 1) == ("b", "3.80")
  expect opening(3_000_001, 1_000_001, 1_000_001, 1) == ("c", "4.40")
}

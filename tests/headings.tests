// Small machines whose inner nodes only group their parts.
import locate { Node, Search, Step }
import ./helpers { asks, branches_of, start, written_cost, yes_to }
import ./samples { heading, lamp, lamp_parts, node, pump }

test "once the seal is cleared, the motor is found without a test" {
  var search = start(pump())
  expect search.candidates() == ["seal", "motor"]
  expect search.plan().steps
    == [Step { branch: "seal", cost: 5, if_yes: :found("seal"), if_no: :found("motor") }]
  expect written_cost(search.plan()) == "5.00"

  search.answer("seal", false)
  expect search.answer("motor", false) fails :contradiction("motor")
  expect search.next() == :found("motor")
}

test "a likelihood of 0 doesn't make a node a heading" {
  var nodes = pump()
  nodes[0].is_heading = false
  expect start(nodes).plan().steps.size == 2 and written_cost(start(nodes).plan()) == "11.00"
}

fn house(kitchen: Int = 1, kettle: Int = 20, boiler: Int = 8) -> List<Node> {
  [
    heading("house", none),
    heading("kitchen", "house", kitchen),
    node("boiler", "house", 1, boiler),
    heading("attic", "house", 0),
    node("kettle", "kitchen", 3, kettle),
  ]
}

test "skipping a question leaves the others that divide the candidates in the same way" {
  var search = start(house())
  expect search.next() == asks("kitchen", 1, yes: (1, 3), no: (1, 1))
  search.skip("kitchen")
  expect search.next() == asks("boiler", 8, yes: (1, 1), no: (1, 3))
  search.skip("boiler")
  expect search.next() == asks("kettle", 20, yes: (1, 3), no: (1, 1))
  search.skip("kettle")
  expect search.next() == :undecided(["kettle", "boiler"])
}

test "the target can't be under a heading that has nothing under it" {
  var search = start(house())
  before = search.next()
  expect search.answer("attic", true) fails :contradiction("attic")
  search.answer("attic", false)
  expect search.candidates() == ["kettle", "boiler"] and search.next() == before
}

test "a heading wins a tie if it's the first in tree order" {
  expect start(house(4, 4, 4)).next() == asks("kitchen", 4, yes: (1, 3), no: (1, 1))
}

test "a plan still asks about a node that's ruled out, but never finds it" {
  var search = start(lamp())
  expect written_cost(search.plan()) == "4.00"
  expect search.plan().steps.any(step => step.if_no == :undecided(["supply", "cord"]))

  search.rule_out("supply")
  expect search.candidates() == ["fuse", "cord", "bulb"]
  expect search.next() == asks("supply", 2, yes: (2, 4), no: (1, 5))
  plan = search.plan()
  expect plan.steps == [
    Step { branch: "supply", cost: 2, if_yes: :step(1), if_no: :found("bulb") },
    Step { branch: "fuse", cost: 4, if_yes: :found("fuse"), if_no: :found("cord") },
  ]

  expect (plan.expected_cost - 34.0 / 9.0).abs() < 1e-12
  expect plan.text().ends_with("Expected cost: 3.78")
  expect Search.new(search.tree).candidates() == lamp_parts
}

test "any node in the tree can be ruled out, except for the last candidate" {
  var search = start(lamp())
  search.rule_out("supply")
  search.answer("supply", true)
  for name in ["supply", "lamp", "bulb"] {
    search.rule_out(name)
    expect search.candidates() == ["fuse", "cord"]
  }

  expect search.rule_out("plug") fails :unknown_branch("plug")
  search.rule_out("fuse")
  expect search.next() == :found("cord")
  expect search.rule_out("cord") fails :last_candidate("cord")
  search.rule_out("fuse")
  expect search.next() == :found("cord")
}

test "with no likelihoods to go by, only the candidates are equally likely" {
  parts = [node("a", "box", 0, 1), node("b", "box", 0, 2), node("c", "box", 0, none)]
  plan = start([heading("box", none)] + parts).plan()
  expect plan.steps == [
    Step { branch: "a", cost: 1, if_yes: :found("a"), if_no: :step(1) },
    Step { branch: "b", cost: 2, if_yes: :found("b"), if_no: :found("c") },
  ]

  expect (plan.expected_cost - 7.0 / 3.0).abs() < 1e-12
  expect plan.text().ends_with("Expected cost: 2.33")
}

test "a skip is accepted even if the question can't be asked, or was skipped already" {
  var search = start(lamp())
  plan = search.plan()
  search.skip("cord")
  search.skip("lamp")
  expect search.plan() == plan

  search.skip("supply")
  search.skip("supply")
  expect branches_of(search.plan()) == ["bulb", "fuse"]
  expect written_cost(search.plan()) == "5.00"
}

test "an answer about the root is refused if it's no, and tells us nothing if it's yes" {
  var search = start(lamp())
  expect search.answer("lamp", false) fails :contradiction("lamp")
  search.answer("lamp", true)
  expect search.candidates() == lamp_parts
  expect search.take_back() == yes_to("lamp")
  expect search.take_back() fails :no_answer
}

test "free questions come first, and the one that divides the likelihood better leads" {
  parts = [node("a", "top", 5, 1), node("b", "top", 1, 0), node("c", "top", 4, 0)]
  search = start([heading("top", none)] + parts)
  expect branches_of(search.plan()) == ["c", "b"]
  expect written_cost(search.plan()) == "0.00"
}

// One in forty is too few to be swept away, so the search has to pass over it in every call.
test "one part that's ruled out among many is never counted" {
  parts = List.filled_by(40, row => node("p{row + 1}", "top", row + 1))
  var search = start([heading("top", none)] + parts)
  search.rule_out("p40")
  expect search.answer("p40", true) fails :contradiction("p40")
  question = asks("p39", 1, yes: (1, 39), no: (38, 741))
  plan = search.plan()
  expect search.next() == question and plan.steps.size == 38 and written_cost(plan) == "13.67"

  search.answer("p39", false)
  expect search.next() == asks("p38", 1, yes: (1, 38), no: (37, 703))
  search.take_back()
  expect search.next() == question and search.plan() == plan
}

test "a question about a ruled-out node can find the one candidate that's left under it" {
  var search = start(lamp())
  search.rule_out("supply")
  search.rule_out("fuse")
  expect search.plan().steps
    == [Step { branch: "supply", cost: 2, if_yes: :found("cord"), if_no: :found("bulb") }]
  expect written_cost(search.plan()) == "2.00"
}

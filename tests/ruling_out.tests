// Ruling out one node, and what that does to questions, answers, plans and taking back.
import locate { Search, Step }
import ./helpers { asks, start, written_cost, yes_to }
import ./samples { heading, lamp, lamp_as_part, lamp_parts, node }

test "ruling out a node keeps those under it, and its question" {
  var search = start(lamp_as_part())
  search.rule_out("supply")
  expect search.candidates() == ["lamp", "fuse", "cord", "bulb"]
  expect search.next() == asks("supply", 2, yes: (2, 4), no: (2, 5))
}

test "any node in the tree can be ruled out, except for the last candidate" {
  var search = start(lamp())
  search.rule_out("supply")
  search.answer("supply", true)
  for name in ["supply", "lamp", "bulb"] {
    search.rule_out(name)
    expect search.candidates() == ["fuse", "cord"]
  }

  expect search.rule_out("plug") fails :unknown_branch("plug")
  search.rule_out("fuse")
  expect search.next() == :found("cord")
  expect search.rule_out("cord") fails :last_candidate("cord")
  search.rule_out("fuse")
  expect search.next() == :found("cord")
}

test "ruling out a node affects no other search on the tree" {
  var search = start(lamp_as_part())
  earlier = search
  search.rule_out("supply")
  expect earlier.candidates().has("supply") and Search.new(search.tree).candidates().has("supply")
}

test "an answer that only a ruled-out node agrees with is refused" {
  var search = start(lamp_as_part())
  search.rule_out("bulb")
  expect search.answer("bulb", true) fails :contradiction("bulb")
  expect search.candidates() == ["lamp", "supply", "fuse", "cord"]
}

test "a plan still asks about a node that's ruled out, but never finds it" {
  var search = start(lamp())
  expect written_cost(search.plan()) == "4.00"
  expect search.plan().steps.any(step => step.if_no == :undecided(["supply", "cord"]))

  search.rule_out("supply")
  expect search.candidates() == ["fuse", "cord", "bulb"]
  expect search.next() == asks("supply", 2, yes: (2, 4), no: (1, 5))
  plan = search.plan()
  expect plan.steps == [
    Step { branch: "supply", cost: 2, if_yes: :step(1), if_no: :found("bulb") },
    Step { branch: "fuse", cost: 4, if_yes: :found("fuse"), if_no: :found("cord") },
  ]

  expect (plan.expected_cost - 34.0 / 9.0).abs() < 1e-12
  expect plan.text().ends_with("Expected cost: 3.78")
  expect Search.new(search.tree).candidates() == lamp_parts
}

test "a question about a ruled-out node can find the one candidate that's left under it" {
  var search = start(lamp())
  search.rule_out("supply")
  search.rule_out("fuse")
  expect search.plan().steps
    == [Step { branch: "supply", cost: 2, if_yes: :found("cord"), if_no: :found("bulb") }]
  expect written_cost(search.plan()) == "2.00"
}

test "once all the likelihood is ruled out, the candidates that are left are equally likely" {
  var search = start([node("a", none, 9), node("b", "a", 0), node("c", "a", 0), node("d", "a", 0)])
  search.rule_out("a")
  expect (search.plan().expected_cost - 5.0 / 3.0).abs() < 1e-12
}

// One in forty is too few to be swept away, so the search has to pass over it in every call.
test "one part that's ruled out among many is never counted" {
  parts = List.filled_by(40, row => node("p{row + 1}", "top", row + 1))
  var search = start([heading("top", none)] + parts)
  search.rule_out("p40")
  expect search.answer("p40", true) fails :contradiction("p40")
  question = asks("p39", 1, yes: (1, 39), no: (38, 741))
  plan = search.plan()
  expect search.next() == question and plan.steps.size == 38 and written_cost(plan) == "13.67"

  search.answer("p39", false)
  expect search.next() == asks("p38", 1, yes: (1, 38), no: (37, 703))
  search.take_back()
  expect search.next() == question and search.plan() == plan
}

test "a node that was ruled out after an answer stays out, even if that answer had dropped it" {
  name = each("supply", "fuse", "cord", "bulb")
  var search = start(lamp())
  search.answer("supply", true)
  search.rule_out(name)
  expect search.take_back() == yes_to("supply")
  expect search.candidates() == lamp_parts.filter(other => other != name)
  expect search.take_back() fails :no_answer
}

test "a refused ruling out doesn't keep the node from coming back later" {
  var search = start(lamp())
  search.answer("bulb", true)
  expect search.rule_out("bulb") fails :last_candidate("bulb")
  search.take_back()
  search.answer("bulb", false)
  search.take_back()
  expect search.candidates() == lamp_parts
}

test "a node that's ruled out while an answer has dropped it isn't counted once that's taken back" {
  var search = start(lamp())
  search.answer("supply", false)
  search.rule_out("fuse")
  expect search.rule_out("bulb") fails :last_candidate("bulb")
  search.take_back()
  expect search.candidates() == ["supply", "cord", "bulb"]

  for name in ["supply", "supply", "cord"] { search.rule_out(name) }
  expect search.rule_out("bulb") fails :last_candidate("bulb")
  expect search.answer("supply", true) fails :contradiction("supply")
  expect search.next() == :found("bulb")
}

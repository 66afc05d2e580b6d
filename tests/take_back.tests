// Taking back answers about a lamp.
import ./helpers { asks, branches_of, no_to, proposed, start, written_cost, yes_to }
import ./samples { lamp, lamp_parts }

test "a wrong answer is taken back, and the right one is then accepted" {
  var search = start(lamp())
  plan = search.plan()
  search.answer("supply", false)
  expect search.next() == :found("bulb")
  expect search.answer("supply", true) fails :contradiction("supply")

  expect search.take_back() == no_to("supply")
  expect search.candidates() == lamp_parts
  expect search.next() == asks("supply", 2, yes: (3, 5), no: (1, 5))
  expect search.plan() == plan and plan.steps.size == 2 and written_cost(plan) == "4.00"

  search.answer("supply", true)
  expect proposed(search) == "fuse"
}

test "answers are taken back from the last to the first, even once it's undecided" {
  var search = start(lamp())
  search.answer("supply", true)
  search.answer("fuse", false)
  expect search.next() == :undecided(["supply", "cord"])

  expect search.take_back() == no_to("fuse")
  expect search.candidates() == ["supply", "fuse", "cord"] and proposed(search) == "fuse"
  expect search.take_back() == yes_to("supply")
  expect search.candidates() == lamp_parts
  expect search.take_back() fails :no_answer
  expect search.candidates() == lamp_parts
}

test "a new search has no answer to take back" {
  var search = start(lamp())
  expect search.take_back() fails :no_answer
  expect proposed(search) == "supply"
}

test "a refused answer doesn't count" {
  var search = start(lamp())
  search.answer("supply", true)
  expect search.answer("bulb", true) fails :contradiction("bulb")
  expect search.answer("plug", false) fails :unknown_branch("plug")
  expect search.take_back() == yes_to("supply")
  expect search.take_back() fails :no_answer
}

test "an answer that told us nothing new counts" {
  var search = start(lamp())
  search.answer("supply", true)
  search.answer("bulb", false)
  expect search.take_back() == no_to("bulb")
  expect search.candidates() == ["supply", "fuse", "cord"]
}

test "answers to questions that weren't proposed count, and others can follow a taking back" {
  var search = start(lamp())
  search.answer("cord", false)
  search.answer("bulb", false)
  expect search.candidates() == ["supply", "fuse"]
  search.take_back()
  expect search.candidates() == ["supply", "fuse", "bulb"]

  search.answer("fuse", true)
  expect search.next() == :found("fuse")
  expect search.take_back() == yes_to("fuse")
  expect search.take_back() == no_to("cord")
  expect search.candidates() == lamp_parts
}

test "a copy takes back an earlier answer, and the original keeps its own" {
  var search = start(lamp())
  search.answer("supply", true)
  var other = copy search
  expect other.take_back() == yes_to("supply")
  expect other.candidates() == lamp_parts and search.candidates() == ["supply", "fuse", "cord"]
  expect search.take_back() == yes_to("supply")
}

test "a question that was skipped after an answer stays skipped" {
  var search = start(lamp())
  search.answer("supply", true)
  search.skip("supply")
  expect search.take_back() == yes_to("supply")
  expect search.candidates() == lamp_parts and proposed(search) == "bulb"
  expect search.plan().steps.all(step => step.branch != "supply")
  expect search.take_back() fails :no_answer
}

test "a skip that outlasts an answer changes the plan" {
  var search = start(lamp())
  search.answer("supply", true)
  search.skip("fuse")
  search.take_back()
  plan = search.plan()
  expect branches_of(plan) == ["supply"]
  expect written_cost(plan) == "2.00"
}

test "a node that was ruled out after an answer stays out, even if that answer had dropped it" {
  name = each("supply", "fuse", "cord", "bulb")
  var search = start(lamp())
  search.answer("supply", true)
  search.rule_out(name)
  expect search.take_back() == yes_to("supply")
  expect search.candidates() == lamp_parts.filter(other => other != name)
  expect search.take_back() fails :no_answer
}

test "a refused ruling out doesn't keep the node from coming back later" {
  var search = start(lamp())
  search.answer("bulb", true)
  expect search.rule_out("bulb") fails :last_candidate("bulb")
  search.take_back()
  search.answer("bulb", false)
  search.take_back()
  expect search.candidates() == lamp_parts
}

test "a node that's ruled out while an answer has dropped it isn't counted once that's taken back" {
  var search = start(lamp())
  search.answer("supply", false)
  search.rule_out("fuse")
  expect search.rule_out("bulb") fails :last_candidate("bulb")
  search.take_back()
  expect search.candidates() == ["supply", "cord", "bulb"]

  for name in ["supply", "supply", "cord"] { search.rule_out(name) }
  expect search.rule_out("bulb") fails :last_candidate("bulb")
  expect search.answer("supply", true) fails :contradiction("supply")
  expect search.next() == :found("bulb")
}

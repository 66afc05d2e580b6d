// Skipping a question, and what that does to later questions, plans and taking back.
import ./helpers { asks, branches_of, proposed, start, written_cost, yes_to }
import ./samples { house, lamp, lamp_as_part, lamp_parts }

test "a skipped question isn't asked again, even when it's the only one that would help" {
  var search = start(lamp_as_part())
  search.skip("supply")
  expect search.candidates().size == 5 and proposed(search) == "bulb"
  search.answer("bulb", false)
  expect proposed(search) == "fuse"
  search.answer("fuse", false)
  expect search.next() == :undecided(["lamp", "supply", "cord"])

  search.answer("supply", false)
  expect search.next() == :found("lamp")
}

test "only a node in the tree can be skipped" {
  var search = start(lamp_as_part())
  expect search.skip("shade") fails :unknown_branch("shade")
}

test "a skip is accepted even if the question can't be asked, or was skipped already" {
  var search = start(lamp())
  plan = search.plan()
  search.skip("cord")
  search.skip("lamp")
  expect search.plan() == plan

  search.skip("supply")
  search.skip("supply")
  expect branches_of(search.plan()) == ["bulb", "fuse"]
  expect written_cost(search.plan()) == "5.00"
}

test "skipping a question leaves the others that divide the candidates in the same way" {
  var search = start(house())
  expect search.next() == asks("kitchen", 1, yes: (1, 3), no: (1, 1))
  search.skip("kitchen")
  expect search.next() == asks("boiler", 8, yes: (1, 1), no: (1, 3))
  search.skip("boiler")
  expect search.next() == asks("kettle", 20, yes: (1, 3), no: (1, 1))
  search.skip("kettle")
  expect search.next() == :undecided(["kettle", "boiler"])
}

test "a question that was skipped after an answer stays skipped" {
  var search = start(lamp())
  search.answer("supply", true)
  search.skip("supply")
  expect search.take_back() == yes_to("supply")
  expect search.candidates() == lamp_parts and proposed(search) == "bulb"
  expect search.plan().steps.all(step => step.branch != "supply")
  expect search.take_back() fails :no_answer
}

test "a skip that outlasts an answer changes the plan" {
  var search = start(lamp())
  search.answer("supply", true)
  search.skip("fuse")
  search.take_back()
  plan = search.plan()
  expect branches_of(plan) == ["supply"]
  expect written_cost(plan) == "2.00"
}

// Taking back answers. ruling_out.tests and skipping.tests have what outlasts that.
import locate { Search }
import ./helpers { asks, no_to, picked_name, proposed, start, written_cost, yes_to }
import ./samples { Sketch, lamp, lamp_parts }

test "a wrong answer is taken back, and the right one is then accepted" {
  var search = start(lamp())
  plan = search.plan()
  search.answer("supply", false)
  expect search.next() == :found("bulb")
  expect search.answer("supply", true) fails :contradiction("supply")

  expect search.take_back() == no_to("supply")
  expect search.candidates() == lamp_parts
  expect search.next() == asks("supply", 2, yes: (3, 5), no: (1, 5))
  expect search.plan() == plan and plan.steps.size == 2 and written_cost(plan) == "4.00"

  search.answer("supply", true)
  expect proposed(search) == "fuse"
}

test "answers are taken back from the last to the first, even once it's undecided" {
  var search = start(lamp())
  search.answer("supply", true)
  search.answer("fuse", false)
  expect search.next() == :undecided(["supply", "cord"])

  expect search.take_back() == no_to("fuse")
  expect search.candidates() == ["supply", "fuse", "cord"] and proposed(search) == "fuse"
  expect search.take_back() == yes_to("supply")
  expect search.candidates() == lamp_parts
  expect search.take_back() fails :no_answer
  expect search.candidates() == lamp_parts
}

test "a new search has no answer to take back" {
  var search = start(lamp())
  expect search.take_back() fails :no_answer
  expect proposed(search) == "supply"
}

test "a refused answer doesn't count" {
  var search = start(lamp())
  search.answer("supply", true)
  expect search.answer("bulb", true) fails :contradiction("bulb")
  expect search.answer("plug", false) fails :unknown_branch("plug")
  expect search.take_back() == yes_to("supply")
  expect search.take_back() fails :no_answer
}

test "an answer that told us nothing new counts" {
  var search = start(lamp())
  search.answer("supply", true)
  search.answer("bulb", false)
  expect search.take_back() == no_to("bulb")
  expect search.candidates() == ["supply", "fuse", "cord"]
}

test "an answer about the root is refused if it's no, and tells us nothing if it's yes" {
  var search = start(lamp())
  expect search.answer("lamp", false) fails :contradiction("lamp")
  search.answer("lamp", true)
  expect search.candidates() == lamp_parts
  expect search.take_back() == yes_to("lamp")
  expect search.take_back() fails :no_answer
}

test "answers to questions that weren't proposed count, and others can follow a taking back" {
  var search = start(lamp())
  search.answer("cord", false)
  search.answer("bulb", false)
  expect search.candidates() == ["supply", "fuse"]
  search.take_back()
  expect search.candidates() == ["supply", "fuse", "bulb"]

  search.answer("fuse", true)
  expect search.next() == :found("fuse")
  expect search.take_back() == yes_to("fuse")
  expect search.take_back() == no_to("cord")
  expect search.candidates() == lamp_parts
}

test "a copy takes back an earlier answer, and the original keeps its own" {
  var search = start(lamp())
  search.answer("supply", true)
  var other = copy search
  expect other.take_back() == yes_to("supply")
  expect other.candidates() == lamp_parts and search.candidates() == ["supply", "fuse", "cord"]
  expect search.take_back() == yes_to("supply")
}

test "taking back answers retraces the search" (sketch: Sketch, answers: List<(u8, Bool)>) {
  nodes = sketch.nodes()
  var search = start(nodes), earlier = List<Search>()
  for (pick, is_under) in answers {
    before = search
    search.answer(picked_name(nodes, pick), is_under) catch :contradiction(_) { continue }
    earlier.push(before)
  }

  for before in reverse earlier {
    search.take_back()
    expect search.candidates() == before.candidates()
    expect search.next() == before.next() and search.plan() == before.plan()
  }

  expect search.take_back() fails :no_answer
}

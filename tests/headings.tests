// Small machines whose inner nodes only group their parts.
import locate { Step }
import ./helpers { asks, branches_of, start, written_cost }
import ./samples { heading, house, node, pump }

test "once the seal is cleared, the motor is found without a test" {
  var search = start(pump())
  expect search.candidates() == ["seal", "motor"]
  expect search.plan().steps
    == [Step { branch: "seal", cost: 5, if_yes: :found("seal"), if_no: :found("motor") }]
  expect written_cost(search.plan()) == "5.00"

  search.answer("seal", false)
  expect search.answer("motor", false) fails :contradiction("motor")
  expect search.next() == :found("motor")
}

test "a likelihood of 0 doesn't make a node a heading" {
  var nodes = pump()
  nodes[0].is_heading = false
  expect start(nodes).plan().steps.size == 2 and written_cost(start(nodes).plan()) == "11.00"
}

test "the target can't be under a heading that has nothing under it" {
  var search = start(house())
  before = search.next()
  expect search.answer("attic", true) fails :contradiction("attic")
  search.answer("attic", false)
  expect search.candidates() == ["kettle", "boiler"] and search.next() == before
}

test "a heading wins a tie if it's the first in tree order" {
  expect start(house(4, 4, 4)).next() == asks("kitchen", 4, yes: (1, 3), no: (1, 1))
}

test "with no likelihoods to go by, only the candidates are equally likely" {
  parts = [node("a", "box", 0, 1), node("b", "box", 0, 2), node("c", "box", 0, none)]
  plan = start([heading("box", none)] + parts).plan()
  expect plan.steps == [
    Step { branch: "a", cost: 1, if_yes: :found("a"), if_no: :step(1) },
    Step { branch: "b", cost: 2, if_yes: :found("b"), if_no: :found("c") },
  ]

  expect (plan.expected_cost - 7.0 / 3.0).abs() < 1e-12
  expect plan.text().ends_with("Expected cost: 2.33")
}

test "free questions come first, and the one that divides the likelihood better leads" {
  parts = [node("a", "top", 5, 1), node("b", "top", 1, 0), node("c", "top", 4, 0)]
  search = start([heading("top", none)] + parts)
  expect branches_of(search.plan()) == ["c", "b"]
  expect written_cost(search.plan()) == "0.00"
}

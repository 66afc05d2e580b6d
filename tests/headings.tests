// Small machines whose inner nodes only group their parts.
import locate { Step }
import ./helpers { start, written_cost }
import ./samples { house, pump }

test "once the seal is cleared, the motor is found without a test" {
  var search = start(pump())
  expect search.candidates() == ["seal", "motor"]
  expect search.plan().steps
    == [Step { branch: "seal", cost: 5, if_yes: :found("seal"), if_no: :found("motor") }]
  expect written_cost(search.plan()) == "5.00"

  search.answer("seal", false)
  expect search.answer("motor", false) fails :contradiction("motor")
  expect search.next() == :found("motor")
}

test "a likelihood of 0 doesn't make a node a heading" {
  var nodes = pump()
  nodes[0].is_heading = false
  expect start(nodes).plan().steps.size == 2 and written_cost(start(nodes).plan()) == "11.00"
}

test "the target can't be under a heading that has nothing under it" {
  var search = start(house())
  before = search.next()
  expect search.answer("attic", true) fails :contradiction("attic")
  search.answer("attic", false)
  expect search.candidates() == ["kettle", "boiler"] and search.next() == before
}

// Writes plans as JSON, as a program that imports the package would.
import json
import locate { Plan }
import ./helpers { start }
import ./samples { LargeSketch, lamp, node, with_ending }

test "a whole plan is written as JSON" {
  expect json.encode(start(lamp()).plan())
    == `{"start":{"step":0},"steps":[`
      + `{"branch":"supply","cost":2,"if_yes":{"step":1},"if_no":{"found":"bulb"}},`
      + `{"branch":"fuse","cost":4,"if_yes":{"found":"fuse"},`
      + `"if_no":{"undecided":["supply","cord"]}}],"expected_cost":4}`
}

test "a plan with nothing to ask has its outcome as its start" {
  var search = start(lamp())
  search.answer("supply", true)
  search.answer("fuse", false)
  expect json.encode(search.plan())
    == `{"start":{"undecided":["supply","cord"]},"steps":[],"expected_cost":0}`

  search.rule_out("supply")
  expect json.encode(search.plan()) == `{"start":{"found":"cord"},"steps":[],"expected_cost":0}`
}

test "a name is escaped only as far as JSON requires" {
  expect json.encode(start([node("a\u{202e}\n", none)]).plan())
    == `{"start":{"found":"` + "a\u{202e}" + `\n"},"steps":[],"expected_cost":0}`
}

test "a start that a caller has moved is written as it is" {
  plan = Plan { ..start(lamp()).plan(), start: :step(1) }
  expect json.encode(plan).starts_with(`{"start":{"step":1},`)
}

test "a plan's JSON loses nothing, whatever its names and numbers" (
  sketch: LargeSketch,
  ending: Text,
) {
  plan = start(with_ending(sketch.nodes(), ending)).plan()
  expect json.decode_strict<Plan>(json.encode(plan)) == plan
}

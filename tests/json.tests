// Writes plans as JSON, as a program that imports the package would.
import json
import ./samples { lamp_as_heading, start }

test "a whole plan is written as JSON" {
  expect json.encode(start(lamp_as_heading()).plan())
    == `{"start":{"step":0},"steps":[`
      + `{"branch":"supply","cost":2,"if_yes":{"step":1},"if_no":{"found":"bulb"}},`
      + `{"branch":"fuse","cost":4,"if_yes":{"found":"fuse"},`
      + `"if_no":{"undecided":["supply","cord"]}}],"expected_cost":4}`
}

// A plan's text, and how it and the errors write a name.
import json
import locate { Lead, Plan, SearchError, Step, TreeError }
import ./helpers { start }
import ./samples { LargeSketch, lamp, lamp_as_part, node, with_ending }

// These read a plan's text back as a technician would, to check that it says what the plan does.

fn read_lead(text: Str) -> Lead {
  if text.strip_prefix("go to ") is some(number) {
    return :step((number.to_int() else panic("no step's number in: {text}")) - 1)
  }

  if text.strip_prefix("it's one of ") is some(names) {
    return :undecided(json.decode<List<Text>>("[{names}]"))
  }

  :found(json.decode<Text>(after(text, "it's ")))
}

fn after(line: Str, prefix: Str) -> Text {
  line.strip_prefix(prefix) else panic("expected {prefix} in: {line}")
}

fn read_step(number: Int, lines: [Str]) -> Step {
  question = after(lines[0], "{number}. Is it at or under ")
  (before, cost) = question.cut_last(' ')
  Step {
    branch: json.decode<Text>(before.strip_suffix("? (cost") else panic("no cost in: {question}")),
    cost: cost?.strip_suffix(")")?.to_int() else panic("no cost in: {question}"),
    if_yes: read_lead(after(lines[1], "   yes: ")),
    if_no: read_lead(after(lines[2], "   no: ")),
  }
}

test "the written plan reads back as the same plan, whatever the names" (
  sketch: LargeSketch,
  other: Text,
) {
  for ending in [other, `", "n1`, "\n   no: go to 1\r\n", `"? (cost 0) \`] {
    plan = start(with_ending(sketch.nodes(), ending)).plan()
    text = plan.text()
    lines = text.lines()
    body = lines[..lines.size - 1]
    if plan.steps.is_empty() {
      expect body.size == 1 and read_lead(after(body[0], "Nothing to ask: ")) == plan.start
    } else {
      // The text doesn't say where to start, so that has to be the first question.
      expect plan.start == :step(0) and body.size == 3 * plan.steps.size
      for at, step in plan.steps { expect read_step(at + 1, body[3 * at..]) == step }
    }

    cost = after(lines[lines.size - 1], "Expected cost: ").to_float() else panic("no expected cost")
    expect (cost - plan.expected_cost).abs() <= 0.005 + plan.expected_cost * 1e-15
  }
}

test "a plan is written out as numbered questions" {
  expect "{start(lamp_as_part()).plan()}" == """
    1. Is it at or under "supply"? (cost 2)
       yes: go to 2
       no: go to 3
    2. Is it at or under "fuse"? (cost 4)
       yes: it's "fuse"
       no: it's one of "supply", "cord"
    3. Is it at or under "bulb"? (cost 3)
       yes: it's "bulb"
       no: it's "lamp"
    Expected cost: 5.50
    """
}

test "a plan with nothing to ask gives its outcome" {
  var search = start(lamp())
  search.answer("supply", true)
  search.answer("fuse", false)
  expect search.plan().text().lines()
    == [`Nothing to ask: it's one of "supply", "cord"`, "Expected cost: 0.00"]
}

test "a plan that was built by hand can be written out, whatever its numbers" {
  step = Step { branch: "a", cost: 1, if_yes: :step(Int.max_value()), if_no: :found("b") }
  plan = Plan { start: :step(0), steps: [step], expected_cost: 1.0 }
  expect plan.text().lines()[1] == "   yes: go to 9223372036854775808"
}

test "the text doesn't show that a caller has moved the start" {
  plan = start(lamp()).plan()
  expect Plan { ..plan, start: :step(1) }.text() == plan.text()
}

test "a name can't add a line to the written plan" {
  plan = start([node("a\n\"b", none)]).plan()
  expect plan.text().lines() == [`Nothing to ask: it's "a\n\"b"`, "Expected cost: 0.00"]
}

test "a name that's found is escaped, whether or not JSON requires it" {
  expect start([node("a\u{202e}\n", none)]).plan().text().lines()[0]
    == `Nothing to ask: it's "a\u202e\n"`
}

test "a name can't break a line, clear the screen or reverse the cost that follows it" {
  plan = start([node("a", none), node("b\u{2028}\u{9b}2J\u{202e}", "a", 1, 19)]).plan()
  expect plan.text().lines()[0] == `1. Is it at or under "b\u2028\u009b2J\u202e"? (cost 19)`
}

test "a name can't add a line to an error" {
  error = SearchError.unknown_branch("a\"\nb")
  expect "{error}" == `"a\"\nb" isn't in the tree`
}

// Each way that the package has of writing a name, on one line.
fn lines_about(name: Str) -> List<Text> {
  tree_errors: List<TreeError> = [
    :duplicate_name(name),
    :unknown_parent(name),
    :second_root(name),
    :cycle(name),
    :negative_likelihood(name),
    :negative_cost(name),
    :heading_with_likelihood(name),
  ]

  search_errors: List<SearchError> = [
    :unknown_branch(name),
    :contradiction(name),
    :last_candidate(name),
  ]
  step = Step { branch: name, cost: 1, if_yes: :found(name), if_no: :undecided([name]) }
  plan = Plan { start: :step(0), steps: [step], expected_cost: 1.0 }.text()
  tree_errors.map(error => "{error}")
    + search_errors.map(error => "{error}")
    + plan.lines().first_items(3).map(line => "{line}")
}

fn check_is_shown_safely(name: Str) {
  for line in lines_about(name) {
    expect not line.char_list().any(char => char.is_unsafe_to_print())
    opening = line.find('"') else panic("no name in: {line}")
    closing = line.find_last('"') else panic("no name in: {line}")
    expect json.decode<Text>(line[opening..closing + 1]) == name
  }
}

test "any name is written so that it's safe to print, and reads back" (name: Text) {
  check_is_shown_safely(name)
}

test "so is a name that has every character that's unsafe to print" {
  var name = `"\`
  for code in 0..=0x10ffff {
    if Char.of(u32(code)) is some(char) and char.is_unsafe_to_print() { name.push_char(char) }
  }

  check_is_shown_safely(name)
}

import locate { Node, Question, Search, Side }
import ./model { Model }
import ./samples { Sketch, lamp, node, start }

fn proposed(search: Search) -> Text? {
  if search.next() is :ask(question) { question.branch } else { none }
}

test "answers narrow the search down to one node" {
  var search = start(lamp())
  half = Side { count: 3, likelihood: 5 }
  expect search.next()
    == :ask(Question { branch: "supply", cost: 2, yes: half, no: Side { ..half, count: 2 } })
  search.answer("supply", true)
  expect search.candidates() == ["supply", "fuse", "cord"] and proposed(search) == "fuse"
  search.answer("fuse", true)
  expect search.next() == :found("fuse")
}

test "candidates that nothing separates are all returned" {
  var search = start(lamp())
  search.answer("supply", true)
  search.answer("fuse", false)
  expect search.next() == :undecided(["supply", "cord"])
}

test "a node with no likelihood can still be found" {
  var search = start(lamp())
  search.answer("supply", false)
  expect proposed(search) == "bulb"
  search.answer("bulb", false)
  expect search.next() == :found("lamp")
}

test "a branch inside one that can't be tested is still asked about" {
  expect proposed(start([node("a", none), node("b", "a", 1, none), node("c", "b")])) == "c"
}

expect start([node("only", none)]).next() == :found("only")

test "an answer that's refused changes nothing" {
  var search = start(lamp())
  search.answer("supply", true)
  expect search.answer("bulb", true) fails :contradiction("bulb")
  expect search.answer("supply", false) fails :contradiction("supply")
  expect search.answer("shade", true) fails :unknown_branch("shade")
  expect search.candidates() == ["supply", "fuse", "cord"]
}

test "a skipped question isn't asked again, even when it's the only one that would help" {
  var search = start(lamp())
  search.skip("supply")
  expect search.candidates().size == 5 and proposed(search) == "bulb"
  search.answer("bulb", false)
  expect proposed(search) == "fuse"
  search.answer("fuse", false)
  expect search.next() == :undecided(["lamp", "supply", "cord"])

  search.answer("supply", false)
  expect search.next() == :found("lamp")
}

test "only a node in the tree can be skipped" {
  var search = start(lamp())
  expect search.skip("shade") fails :unknown_branch("shade")
}

test "truthful answers never lose the target" (sketch: Sketch, pick: u8) {
  nodes = sketch.nodes()
  target = nodes[Int(pick) % nodes.size].name
  var search = start(nodes)
  while search.next() is :ask(question) {
    before = search.candidates().size
    search.answer(question.branch, model.is_under(nodes, target, question.branch))
    expect search.candidates().has(target) and search.candidates().size < before
  }
}

// A move is about the question that was proposed, or else about the node that its number picks.
type Move = answer(u8?, Bool) | skip(u8?)

fn subject(search: Search, nodes: [Node], pick: u8?) -> Text? {
  if pick is some(number) { nodes[Int(number) % nodes.size].name } else { proposed(search) }
}

test "a search agrees with the plain model" (sketch: Sketch, moves: List<Move>) {
  nodes = sketch.nodes()
  var search = start(nodes), plain = Model.new(nodes)
  expect search.next() == plain.next()
  for move in moves {
    match move {
      :answer(pick, is_under) => {
        branch = subject(search, nodes, pick) else continue
        if plain.answer(branch, is_under) {
          search.answer(branch, is_under)
        } else {
          expect search.answer(branch, is_under) fails :contradiction(_)
        }
      }
      :skip(pick) => {
        branch = subject(search, nodes, pick) else continue
        search.skip(branch)
        plain.skipped.push(branch)
      }
    }

    expect search.candidates() == plain.names() and search.next() == plain.next()
  }
}

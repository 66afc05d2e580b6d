// Asking and answering, and any mix of a search's calls beside the slow model.
import locate { Node, Search, SearchError }
import random
import ./helpers { asks, picked_name, picked_row, proposed, start }
import ./model { Model }
import ./samples { LargeSketch, Sketch, lamp_as_part, node }

test "answers narrow the search down to one node" {
  var search = start(lamp_as_part())
  expect search.next() == asks("supply", 2, yes: (3, 5), no: (2, 5))
  search.answer("supply", true)
  expect search.candidates() == ["supply", "fuse", "cord"] and proposed(search) == "fuse"
  search.answer("fuse", true)
  expect search.next() == :found("fuse")
}

test "candidates that nothing separates are all returned" {
  var search = start(lamp_as_part())
  search.answer("supply", true)
  search.answer("fuse", false)
  expect search.next() == :undecided(["supply", "cord"])
}

test "a node with no likelihood can still be found" {
  var search = start(lamp_as_part())
  search.answer("supply", false)
  expect proposed(search) == "bulb"
  search.answer("bulb", false)
  expect search.next() == :found("lamp")
}

test "a branch inside one that can't be tested is still asked about" {
  expect proposed(start([node("a", none), node("b", "a", 1, none), node("c", "b")])) == "c"
}

expect start([node("only", none)]).next() == :found("only")

test "an answer that's refused changes nothing" {
  var search = start(lamp_as_part())
  search.answer("supply", true)
  expect search.answer("bulb", true) fails :contradiction("bulb")
  expect search.answer("supply", false) fails :contradiction("supply")
  expect search.answer("shade", true) fails :unknown_branch("shade")
  expect search.candidates() == ["supply", "fuse", "cord"]
}

fn message(error: SearchError) -> Text { "{error}" }

test message {
  :unknown_branch("shade") => `"shade" isn't in the tree`
  :contradiction("bulb")   => `that answer about "bulb" would leave no candidates`
  :last_candidate("cord")  => `"cord" can't be ruled out, since it's the last candidate`
  :no_answer               => "there's no answer to take back"
}

test "truthful answers never lose the target" (sketch: Sketch, pick: u8, cleared: List<u8>) {
  nodes = sketch.nodes()
  parts = nodes.filter(each => not each.is_heading)
  target = picked_name(parts, pick)
  var search = start(nodes)
  for other in cleared {
    name = picked_name(nodes, other)
    if name != target { search.rule_out(name) }
  }

  while search.next() is :ask(question) {
    before = search.candidates().size
    search.answer(question.branch, model.is_under(nodes, target, question.branch))
    expect search.candidates().has(target) and search.candidates().size < before
  }
}

// A move is about the question that was proposed, or else about the node that its number picks.
type Move = answer(u8?, Bool) | skip(u8?) | rule_out(u8?) | take_back

fn subject(search: Search, nodes: [Node], pick: u8?) -> Text? {
  if pick is some(number) { picked_name(nodes, number) } else { proposed(search) }
}

fn compare_with_model(nodes: [Node], moves: [Move]) {
  var search = start(nodes), plain = Model.new(nodes)
  expect search.next() == plain.next()
  for move in moves {
    match move {
      :answer(pick, is_under) => {
        branch = subject(search, nodes, pick) else continue
        if plain.answer(branch, is_under) {
          search.answer(branch, is_under)
        } else {
          expect search.answer(branch, is_under) fails :contradiction(_)
        }
      }
      :skip(pick) => {
        branch = subject(search, nodes, pick) else continue
        search.skip(branch)
        plain.skipped.push(branch)
      }
      :rule_out(pick) => {
        name = subject(search, nodes, pick) else continue
        if plain.rule_out(name) {
          search.rule_out(name)
        } else {
          expect search.rule_out(name) fails :last_candidate(name)
        }
      }
      :take_back => if plain.take_back() is some(answer) {
        expect search.take_back() == answer
      } else {
        expect search.take_back() fails :no_answer
      }
    }

    expect search.candidates() == plain.names() and search.next() == plain.next()
  }

  while plain.take_back() is some(answer) {
    expect search.take_back() == answer
    expect search.candidates() == plain.names() and search.next() == plain.next()
  }
}

test "a search agrees with the plain model" (sketch: Sketch, moves: List<Move>) {
  set_time_limit(120s)
  compare_with_model(sketch.nodes(), moves)
}

test "a search with large numbers agrees with the model" (sketch: LargeSketch, moves: List<Move>) {
  set_time_limit(120s)
  compare_with_model(sketch.nodes(), moves)
}

// Most generated searches are too small for many nodes to be ruled out between two other moves.
test "a search agrees with the model while every node is ruled out, and one always stays" (
  seed: u16,
  moves: List<(u8, Move)>,
) {
  var rng = random.new(seed), picks = List.filled_by(30, pick => u8(pick))
  nodes = picks.map(pick => {
    parent: Text? = if pick == 0 { none } else { "n{rng.below(pick)}" }
    node("n{pick}", parent, rng.below(4), rng.below(4))
  })

  rng.shuffle(edit picks)
  var all_moves = picks.map(pick => Move.rule_out(pick))
  for (place, move) in moves { all_moves.insert(picked_row(all_moves, place), move) }
  compare_with_model(nodes, all_moves)
}

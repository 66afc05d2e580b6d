// Which lists of nodes are accepted as a tree, and what's under what.
import locate { Node, Search, Tree, TreeError }
import ./helpers { picked_name, picked_row, start }
import ./model { Model }
import ./samples { LargeSketch, Sketch, heading, node, pump }

test "a node is under itself and its ancestors, and nothing else" (sketch: Sketch) {
  nodes = sketch.nodes()
  tree = Tree.new(nodes)
  for a in nodes {
    for b in nodes {
      expect tree.is_under(a.name, b.name) == model.is_under(nodes, a.name, b.name)
    }
  }
}

test "a name that isn't in the tree is under nothing, and has nothing under it" {
  tree = Tree.new([node("root", none)])
  expect not tree.is_under("other", "root") and not tree.is_under("root", "other")
}

test "nodes that don't form one tree are refused" {
  root = node("root", none)
  expect Tree.new([]) fails :empty
  expect Tree.new([root, node("a", "root"), node("a", "root")]) fails :duplicate_name("a")
  expect Tree.new([root, node("a", "b")]) fails :unknown_parent("a")
  expect Tree.new([root, node("a", none)]) fails :second_root("a")
  expect Tree.new([root, node("a", "a")]) fails :cycle("a")
  expect Tree.new([root, node("a", "b"), node("b", "a")]) fails :cycle("a")
  expect Tree.new([node("a", "b"), node("b", "a")]) fails :cycle("a")
}

test "numbers are checked as they come in" {
  expect Tree.new([node("a", none, -1)]) fails :negative_likelihood("a")
  expect Tree.new([node("a", none, 1, -1)]) fails :negative_cost("a")

  root = node("root", none, Int.max_value(), Int.max_value())
  expect Tree.new([root, node("a", "root", 0)]).is_under("a", "root")
  expect Tree.new([root, node("a", "root", 1)]) fails :likelihoods_too_large
}

test "a heading can't have a likelihood, and a tree needs a node that isn't a heading" {
  var nodes = pump()
  nodes[0].likelihood = 2
  expect Tree.new(nodes) fails :heading_with_likelihood("pump")
  expect Tree.new([heading("a", none)]) fails :only_headings
  expect Tree.new([heading("a", none), heading("b", "a")]) fails :only_headings
}

// A list is accepted only if it has no fault, and is refused only for one that it has.
fn compare_with_model(nodes: [Node]) {
  faults = model.faults(nodes)
  tree = Tree.new(nodes) catch error {
    expect faults.has(error)
    return
  }

  expect faults == []
  expect Search.new(tree).candidates() == Model.new(nodes).names()
}

test "every way of naming up to three nodes and their parents is judged rightly" {
  names: List<Text> = ["a", "b", "c"]
  parents: List<Text?> = [none, "a", "b", "c", "missing"]
  choices = names.flat_map(name => parents.map(parent => node(name, parent)))
  for a in choices {
    compare_with_model([a])
    for b in choices {
      compare_with_model([a, b])
      for c in choices { compare_with_model([a, b, c]) }
    }
  }
}

// A number picks another node. Some damage leaves a valid tree, such as moving a leaf.
type Damage =
  | drop
  | repeat
  | rename_as(u8)
  | move_under(u8)
  | orphan(Text?)
  | likelihood(Int)
  | cost(Int)
  | make_heading

type Damages = List<(u8, Damage)> where it.size <= 3

test "a damaged tree is refused for a fault that it has" (sketch: LargeSketch, damages: Damages) {
  var nodes = sketch.nodes()
  for (pick, damage) in damages {
    if nodes.is_empty() { break }
    row = picked_row(nodes, pick)
    match damage {
      :drop => nodes.remove(row)
      :repeat => nodes.push(nodes[row])
      :rename_as(other) => nodes[row].name = picked_name(nodes, other)
      :move_under(other) => nodes[row].parent = picked_name(nodes, other)
      :orphan(parent) => nodes[row].parent = parent
      :likelihood(likelihood) => nodes[row].likelihood = likelihood
      :cost(cost) => nodes[row].cost = cost
      :make_heading => nodes[row].is_heading = true
    }

    compare_with_model(nodes)
  }
}

test "any list at all is judged rightly" (nodes: List<Node>) { compare_with_model(nodes) }

test "a node that hangs from a circle is refused too" {
  nodes = [node("root", none), node("leaf", "a"), node("a", "b"), node("b", "a")]
  expect Tree.new(nodes) fails :cycle("leaf")
}

test "names are compared byte for byte, and may be empty" {
  nodes = [node("", none), node("a", ""), node("A", "a"), node("a ", ""), node("\u{e9}", "A")]
  expect start(nodes).candidates() == ["", "a", "A", "\u{e9}", "a "]
  expect Tree.new(nodes + [node("x", "e\u{301}")]) fails :unknown_parent("x")
}

fn message(error: TreeError) -> Text { "{error}" }

test message {
  :empty                           => "the tree has no nodes"
  :duplicate_name("fuse")          => `two nodes are named "fuse"`
  :unknown_parent("fuse")          => `the parent of "fuse" isn't in the tree`
  :second_root("fuse")             => `"fuse" has no parent, but the tree already has a root`
  :cycle("fuse")                   => `the parents above "fuse" go round in a circle`
  :negative_likelihood("fuse")     => `the likelihood of "fuse" is negative`
  :negative_cost("fuse")           => `the cost of asking about "fuse" is negative`
  :likelihoods_too_large           => "the likelihoods add up to more than 9223372036854775807"
  :heading_with_likelihood("pump") => `"pump" is a heading, but its likelihood is above 0`
  :only_headings                   => "the tree has only headings"
}

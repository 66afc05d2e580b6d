import locate { Tree, TreeError }
import ./model
import ./samples { Sketch, node }

test "a node is under itself and its ancestors, and nothing else" (sketch: Sketch) {
  nodes = sketch.nodes()
  tree = Tree.new(nodes)
  for a in nodes {
    for b in nodes {
      expect tree.is_under(a.name, b.name) == model.is_under(nodes, a.name, b.name)
    }
  }
}

test "a name that isn't in the tree is under nothing, and has nothing under it" {
  tree = Tree.new([node("root", none)])
  expect not tree.is_under("other", "root") and not tree.is_under("root", "other")
}

test "nodes that don't form one tree are refused" {
  root = node("root", none)
  expect Tree.new([]) fails :empty
  expect Tree.new([root, node("a", "root"), node("a", "root")]) fails :duplicate_name("a")
  expect Tree.new([root, node("a", "b")]) fails :unknown_parent("a")
  expect Tree.new([root, node("a", none)]) fails :second_root("a")
  expect Tree.new([root, node("a", "a")]) fails :cycle("a")
  expect Tree.new([root, node("a", "b"), node("b", "a")]) fails :cycle("a")
  expect Tree.new([node("a", "b"), node("b", "a")]) fails :cycle("a")
}

test "numbers are checked as they come in" {
  expect Tree.new([node("a", none, -1)]) fails :negative_likelihood("a")
  expect Tree.new([node("a", none, 1, -1)]) fails :negative_cost("a")

  root = node("root", none, Int.max_value(), Int.max_value())
  expect Tree.new([root, node("a", "root", 0)]).is_under("a", "root")
  expect Tree.new([root, node("a", "root", 1)]) fails :likelihoods_too_large
}

expect "{TreeError.unknown_parent("fuse")}" == "the parent of \"fuse\" isn't in the tree"

// Trees for the tests to use.
import locate { Node, Search, Tree }
import random

pub fn node(name: Str, parent: Str?, likelihood: Int = 1, cost: Int? = 1) -> Node {
  Node { name, parent, likelihood, cost }
}

pub fn start(nodes: [Node]) -> Search { Search.new(Tree.new(nodes)) }

pub fn lamp() -> List<Node> {
  [
    node("lamp", none, 0, none),
    node("supply", "lamp", 1, 2),
    node("fuse", "supply", 3, 4),
    node("cord", "supply", 1, none),
    node("bulb", "lamp", 5, 3),
  ]
}

// Few values make for many ties, zeros and free questions.
pub type Small = Int where 0 <= it <= 4
pub data Sprout { parent: u8, likelihood: Small, cost: Small? }

// Any tree at all, with its nodes in any order.
pub data Sketch { root: Sprout, others: List<Sprout>, seed: u16 }

pub fn Sketch.nodes(self) -> List<Node> {
  var nodes: List<Node> = [node("n0", none, @root.likelihood, @root.cost)]
  for sprout in @others {
    parent = Int(sprout.parent) % nodes.size
    nodes.push(node("n{nodes.size}", "n{parent}", sprout.likelihood, sprout.cost))
  }

  var rng = random.new(@seed)
  rng.shuffle(edit nodes)
  nodes
}

// Checks the user's nodes, and lays them out so that each branch is a run of positions.

// Likelihoods and costs are whole numbers in any unit, so that questions are compared exactly.
pub data Node {
  name: Text,
  parent: Text? = none,  // Only the root has none.
  likelihood: Int,       // This is for the node itself, and doesn't include those under it.
  cost: Int?,            // This is none if the branch can't be tested.
}

pub type TreeError =
  | empty
  | duplicate_name(Text)
  | unknown_parent(Text)
  | second_root(Text)
  | cycle(Text)
  | negative_likelihood(Text)
  | negative_cost(Text)
  | likelihoods_too_large

TreeError is Shown {
  fn text(self) -> Text {
    match self {
      :empty => "the tree has no nodes"
      :duplicate_name(name) => "two nodes are named \"{name}\""
      :unknown_parent(name) => "the parent of \"{name}\" isn't in the tree"
      :second_root(name) => "\"{name}\" has no parent, but the tree already has a root"
      :cycle(name) => "the parents above \"{name}\" go round in a circle"
      :negative_likelihood(name) => "the likelihood of \"{name}\" is negative"
      :negative_cost(name) => "the cost of asking about \"{name}\" is negative"
      :likelihoods_too_large => "the likelihoods add up to more than {Int.max_value()}"
    }
  }
}

// The nodes are in depth-first order, so the branch at position p is the nodes in p..ends[p].
pub type Tree {
  internal readonly nodes: List<Node>,
  internal readonly ends: List<Int>,
  internal readonly positions: Map<Text, Int>,
}

// The nodes may come in any order. Siblings keep the order that they're given in.
pub fn Tree.new(given: [Node]) -> Tree fails TreeError {
  check_numbers(given)
  nodes = in_depth_first_order(given)
  positions = positions_by_name(nodes)
  Tree { ends: branch_ends(nodes, positions), nodes, positions }
}

// The truthful answer to a question about `branch`, if the target is `name`. A node is under
// itself. This is false if either name isn't in the tree.
pub fn Tree.is_under(self, name: Str, branch: Str) -> Bool {
  @positions.get(name) is some(node) and @positions.get(branch) is some(top) and @covers(top, node)
}

// Whether the node at one position is in the branch at another.
internal fn Tree.covers(self, branch: Int, node: Int) -> Bool { branch <= node < @ends[branch] }

fn check_numbers(nodes: [Node]) {
  var total = 0
  for node in nodes {
    if node.likelihood < 0 { fail TreeError.negative_likelihood(node.name) }
    if node.cost is some(cost) and cost < 0 { fail TreeError.negative_cost(node.name) }
    total = total.checked_add(node.likelihood) else fail TreeError.likelihoods_too_large
  }
}

fn positions_by_name(nodes: [Node]) -> Map<Text, Int> {
  var positions = Map<Text, Int>()
  for position, node in nodes {
    if positions.has(node.name) { fail TreeError.duplicate_name(node.name) }
    positions[node.name] = position
  }

  positions
}

// This uses a list and not recursion, since a tree may be as deep as it is large.
fn in_depth_first_order(given: [Node]) -> List<Node> {
  if given.is_empty() { fail TreeError.empty }

  rows = positions_by_name(given)
  var children = List.filled(given.size, List<Int>()), pending = List<Int>()
  for row, node in given {
    if node.parent is some(parent) {
      parent_row = rows.get(parent) else fail TreeError.unknown_parent(node.name)
      children[parent_row].push(row)
    } else {
      if not pending.is_empty() { fail TreeError.second_root(node.name) }
      pending.push(row)
    }
  }

  var ordered = List<Node>(), is_placed = List.filled(given.size, false)
  while pending.pop() is some(row) {
    ordered.push(given[row])
    is_placed[row] = true
    for child in reverse children[row] { pending.push(child) }
  }

  if is_placed.find(false) is some(row) { fail TreeError.cycle(given[row].name) }
  ordered
}

// Each node ends the branches that hold the node before it, up to but not including its parent's.
fn branch_ends(nodes: [Node], positions: Map<Text, Int>) -> List<Int> {
  parents = nodes.map(node => if node.parent is some(parent) { positions[parent] } else { -1 })
  var ends = List.filled(nodes.size, nodes.size)
  for position in 1..nodes.size {
    var open = position - 1
    while open != parents[position] {
      ends[open] = position
      open = parents[open]
    }
  }

  ends
}

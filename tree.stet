// Checks the user's nodes, and lays them out so that each branch is a run of positions.

// Likelihoods and costs are whole numbers in any unit, so that questions are compared exactly.
pub data Node {
  name: Text,
  parent: Text? = none,  // Only the root has none.
  likelihood: Int,       // This is for the node itself, and doesn't include those under it.
  cost: Int?,            // This is none if the branch can't be tested.
}

pub type TreeError =
  | empty
  | duplicate_name(Text)
  | unknown_parent(Text)
  | second_root(Text)
  | cycle(Text)
  | negative_likelihood(Text)
  | negative_cost(Text)
  | likelihoods_too_large

TreeError is Shown {
  fn text(self) -> Text {
    match self {
      :empty => "the tree has no nodes"
      :duplicate_name(name) => "two nodes are named \"{name}\""
      :unknown_parent(name) => "the parent of \"{name}\" isn't in the tree"
      :second_root(name) => "\"{name}\" has no parent, but the tree already has a root"
      :cycle(name) => "the parents above \"{name}\" go round in a circle"
      :negative_likelihood(name) => "the likelihood of \"{name}\" is negative"
      :negative_cost(name) => "the cost of asking about \"{name}\" is negative"
      :likelihoods_too_large => "the likelihoods add up to more than {Int.max_value()}"
    }
  }
}

// The nodes are in depth-first order, so the branch at position p is the nodes in p..ends[p].
pub type Tree {
  internal readonly nodes: List<Node>,
  internal readonly ends: List<Int>,
  internal readonly positions: Map<Text, Int>,
}
  claim @ends.size == @nodes.size and are_nested(@ends)
  claim is_index_of(@positions, @nodes)
  claim every node in @nodes { node.likelihood >= 0 and (node.cost else 0) >= 0 }

// The nodes may come in any order. Siblings keep the order that they're given in.
pub fn Tree.new(given: [Node]) -> Tree fails TreeError {
  claim if succeeds { given.all(node => result.nodes.has(node)) }
  claim if succeeds { result.nodes.all(node => given.has(node)) }

  // Being under a branch means what the given parents say that it does.
  claim if succeeds {
    every node in given {
      every branch in given {
        result.is_under(node.name, branch.name)
          == (node.name == branch.name
            or (node.parent is some(parent) and result.is_under(parent, branch.name)))
      }
    }
  }

  // No circle of parents gets in.
  claim if succeeds {
    every node in given {
      if node.parent is some(parent) {
        result.positions.has(parent) and result.positions[parent] < result.positions[node.name]
      }
    }
  }

  check_numbers(given)
  nodes = in_depth_first_order(given)
  positions = positions_by_name(nodes)
  parents = nodes.map(node => if node.parent is some(parent) { positions[parent] } else { -1 })
  Tree { nodes, ends: branch_ends(parents), positions }
}

// The truthful answer to a question about `branch`, if the target is `name`. A node is under
// itself. This is false if either name isn't in the tree.
pub fn Tree.is_under(self, name: Str, branch: Str) -> Bool {
  @positions.get(name) is some(node) and @positions.get(branch) is some(top) and @covers(top, node)
}

// Whether the node at one position is in the branch at another.
internal fn Tree.covers(self, branch: Int, node: Int) -> Bool { branch <= node < @ends[branch] }

fn check_numbers(nodes: [Node]) {
  claim if succeeds {
    every node in nodes { node.likelihood >= 0 and (node.cost else 0) >= 0 }
  }

  var total = 0
  for node in nodes {
    if node.likelihood < 0 { fail TreeError.negative_likelihood(node.name) }
    if node.cost is some(cost) and cost < 0 { fail TreeError.negative_cost(node.name) }
    total = total.checked_add(node.likelihood) else fail TreeError.likelihoods_too_large
  }
}

fn positions_by_name(nodes: [Node]) -> Map<Text, Int> {
  claim if succeeds { is_index_of(result, nodes) }

  var positions = Map<Text, Int>()
  for position, node in nodes {
    if positions.has(node.name) { fail TreeError.duplicate_name(node.name) }
    positions[node.name] = position
  }

  positions
}

// This uses a list and not recursion, since a tree may be as deep as it is large.
fn in_depth_first_order(given: [Node]) -> List<Node> {
  claim if succeeds {
    given.all(node => result.has(node)) and result.all(node => given.has(node))
  }

  claim if succeeds {
    result.size > 0 and every at, node in result { (node.parent is none) == (at == 0) }
  }

  if given.is_empty() { fail TreeError.empty }

  rows = positions_by_name(given)
  var children = List.filled(given.size, List<Int>()), pending = List<Int>()
  for row, node in given {
    invariant children.size == given.size and all_have_parents(children, given)
    invariant pending.size <= 1
      and every root in pending { 0 <= root < given.size and given[root].parent is none }

    if node.parent is some(parent) {
      parent_row = rows.get(parent) else fail TreeError.unknown_parent(node.name)
      children[parent_row].push(row)
    } else {
      if not pending.is_empty() { fail TreeError.second_root(node.name) }
      pending.push(row)
    }
  }

  var ordered = List<Node>(), is_placed = List.filled(given.size, false)
  while pending.pop() is some(row) {
    invariant every at in 0..given.size {
      if is_placed[at] { ordered.has(given[at]) }
    }

    invariant if ordered.is_empty() { pending.size <= 1 }
    invariant every at in pending {
      0 <= at < given.size and (given[at].parent is none) == ordered.is_empty()
    }

    ordered.push(given[row])
    is_placed[row] = true
    for child in reverse children[row] { pending.push(child) }
  }

  if is_placed.find(false) is some(row) { fail TreeError.cycle(given[row].name) }
  ordered
}

// Each node ends the branches that hold the node before it, up to but not including its parent's.
// The root's parent is given as -1.
fn branch_ends(parents: [Int]) -> List<Int> {
  proved require parents.size > 0 and parents[0] == -1
  proved require every at in 1..parents.size { parents[at] >= 0 }
  claim result.size == parents.size and are_nested(result)
  claim every at in 1..parents.size { is_child(result, at, parents[at]) }

  size = parents.size
  var ends = List.filled(size, size)
  for position in 1..size {
    // A branch that hasn't ended yet runs to the end of the tree.
    invariant every at in 0..size { ends[at] == size or ends[at] < position }

    var open = position - 1
    while open != parents[position] {
      invariant -1 <= open < position and ends.size == size
      invariant if open >= 0 { are_nested(ends) and ends[open] == size }
      invariant every at in 0..size { ends[at] == size or ends[at] <= position }
      invariant every at in open + 1..position { ends[at] <= position }
      invariant every at in 1..position { is_child(ends, at, parents[at]) }
      decreases open + 1

      ends[open] = position
      open = parents[open]
    }
  }

  ends
}

// The first branch holds every node, and a branch that starts inside another ends inside it.
spec fn are_nested(ends: [Int]) -> Bool {
  ends.size > 0
    and ends[0] == ends.size
    and (every at in 0..ends.size { at < ends[at] <= ends.size })
    and every outer in 0..ends.size {
      every inner in outer..ends.size {
        if inner < ends[outer] { ends[inner] <= ends[outer] }
      }
    }
}

// A node comes after its parent, and is in just its own branch and those that its parent is in.
spec fn is_child(ends: [Int], node: Int, parent: Int) -> Bool {
  0 <= parent < node and every branch in 0..ends.size {
    (branch <= node < ends[branch]) == (branch == node or branch <= parent < ends[branch])
  }
}

spec fn all_have_parents(children: [List<Int>], given: [Node]) -> Bool {
  every rows in children {
    every row in rows { 0 <= row < given.size and given[row].parent is not none }
  }
}

spec fn is_index_of(positions: Map<Text, Int>, nodes: [Node]) -> Bool {
  (every at, node in nodes { positions.get(node.name) == at })
    and every name, at in positions { 0 <= at < nodes.size and nodes[at].name == name }
}

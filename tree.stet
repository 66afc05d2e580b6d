// Checks the user's nodes, and lays them out so that each branch is a run of positions.
part proofs/tree

import ./layout { are_nested, are_parent_rows, branch_ends, depth_first, is_child }
import ./quoting { quoted }

// Likelihoods and costs are whole numbers in any unit, so that questions are compared exactly.
pub data Node {
  name: Text,
  parent: Text? = none,      // Only the root has none.
  likelihood: Int,           // This is for the node itself, and doesn't include those under it.
  cost: Int?,                // This is none if the branch can't be tested.
  is_heading: Bool = false,  // A heading only groups other nodes, and is never the target.
}

pub type TreeError =
  | empty
  | duplicate_name(Text)
  | unknown_parent(Text)
  | second_root(Text)
  | cycle(Text)
  | negative_likelihood(Text)
  | negative_cost(Text)
  | likelihoods_too_large
  | heading_with_likelihood(Text)
  | only_headings

TreeError is Shown {
  fn text(self) -> Text {
    match self {
      :empty => "the tree has no nodes"
      :duplicate_name(name) => "two nodes are named {quoted(name)}"
      :unknown_parent(name) => "the parent of {quoted(name)} isn't in the tree"
      :second_root(name) => "{quoted(name)} has no parent, but the tree already has a root"
      :cycle(name) => "the parents above {quoted(name)} go round in a circle"
      :negative_likelihood(name) => "the likelihood of {quoted(name)} is negative"
      :negative_cost(name) => "the cost of asking about {quoted(name)} is negative"
      :likelihoods_too_large => "the likelihoods add up to more than {Int.max_value()}"
      :heading_with_likelihood(name) => "{quoted(name)} is a heading, but its likelihood is above 0"
      :only_headings => "the tree has only headings"
    }
  }
}

// The nodes are in depth-first order, so the branch at position p is the nodes in p..ends[p].
pub type Tree {
  internal readonly nodes: List<Node>,
  internal readonly ends: List<Int>,
  internal readonly parents: List<Int>,  // The root's is -1.
  internal readonly positions: Map<Text, Int>,
}
  claim @ends.size == @nodes.size and are_nested(@ends)
  claim @parents.size == @nodes.size
  claim every at in 1..@parents.size { is_child(@ends, at, @parents[at]) }
  claim is_index_of(@positions, @nodes)
  claim every node in @nodes { node.likelihood >= 0 and (node.cost else 0) >= 0 }
  claim total_likelihood(@nodes) <= Int.max_value()
  claim any node in @nodes { not node.is_heading }

// The nodes may come in any order. Siblings keep the order that they're given in.
pub fn Tree.new(given: [Node]) -> Tree fails TreeError {
  claim terminates
  claim never panics

  // A list is accepted if it has no fault, and is otherwise refused for one that it has.
  claim if fails error { has_fault(given, error) }
  claim if succeeds {
    every error: TreeError { not has_fault(given, error) }
  }

  claim if succeeds { given.all(node => result.nodes.has(node)) }
  claim if succeeds { result.nodes.all(node => given.has(node)) }

  // Being under a branch means what the given parents say that it does.
  claim if succeeds {
    every node in given {
      every branch in given {
        result.is_under(node.name, branch.name)
          == (node.name == branch.name
            or (node.parent is some(parent) and result.is_under(parent, branch.name)))
      }
    }
  }

  // No circle of parents gets in.
  claim if succeeds {
    every node in given {
      if node.parent is some(parent) {
        result.positions.has(parent) and result.positions[parent] < result.positions[node.name]
      }
    }
  }

  // Siblings stay in the order that they were given.
  claim if succeeds {
    every row, node in given {
      every earlier in 0..row {
        if given[earlier].parent == node.parent {
          result.positions[given[earlier].name] < result.positions[node.name]
        }
      }
    }
  }

  check_numbers(given)
  if given.is_empty() { fail TreeError.empty }
  if given.all(node => node.is_heading) { fail TreeError.only_headings }
  above = parent_rows(given)
  order = depth_first(above)
  if order.positions.find(-1) is some(row) {
    proof never_reaches_root(given, above, order.positions, given.size)
    fail TreeError.cycle(given[row].name)
  }

  proof has_no_fault(given, above, order.positions)
  nodes = order.rows.map(row => given[row])
  proof keeps_the_total(given, nodes, order.rows)
  positions = positions_by_name(nodes)
  prove every node in given {
    if node.parent is some(parent) {
      positions.get(parent) == order.parents[positions[node.name]] and positions[node.name] > 0
    } else {
      positions[node.name] == 0
    }
  }

  Tree { nodes, ends: branch_ends(order.parents), parents: order.parents, positions }
}

// The truthful answer to a question about `branch`, if the target is `name`. A node is under
// itself. This is false if either name isn't in the tree.
pub fn Tree.is_under(self, name: Str, branch: Str) -> Bool {
  @positions.get(name) is some(node) and @positions.get(branch) is some(top) and @covers(top, node)
}

// Whether the node at one position is in the branch at another.
internal fn Tree.covers(self, branch: Int, node: Int) -> Bool {
  require 0 <= branch < @ends.size

  branch <= node < @ends[branch]
}

internal fn Tree.names_at(self, positions: [Int]) -> List<Text> {
  proved require every position in positions { 0 <= position < @nodes.size }

  positions.map(position => @nodes[position].name)
}

fn check_numbers(nodes: [Node]) fails TreeError {
  claim if fails error { has_fault(nodes, error) }
  claim if succeeds {
    every node in nodes { node.likelihood >= 0 and (node.cost else 0) >= 0 }
  }

  claim if succeeds { total_likelihood(nodes) <= Int.max_value() }
  claim if succeeds { not has_fault(nodes, :likelihoods_too_large) }
  claim if succeeds {
    every node in nodes { not node.is_heading or node.likelihood == 0 }
  }

  var total = 0
  for row, node in nodes {
    invariant total == total_likelihood(nodes[..row])

    if node.likelihood < 0 { fail TreeError.negative_likelihood(node.name) }
    if node.cost is some(cost) and cost < 0 { fail TreeError.negative_cost(node.name) }
    if node.is_heading and node.likelihood > 0 { fail TreeError.heading_with_likelihood(node.name) }
    total = total.checked_add(node.likelihood) else fail TreeError.likelihoods_too_large
  }
}

fn positions_by_name(nodes: [Node]) -> Map<Text, Int> fails TreeError {
  claim if fails error { error is :duplicate_name(_) and has_fault(nodes, error) }
  claim if succeeds { is_index_of(result, nodes) }

  var positions = Map<Text, Int>()
  for position, node in nodes {
    if positions.has(node.name) { fail TreeError.duplicate_name(node.name) }
    positions[node.name] = position
  }

  positions
}

// Returns the row of each node's parent, or -1 for the root.
fn parent_rows(given: [Node]) -> List<Int> fails TreeError {
  claim if fails error { has_fault(given, error) }
  claim if succeeds { have_distinct_names(given) }
  claim if succeeds { result.size == given.size and are_parent_rows(result) }
  claim if succeeds { are_parents_of(result, given) }

  rows = positions_by_name(given)
  var above = List<Int>(), has_root = false
  for row, node in given {
    invariant above.size == row and are_parents_of(above, given)
    invariant has_root == above.has(-1)

    if node.parent is some(parent) {
      above.push(rows.get(parent) else fail TreeError.unknown_parent(node.name))
    } else {
      if has_root { fail TreeError.second_root(node.name) }
      has_root = true
      above.push(-1)
    }
  }

  above
}

// The claims above are written in these terms.

// Whether an error is true of a list of nodes.
pub spec fn has_fault(given: [Node], error: TreeError) -> Bool {
  match error {
    :empty => given.size == 0
    :duplicate_name(name) => any row, node in given {
      node.name == name and any earlier in 0..row { given[earlier].name == name }
    }
    :unknown_parent(name) => any node in given {
      node.name == name
        and node.parent is some(parent)
        and every other in given { other.name != parent }
    }
    :second_root(name) => any row, node in given {
      node.name == name
        and node.parent is none
        and any earlier in 0..row { given[earlier].parent is none }
    }
    :cycle(name) => any node in given { node.name == name and climbs(given, node, given.size) }
    :negative_likelihood(name) => any node in given { node.name == name and node.likelihood < 0 }
    :negative_cost(name) => any node in given { node.name == name and (node.cost else 0) < 0 }
    :likelihoods_too_large => given.sum(node => max(node.likelihood, 0)) > Int.max_value()
    :heading_with_likelihood(name) => any node in given {
      node.name == name and node.is_heading and node.likelihood > 0
    }
    :only_headings => given.size > 0 and every node in given { node.is_heading }
  }
}

// Whether one can go from a node to its parent this many times. To do that as many times as there
// are nodes, one has to go round in a circle.
spec fn climbs(given: [Node], node: Node, times: Int) -> Bool {
  decreases times

  times <= 0 or any parent in given {
    node.parent == parent.name and climbs(given, parent, times - 1)
  }
}

spec fn have_distinct_names(nodes: [Node]) -> Bool {
  every row, node in nodes {
    every earlier in 0..row { nodes[earlier].name != node.name }
  }
}

pub spec fn total_likelihood(nodes: [Node]) -> Int { nodes.sum(node => node.likelihood) }

spec fn are_parents_of(above: [Int], given: [Node]) -> Bool {
  above.size <= given.size and every row, parent in above {
    if parent == -1 {
      given[row].parent is none
    } else {
      0 <= parent < given.size and given[row].parent == given[parent].name
    }
  }
}

spec fn is_index_of(positions: Map<Text, Int>, nodes: [Node]) -> Bool {
  (every at, node in nodes { positions.get(node.name) == at })
    and every name, at in positions { 0 <= at < nodes.size and nodes[at].name == name }
}

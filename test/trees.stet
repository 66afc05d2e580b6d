// Large trees for the scripts to use.
import locate { Node }

pub const million = 1_000_000

// A bush has four children to a node. A comb is a chain with one more leaf on each link. A broom is
// a chain with a bush at its end, and one leaf at its top.
pub type Shape = chain | bush | star | comb | broom

// The nodes are named n0, n1 and so on, and each has a likelihood and a cost of 1.
pub fn Shape.nodes(self, size: Size) -> List<Node> {
  List.filled_by(size, row => {
    parent: Text? = if row == 0 { none } else { name_of(@parent_of(row, size)) }
    Node { name: name_of(row), parent, likelihood: 1, cost: 1 }
  })
}

fn Shape.parent_of(self, row: Int, size: Size) -> Int {
  match self {
    :chain => row - 1
    :bush => (row - 1) / 4
    :star => 0
    :comb => (row - 1) / 2 * 2
    :broom if row <= 2 => 0
    :broom => if row <= size / 2 { row - 1 } else { size / 2 + (row - size / 2 - 1) / 4 }
  }
}

fn name_of(row: Int) -> Text { "n{row}" }

pub fn names_up_to(size: Size) -> List<Text> { List.filled_by(size, row => name_of(row)) }

// One heading that can't be tested, with a leaf for each name.
pub fn heading_over(names: [Text]) -> List<Node> {
  top = Node { name: "top", likelihood: 0, cost: none, is_heading: true }
  [top] + names.map(name => Node { name, parent: "top", likelihood: 1, cost: 1 })
}

// Every node with children becomes a heading.
pub fn with_headings(nodes: [Node]) -> List<Node> {
  parents = Set.of(nodes.filter_map(node => node.parent))
  nodes.map(node => {
    if parents.has(node.name) { Node { ..node, is_heading: true, likelihood: 0 } } else { node }
  })
}

// Likelihoods run from 1 to 1,000, and costs from 1 to 7. Each stride is a prime that doesn't
// divide the size of its range, so every value comes up equally often, and neighbors differ.
pub fn with_varied_numbers(nodes: [Node]) -> List<Node> {
  likelihood_stride = 7919
  cost_stride = 31
  List.filled_by(nodes.size, row => Node {
    ..nodes[row],
    likelihood: 1 + row * likelihood_stride % 1000,
    cost: 1 + row * cost_stride % 7,
  })
}

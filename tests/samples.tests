// Trees for the tests to use.
import locate { Amount, Node }
import random
import ./helpers { picked_row }

pub fn node(name: Str, parent: Str?, likelihood: Int = 1, cost: Int? = 1) -> Node {
  Node { name, parent, likelihood, cost }
}

pub fn heading(name: Str, parent: Str?, cost: Int? = none) -> Node {
  Node { name, parent, likelihood: 0, cost, is_heading: true }
}

// This is the README's lamp.
pub fn lamp() -> List<Node> {
  [
    heading("lamp", none),
    node("supply", "lamp", 1, 2),
    node("fuse", "supply", 3, 4),
    node("cord", "supply", 1, none),
    node("bulb", "lamp", 5, 3),
  ]
}

// Here the lamp itself is a candidate too, with a likelihood of 0.
pub fn lamp_as_part() -> List<Node> { lamp().map(each => Node { ..each, is_heading: false }) }

// The lamp's candidates, in tree order.
pub const lamp_parts: List<Text> = ["supply", "fuse", "cord", "bulb"]

pub fn pump() -> List<Node> {
  [heading("pump", none), node("seal", "pump", 9, 5), node("motor", "pump", 1, 60)]
}

// The kitchen, the kettle and the boiler all divide the two candidates in the same way. The
// parameters are their costs.
pub fn house(kitchen: Int = 1, kettle: Int = 20, boiler: Int = 8) -> List<Node> {
  [
    heading("house", none),
    heading("kitchen", "house", kitchen),
    node("boiler", "house", 1, boiler),
    heading("attic", "house", 0),
    node("kettle", "kitchen", 3, kettle),
  ]
}

// The same tree, with some text at the end of every name.
pub fn with_ending(nodes: [Node], ending: Str) -> List<Node> {
  nodes.map(each => Node {
    ..each,
    name: "{each.name}:{ending}",
    parent: each.parent.map(parent => "{parent}:{ending}"),
  })
}

// Few values make for many ties, zeros and free questions.
pub type Small = Int where 0 <= it <= 4
pub data Sprout { parent: u8, likelihood: Small, cost: Small?, is_heading: Bool }

fn Sprout.grown(self, name: Str, parent: Str?) -> Node {
  if @is_heading { heading(name, parent, @cost) } else { node(name, parent, @likelihood, @cost) }
}

// Any tree at all, with its nodes in any order.
pub data Sketch { root: Sprout, others: List<Sprout>, seed: u16 }

pub fn Sketch.nodes(self) -> List<Node> {
  var nodes: List<Node> = [@root.grown("n0", none)]
  for sprout in @others {
    parent = picked_row(nodes, sprout.parent)
    nodes.push(sprout.grown("n{nodes.size}", "n{parent}"))
  }

  if nodes.all(each => each.is_heading) { nodes[picked_row(nodes, @seed)].is_heading = false }

  var rng = random.new(@seed)
  rng.shuffle(edit nodes)
  nodes
}

// Sizes at which arithmetic tends to go wrong. A product of two numbers near 3 billion just fits in
// an Int, and a float can't tell apart the numbers just over 2^53.
pub type Unit = one | near_root_of_largest | near_float_limit | largest | other(Amount)

fn Unit.at_most(self, limit: Int) -> Int {
  wanted = match self {
    :one => 1
    :near_root_of_largest => 1 << 30
    :near_float_limit => 1 << 53
    :largest => limit
    :other(amount) => max(amount, 1)
  }

  min(wanted, limit)
}

// Multiplies a sketch's numbers, which keeps all of its ties.
pub data Scale { likelihood: Unit, cost: Unit }

pub fn Scale.apply(self, nodes: [Node]) -> List<Node> {
  total = nodes.sum(each => each.likelihood)
  likelihood_unit = @likelihood.at_most(Int.max_value() / max(total, 1))
  cost_unit = @cost.at_most(Int.max_value() / 4)
  nodes.map(each => Node {
    ..each,
    likelihood: each.likelihood * likelihood_unit,
    cost: each.cost.map(cost => cost * cost_unit),
  })
}

// Taking 1 off a number turns a tie into the narrowest of wins. Replacing one mixes the sizes.
pub type Tweak = less_likely | cheaper | likelihood(Amount) | cost(Amount)

// Any valid tree, with numbers up to the largest, and many ties and near ties between them.
pub data LargeSketch { sketch: Sketch, scale: Scale, tweaks: List<(u8, Tweak)> }

pub fn LargeSketch.nodes(self) -> List<Node> {
  var nodes = @scale.apply(@sketch.nodes())
  for (pick, tweak) in @tweaks {
    room = Int.max_value() - nodes.sum(each => each.likelihood)
    edit picked = nodes[picked_row(nodes, pick)]
    match tweak {
      :less_likely => picked.likelihood = max(picked.likelihood - 1, 0)
      :cheaper => picked.cost = picked.cost.map(cost => max(cost - 1, 0))
      :likelihood(amount) => {
        picked.likelihood = min(amount, picked.likelihood + room)
        picked.is_heading = false
      }
      :cost(amount) => picked.cost = amount
    }
  }

  nodes
}

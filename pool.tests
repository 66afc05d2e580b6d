import ./tree { Node }

// Each node's position is its number.
fn chain(size: Size) -> Tree {
  Tree.new(List.filled_by(size, row => {
    parent: Text? = if row == 0 { none } else { "n{row - 1}" }
    Node { name: "n{row}", parent, likelihood: 1, cost: 1 }
  }))
}

test "stale nodes stay listed until there are too many, and are never returned" {
  size = 2 * sweep_ratio
  var pool = Pool.new(chain(size))
  expect pool.rule_out(0) and pool.rule_out(1)
  expect pool.listed.size == size and pool.positions() == pool.listed[2..]
  expect pool.rule_out(2)
  expect pool.listed.size == size - 3 and pool.positions() == pool.listed
}

test "a stale node that an answer drops isn't restored" {
  tree = chain(2 * sweep_ratio)
  var pool = Pool.new(tree)
  expect pool.rule_out(0)
  before = pool.positions()
  dropped = pool.narrow(tree, 2, true) else panic("the answer was refused")
  expect dropped == [0, 1]
  pool.restore(tree, 2, true, dropped)
  expect pool.positions() == before
}

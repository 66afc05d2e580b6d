// Lemmas for building a tree.
part of tree

// Some of the weights, with none taken twice, add up to no more than all of them.
proof fn some_weigh_less(weights: [Int], rows: [Int]) {
  require every weight in weights { weight >= 0 }
  require every at, row in rows {
    0 <= row < weights.size and every earlier in 0..at { rows[earlier] != row }
  }

  claim rows.sum(row => weights.get(row) else 0) <= weights.sum()
  decreases rows.size

  if rows.last() is some(last) {
    others = rows[..rows.size - 1]
    rest = weights.with_item_at(last, 0)
    some_weigh_less(rest, others)
    sum_same(others, row => weights.get(row) else 0, row => rest.get(row) else 0)
  }
}

// Putting the nodes in order doesn't add to their likelihood.
proof fn keeps_the_total(given: [Node], nodes: [Node], rows: [Int]) {
  require every node in given { node.likelihood >= 0 }
  require nodes.size == rows.size and every at, row in rows {
    0 <= row < given.size
      and nodes[at] == given[row]
      and every earlier in 0..at { rows[earlier] != row }
  }

  claim total_likelihood(nodes) <= total_likelihood(given)

  weights = given.map(node => node.likelihood)
  some_weigh_less(weights, rows)
  prove nodes.map(node => node.likelihood) == rows.map(row => weights.get(row) else 0)
}

// Lemmas for building a tree.
part of tree

// Some of the weights, with none taken twice, add up to no more than all of them.
pub proof fn some_weigh_less(weights: [Int], rows: [Int]) {
  require every weight in weights { weight >= 0 }
  require every at, row in rows {
    0 <= row < weights.size and every earlier in 0..at { rows[earlier] != row }
  }

  claim rows.sum(row => weights.get(row) else 0) <= weights.sum()
  decreases rows.size

  // The other rows don't use the last one's weight, so that can be set to 0.
  if rows.last() is some(last) {
    others = rows[..rows.size - 1]
    rest = weights.with_item_at(last, 0)
    some_weigh_less(rest, others)
  }
}

// Putting the nodes in order doesn't add to their likelihood.
proof fn keeps_the_total(given: [Node], nodes: [Node], rows: [Int]) {
  require every node in given { node.likelihood >= 0 }
  require nodes.size == rows.size and every at, row in rows {
    0 <= row < given.size
      and nodes[at] == given[row]
      and every earlier in 0..at { rows[earlier] != row }
  }

  claim total_likelihood(nodes) <= total_likelihood(given)

  weights = given.map(node => node.likelihood)
  some_weigh_less(weights, rows)
}

// The parent of a row that wasn't placed wasn't placed either, so the way up never ends.
proof fn never_reaches_root(given: [Node], above: [Int], positions: [Int], times: Int) {
  require above.size == given.size and positions.size == given.size and are_parents_of(above, given)
  require every row, at in positions {
    if at == -1 { above[row] != -1 and positions[above[row]] == -1 }
  }

  claim every row, at in positions {
    if at == -1 { climbs(given, given[row], times) }
  }

  decreases times

  if times > 0 { never_reaches_root(given, above, positions, times - 1) }
}

// Each parent has an earlier position, so the way up from a node is no longer than its position.
proof fn all_reach_root(given: [Node], above: [Int], positions: [Int], times: Int) {
  require above.size == given.size and positions.size == given.size and are_parents_of(above, given)
  require have_distinct_names(given)
  require every row, at in positions {
    at >= 0 and (above[row] == -1 or positions[above[row]] < at)
  }

  claim every row, at in positions {
    if at < times { not climbs(given, given[row], times) }
  }

  decreases times

  if times > 0 { all_reach_root(given, above, positions, times - 1) }
}

// A list that has passed every check has none of the faults.
proof fn has_no_fault(given: [Node], above: [Int], positions: [Int]) {
  require given.size > 0 and above.size == given.size and positions.size == given.size
  require are_parents_of(above, given) and are_parent_rows(above) and have_distinct_names(given)
  require every node in given { node.likelihood >= 0 and (node.cost else 0) >= 0 }
  require every node in given { not node.is_heading or node.likelihood == 0 }
  require not has_fault(given, :likelihoods_too_large) and not has_fault(given, :only_headings)
  require every row, at in positions {
    0 <= at < given.size and (above[row] == -1 or positions[above[row]] < at)
  }

  claim every error: TreeError { not has_fault(given, error) }

  all_reach_root(given, above, positions, given.size)
}

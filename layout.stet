// Puts a tree in depth-first order, and finds where each branch ends.
//
// A node's row is its place in the user's list, and its position is its place in the order. The
// root's parent is written as -1.

// `rows` and `parents` have an item for each position. `positions` has one for each row, which is
// -1 if the root doesn't lead to that row.
pub data Layout { rows: List<Int>, parents: List<Int>, positions: List<Int> }

// `above` has the row of each row's parent. This uses a list and not recursion, since a tree may be
// as deep as it is large.
pub fn depth_first(above: [Int]) -> Layout {
  proved require are_parent_rows(above)
  claim terminates
  claim never panics
  claim is_laid_out(above, result.rows, result.parents, result.positions)
  claim keeps_sibling_order(above, result.positions)
  claim result.rows.size <= above.size
  claim every row in 0..above.size {
    if is_reached(above, result.positions, row) { result.positions[row] >= 0 }
  }

  children = children_last_first(above)
  var rows = List<Int>(), parents = List<Int>(), positions = List.filled(above.size, -1)
  var pending = List<Int>()
  if above.find(-1) is some(root) { pending.push(root) }
  for position in 0..above.size {
    invariant rows.size == position and is_laid_out(above, rows, parents, positions)
    invariant are_pending(above, positions, pending)
    invariant are_deepest_last(above, parents, positions, pending)
    invariant keeps_sibling_order(above, positions) and are_first_sibling_last(above, pending)

    row = pending.pop() else break
    parents.push(if above[row] == -1 { -1 } else { positions[above[row]] })
    positions[row] = position
    rows.push(row)
    pending.extend(children[row])
  }

  // If the loop ran to its end, then every row has been placed.
  prove if rows.size == above.size {
    every row in 0..above.size { positions[row] >= 0 }
  } by {
    pigeonhole_in_range(rows, row => row, 0, above.size)
  }

  Layout { rows, parents, positions }
}

// The first child comes last, so that it's the first to be taken off a stack.
fn children_last_first(above: [Int]) -> List<List<Int>> {
  proved require are_parent_rows(above)
  claim are_children(above, result, 0)

  var children = List.filled(above.size, List<Int>())
  for row in reverse 0..above.size {
    if above[row] != -1 { children[above[row]].push(row) }
  }

  children
}

// Each node ends the branches that hold the node before it, up to but not including its parent's.
pub fn branch_ends(parents: [Int]) -> List<Int> {
  proved require parents.size > 0 and is_depth_first(parents)
  claim terminates
  claim never panics
  claim result.size == parents.size and are_nested(result)
  claim every at in 1..parents.size { is_child(result, at, parents[at]) }

  size = parents.size
  var ends = List.filled(size, size)
  for position in 1..size {
    // A branch that hasn't ended yet runs to the end of the tree.
    invariant every at in 0..size { ends[at] == size or ends[at] < position }

    var open = position - 1
    for climbed in 0..position {
      invariant 0 <= parents[position] <= open < position - climbed and ends.size == size
      invariant are_nested(ends) and ends[open] == size
      invariant every at in open + 1..position { ends[at] <= position }
      invariant every at in 1..position { is_child(ends, at, parents[at]) }

      if open == parents[position] { break }
      ends[open] = position
      open = parents[open]
    }
  }

  ends
}

// The claims above are written in these terms.

// Each parent is in the list, and there's at most one root.
pub spec fn are_parent_rows(above: [Int]) -> Bool {
  (every parent in above { -1 <= parent < above.size }) and every row in 0..above.size {
    every earlier in 0..row { above[row] != -1 or above[earlier] != -1 }
  }
}

// The root is first, and a node follows its parent with only that parent's descendants between.
pub spec fn is_depth_first(parents: [Int]) -> Bool {
  every at, parent in parents {
    (if at == 0 { parent == -1 } else { 0 <= parent < at }) and every between in 0..at {
      if between > parent { parents[between] >= parent }
    }
  }
}

// The position of a row's parent, or -1 if it has none, or its parent hasn't been placed.
pub spec fn parent_position(above: [Int], positions: [Int], row: Int) -> Int {
  positions.get(above.get(row) else -1) else -1
}

// Whether a row is the root, or a child of one that has been placed.
pub spec fn is_reached(above: [Int], positions: [Int], row: Int) -> Bool {
  above.get(row) == -1 or parent_position(above, positions, row) >= 0
}

// Rows and positions name each other, and the rows that are placed form a tree in depth-first
// order.
pub spec fn is_laid_out(above: [Int], rows: [Int], parents: [Int], positions: [Int]) -> Bool {
  positions.size == above.size
    and parents.size == rows.size
    and (every at, row in rows { 0 <= row < above.size and positions[row] == at })
    and (every row, at in positions { at == -1 or (0 <= at < rows.size and rows[at] == row) })
    and (every at, row in rows {
      parents[at] == parent_position(above, positions, row) and (above[row] == -1) == (at == 0)
    })
    and is_depth_first(parents)
}

// A row is only placed after the earlier rows that have the same parent.
pub spec fn keeps_sibling_order(above: [Int], positions: [Int]) -> Bool {
  positions.size == above.size and every row, at in positions {
    every earlier in 0..row {
      if at >= 0 and above[earlier] == above[row] { 0 <= positions[earlier] < at }
    }
  }
}

// The first branch holds every node, and a branch that starts inside another ends inside it.
pub spec fn are_nested(ends: [Int]) -> Bool {
  ends.size > 0
    and ends[0] == ends.size
    and (every at in 0..ends.size { at < ends[at] <= ends.size })
    and every outer in 0..ends.size {
      every inner in outer..ends.size {
        if inner < ends[outer] { ends[inner] <= ends[outer] }
      }
    }
}

// A node comes after its parent, and is in just its own branch and those that its parent is in.
pub spec fn is_child(ends: [Int], node: Int, parent: Int) -> Bool {
  0 <= parent < node and every branch in 0..ends.size {
    (branch <= node < ends[branch]) == (branch == node or branch <= parent < ends[branch])
  }
}

// Each row from `first` on is listed once, under its parent.
spec fn are_children(above: [Int], children: [List<Int>], first: Int) -> Bool {
  children.size == above.size
    and (every parent, rows in children {
      every at, row in rows {
        first <= row and above.get(row) == parent and every earlier in 0..at { rows[earlier] > row }
      }
    })
    and every row, parent in above {
      if row >= first and 0 <= parent < children.size { children[parent].has(row) }
    }
}

// The rows that have been reached but not placed are pending, once each.
spec fn are_pending(above: [Int], positions: [Int], pending: [Int]) -> Bool {
  (every row in pending {
    positions.get(row) == -1 and is_reached(above, positions, row)
  })
    and (every at, row in pending {
      every earlier in 0..at { pending[earlier] != row }
    })
    and every row, position in positions {
      if position == -1 and is_reached(above, positions, row) { pending.has(row) }
    }
}

// Each pending row could be placed next, and the deepest are on top of the stack.
spec fn are_deepest_last(above: [Int], parents: [Int], positions: [Int], pending: [Int]) -> Bool {
  every at, row in pending {
    parent = parent_position(above, positions, row)
    (every earlier in 0..at {
      parent_position(above, positions, pending[earlier]) <= parent
    })
      and every later, its_parent in parents {
        if later > parent { its_parent >= parent }
      }
  }
}

// Of two siblings that are pending, the earlier row is nearer the top of the stack.
spec fn are_first_sibling_last(above: [Int], pending: [Int]) -> Bool {
  every at, row in pending {
    every below in 0..at {
      if above.get(pending[below]) == above.get(row) { pending[below] > row }
    }
  }
}

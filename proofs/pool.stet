// Lemmas for marking nodes that are ruled out, and sweeping them away.
part of pool

// It makes no difference whether stale nodes are swept away before an answer or after it.
proof fn side_still_in(tree: Tree, nodes: [Int], ruled_out: [Bool], branch: Int, is_under: Bool) {
  claim still_in(on_side(tree, nodes, branch, is_under), ruled_out)
    == on_side(tree, still_in(nodes, ruled_out), branch, is_under)
}

// Ruling out a node takes it from those that are still in, if it's listed, and takes no other.
proof fn one_fewer_still_in(nodes: [Int], ruled_out: [Bool], node: Int) {
  require are_positions(nodes, ruled_out.size) and ruled_out.get(node) == false

  spec marked = ruled_out.with_item_at(node, true)
  spec before = still_in(nodes, ruled_out)
  spec after = still_in(nodes, marked)
  claim if nodes.has(node) { after.size == before.size - 1 } else { after == before }
}

// Sweeping keeps the rest in order.
proof fn stay_in_order(nodes: [Int], ruled_out: [Bool]) {
  require are_positions(nodes, ruled_out.size)
  claim are_positions(still_in(nodes, ruled_out), ruled_out.size)
}

// Putting back nodes that are all still in adds no stale ones.
proof fn as_many_stale(before: [Int], restored: [Int], after: [Int], ruled_out: [Bool]) {
  require is_permutation(after, before + restored)
  require every node in restored { ruled_out.get(node) == false }
  claim still_in(after, ruled_out).size == still_in(before, ruled_out).size + restored.size
}

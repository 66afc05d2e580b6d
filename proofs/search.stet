// Lemmas for ruling out a node, and taking back an answer.
part of search

// What a search has been told decides its candidates, and so all that it says.
pub proof fn Search.is_the_same_as(self, earlier: Search) {
  require @is_ahead_of(earlier, 0)
  claim @remaining() == earlier.remaining()

  same_members_sorted(@remaining(), earlier.remaining(), (a, b) => a < b)
}

// It makes no difference whether stale nodes are swept away before an answer or after it.
proof fn side_still_in(tree: Tree, nodes: [Int], ruled_out: [Bool], branch: Int, is_under: Bool) {
  claim still_in(on_side(tree, nodes, branch, is_under), ruled_out)
    == on_side(tree, still_in(nodes, ruled_out), branch, is_under)
}

// Ruling out a node takes it from those that are still in, if it's listed, and takes no other.
proof fn one_fewer_still_in(tree: Tree, nodes: [Int], ruled_out: [Bool], node: Int) {
  require are_candidates(tree, nodes) and ruled_out.get(node) == false

  spec marked = ruled_out.with_item_at(node, true)
  spec before = still_in(nodes, ruled_out)
  spec after = still_in(nodes, marked)
  claim if nodes.has(node) { after.size == before.size - 1 } else { after == before }

  if not nodes.has(node) {
    filter_same(nodes, each => ruled_out.get(each) == false, each => marked.get(each) == false)
  }
}

// This says by name what a search's own claims say by position.
proof fn Search.candidates_are_possible(self) {
  claim every name: Text { @is_candidate(name) == @is_possible(name) }
}

// Sweeping keeps the rest in order.
proof fn stay_candidates(tree: Tree, nodes: [Int], ruled_out: [Bool]) {
  require nodes.size == 0 or are_candidates(tree, nodes)
  claim still_in(nodes, ruled_out).size == 0 or are_candidates(tree, still_in(nodes, ruled_out))
}

// Putting back nodes that are all still in adds no stale ones.
proof fn as_many_stale(before: [Int], restored: [Int], after: [Int], ruled_out: [Bool]) {
  require is_permutation(after, before + restored)
  require every node in restored { ruled_out.get(node) == false }
  claim still_in(after, ruled_out).size == still_in(before, ruled_out).size + restored.size
}

// Keeps one search's candidates, so that ruling one out doesn't take a pass over them all.
//
// Removing a node from a list moves all those after it. So a node that's ruled out is only marked,
// and stays listed for a while as a stale node. No code outside this module has to allow for that.

// locate.stet's line covers this file too, but without this one `stet add` still warns of guards.
must not panic

part proofs/pool

import ./candidates { are_candidates, is_side, on_side, pruned, rejoined }
import ./tree { Tree }

// Once more than one listed node in this many is stale, a single pass sweeps them all away.
const sweep_ratio = 16

pub type Pool {
  listed: List<Int>,      // The candidates and the stale nodes, in rising order.
  count: Int,             // How many candidates there are. Sweeping doesn't change that.
  ruled_out: List<Bool>,  // By position, for the whole tree.
}
  claim are_positions(@listed, @ruled_out.size)
  claim @count == @remaining().size and @count > 0

  // So a pass over the list is little more than one over the candidates.
  claim (@listed.size - @count) * sweep_ratio <= @listed.size

// Starts with every node but the headings.
pub fn Pool.new(tree: Tree) -> Pool {
  claim result.is_for(tree) and result.marks().all(is_marked => not is_marked)
  claim every node in 0..tree.nodes.size {
    result.remaining().has(node) == (not tree.nodes[node].is_heading)
  }

  var listed = List.filled_by(tree.nodes.size, position => position)
  listed.retain(position => not tree.nodes[position].is_heading)
  Pool { count: listed.size, listed, ruled_out: List.filled(tree.nodes.size, false) }
}

// Returns the candidates' positions, in rising order.
pub fn Pool.positions(self) -> List<Int> {
  claim result == @remaining() and are_positions(result, @marks().size)

  @without_stale(copy @listed)
}

// Keeps just the candidates that agree with an answer, and returns what `restore` needs to undo
// that: the other candidates, and any stale nodes among them. If no candidate agrees, it returns
// none and changes nothing.
pub fn Pool.narrow(edit self, tree: Tree, branch: Int, is_under: Bool) -> List<Int>? {
  proved require @is_for(tree) and 0 <= branch < tree.nodes.size

  spec agreeing = on_side(tree, (old self).remaining(), branch, is_under)
  claim (result is none) == (agreeing.size == 0)
  claim if result is some(dropped) {
    @remaining() == agreeing
      and @held() == agreeing
      and dropped == on_side(tree, (old self).held(), branch, not is_under)
      and is_side(tree, dropped, branch, not is_under)
  } else {
    identical(self, old self)
  }

  claim @is_for(tree) and identical(@marks(), (old self).marks())

  proof side_still_in(tree, @listed, @ruled_out, branch, is_under)
  kept = @without_stale(pruned(tree, @listed, branch, is_under))
  if kept.is_empty() { return none }
  dropped = pruned(tree, @listed, branch, not is_under)
  prove still_in(kept, @ruled_out) == kept
  @count = kept.size
  @listed = kept
  dropped
}

// Undoes the latest `narrow`, except that nodes which have been ruled out stay out.
pub fn Pool.restore(edit self, tree: Tree, branch: Int, is_under: Bool, take dropped: List<Int>) {
  proved require @is_for(tree) and is_side(tree, @held(), branch, is_under)
  proved require is_side(tree, dropped, branch, not is_under)
  claim every node: Int {
    @held().has(node) == ((old self).held().has(node) or still_in(old dropped, @marks()).has(node))
  }

  claim identical(@marks(), (old self).marks())

  proof stay_in_order(dropped, @ruled_out)
  sweep(edit dropped, @ruled_out)
  spec before = @listed
  @count += dropped.size
  @listed = if is_under {
    rejoined(tree, branch, yes: @listed, no: dropped)
  } else {
    rejoined(tree, branch, yes: dropped, no: @listed)
  }

  proof as_many_stale(before, dropped, @listed, @ruled_out)
}

// Rules a node out for good, whether or not it's a candidate now. If it's the last candidate, this
// returns false and changes nothing.
pub fn Pool.rule_out(edit self, node: Int) -> Bool {
  proved require 0 <= node < @marks().size

  spec before = (old self).remaining()
  claim result == not (before.has(node) and before.size == 1)
  claim if result {
    @marks() == (old self).marks().with_item_at(node, true) and every other: Int {
      @remaining().has(other) == (before.has(other) and other != node)
    }
  } else {
    identical(self, old self)
  }

  claim if not before.has(node) { @remaining() == before }
  claim every other in @held() { (old self).held().has(other) }

  if @ruled_out[node] { return true }
  proof one_fewer_still_in(@listed, @ruled_out, node)
  if @is_listed(node) {
    if @count == 1 { return false }
    @count -= 1
  }

  @ruled_out[node] = true
  if (@listed.size - @count) * sweep_ratio > @listed.size { sweep(edit @listed, @ruled_out) }
  true
}

// This is a binary search, where `has` would take a pass over the list.
fn Pool.is_listed(self, node: Int) -> Bool {
  claim result == @listed.has(node)

  @listed.get(@listed.partition_point(other => other < node)) == node
}

// Sweeps some of the listed nodes, which needs no pass over them if the list has no stale ones.
fn Pool.without_stale(self, take nodes: List<Int>) -> List<Int> {
  proved require every node in nodes { @listed.has(node) }
  claim result == still_in(old nodes, @ruled_out)

  if @count < @listed.size { sweep(edit nodes, @ruled_out) }
  nodes
}

fn sweep(edit nodes: List<Int>, ruled_out: [Bool]) {
  proved require every node in nodes { 0 <= node < ruled_out.size }
  claim nodes == still_in(old nodes, ruled_out)

  nodes.retain(node => not ruled_out[node])
}

// The claims above are written in these terms.

// The candidates' positions, in rising order.
pub spec fn Pool.remaining(self) -> [Int] { still_in(@listed, @ruled_out) }

// The candidates' positions, and those of the stale nodes.
pub spec fn Pool.held(self) -> [Int] { @listed }

// Whether the node at each position has been ruled out.
pub spec fn Pool.marks(self) -> [Bool] { @ruled_out }

pub spec fn Pool.is_for(self, tree: Tree) -> Bool { @ruled_out.size == tree.nodes.size }

spec fn still_in(nodes: [Int], ruled_out: [Bool]) -> [Int] {
  claim every node: Int {
    result.has(node) == (nodes.has(node) and ruled_out.get(node) == false)
  }

  nodes.filter(node => ruled_out.get(node) == false)
}

// Whether these are positions in a tree of this size, in rising order.
spec fn are_positions(nodes: [Int], size: Int) -> Bool {
  (every node in nodes { 0 <= node < size }) and every i in 0..nodes.size {
    every j in 0..i { nodes[j] < nodes[i] }
  }
}

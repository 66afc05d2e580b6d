// Lemmas for giving an answer, and taking it back.
part of search

// What a search has been told decides its candidates, and so all that it says.
pub proof fn Search.is_the_same_as(self, earlier: Search) {
  require @is_ahead_of(earlier, 0)
  claim @remaining() == earlier.remaining()

  same_members_sorted(@remaining(), earlier.remaining(), (a, b) => a < b)
}

// This says by name what a search's own claims say by position.
proof fn Search.candidates_are_possible(self) {
  claim every name: Text { @is_candidate(name) == @is_possible(name) }
}

// An answer could be truthful just when it leaves some candidate.
proof fn Search.could_answer_by_position(self, branch: Str, is_under: Bool) {
  require @tree.positions.has(branch)

  spec kept = on_side(@tree, @remaining(), @tree.positions[branch], is_under)
  claim @could_answer(branch, is_under) == (kept.size > 0)

  if kept.size > 0 { prove @remaining().has(kept[0]) }
}

// Says where a search or a plan ends, once no allowed question separates its candidates.
import ./candidates { are_candidates }
import ./tree { Tree }

// A search's `Next` and a plan's `Lead` each have these two cases, beside one of their own.
pub type Outcome = found(Text) | undecided(List<Text>)

pub fn outcome_of(tree: Tree, candidates: [Int]) -> Outcome {
  proved require are_candidates(tree, candidates)

  names = tree.names_at(candidates)
  if names.size == 1 { :found(names[0]) } else { :undecided(names) }
}

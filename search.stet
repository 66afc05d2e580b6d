// One search for one unknown node, an answer at a time.
import ./candidates { best_question, pruned }
import ./plan { Plan, plan_for }
import ./split { Side }
import ./tree { Tree }

// "Is the target `branch`, or anywhere under it?" `yes` and `no` are what each answer would leave.
pub data Question { branch: Text, cost: Int, yes: Side, no: Side }

pub type Next =
  | ask(Question)
  | found(Text)
  | undecided(List<Text>)  // No allowed question separates these two or more candidates.

pub type SearchError = unknown_branch(Text) | contradiction(Text)

SearchError is Shown {
  fn text(self) -> Text {
    match self {
      :unknown_branch(name) => "\"{name}\" isn't in the tree"
      :contradiction(name) => "that answer about \"{name}\" would leave no candidates"
    }
  }
}

pub type Search { tree: Tree, remaining: List<Int>, skipped: Set<Int> }

// Every node starts as a candidate, even one whose likelihood is 0.
pub fn Search.new(take tree: Tree) -> Search {
  remaining = List.filled_by(tree.nodes.size, position => position)
  Search { tree, remaining, skipped: Set() }
}

// Returns the best question, or the outcome if there's nothing left to ask.
pub fn Search.next(self) -> Next {
  if best_question(@tree, @skipped, @remaining) is some(choice) {
    split = choice.split
    branch = @tree.nodes[choice.branch].name
    return :ask(Question { branch, cost: split.cost, yes: split.yes, no: split.no })
  }

  names = @candidates()
  if names.size == 1 { :found(names[0]) } else { :undecided(names) }
}

// Records whether the target is under a branch, which needn't be the one that was proposed. An
// answer that's refused changes nothing.
pub fn Search.answer(edit self, branch: Str, is_under: Bool) fails SearchError {
  position = @tree.positions.get(branch) else fail SearchError.unknown_branch(branch)
  kept = pruned(@tree, @remaining, position, is_under)
  if kept.is_empty() { fail SearchError.contradiction(branch) }
  @remaining = kept
}

// Never proposes this question again. Those about branches inside it are still allowed, and so is
// an answer to it, if one turns up later.
pub fn Search.skip(edit self, branch: Str) fails SearchError {
  position = @tree.positions.get(branch) else fail SearchError.unknown_branch(branch)
  @skipped.add(position)
}

// Returns the nodes that agree with every answer so far, in tree order.
pub fn Search.candidates(self) -> List<Text> { @remaining.map(node => @tree.nodes[node].name) }

// Returns all that this search would ask from here on, if nothing more is skipped.
pub fn Search.plan(self) -> Plan { plan_for(@tree, @skipped, @remaining) }

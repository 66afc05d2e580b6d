// A slow, plain reading of the spec, which calls none of the package's code.
import locate { Next, Node, Question, Side }

pub fn is_under(nodes: [Node], name: Str, branch: Str) -> Bool {
  if name == branch { return true }
  parent = nodes.first_where(node => node.name == name)?.parent else return false
  is_under(nodes, parent, branch)
}

fn in_tree_order(nodes: [Node], parent: Str?) -> List<Node> {
  nodes
    .filter(node => node.parent == parent)
    .flat_map(node => [node] + in_tree_order(nodes, node.name))
}

pub data Model { nodes: List<Node>, candidates: List<Node>, skipped: List<Text> = [] }

pub fn Model.new(given: [Node]) -> Model {
  nodes = in_tree_order(given, none)
  Model { nodes, candidates: nodes }
}

pub fn Model.names(self) -> List<Text> { @candidates.map(node => node.name) }

fn Model.agreeing(self, branch: Str, answer: Bool) -> List<Node> {
  @candidates.filter(node => is_under(@nodes, node.name, branch) == answer)
}

// Returns false if the answer is refused.
pub fn Model.answer(edit self, branch: Str, answer: Bool) -> Bool {
  kept = @agreeing(branch, answer)
  if kept.is_empty() { return false }
  @candidates = kept
  true
}

fn Model.side(self, branch: Str, answer: Bool) -> Side {
  kept = @agreeing(branch, answer)
  Side { count: kept.size, likelihood: kept.sum(node => node.likelihood) }
}

// Every cost in a sample tree divides 12, so these scores are exact.
fn score(question: Question) -> (Bool, Int, Int) {
  scale = if question.cost == 0 { 1 } else { 12 / question.cost }
  by_likelihood = question.yes.likelihood * question.no.likelihood * scale
  (question.cost == 0, by_likelihood, question.yes.count * question.no.count * scale)
}

// This tries every node in the tree, whether or not it's a candidate.
pub fn Model.next(self) -> Next {
  var best: Question? = none
  for node in @nodes {
    cost = node.cost else continue
    if @skipped.has(node.name) { continue }
    question = Question {
      branch: node.name,
      cost,
      yes: @side(node.name, true),
      no: @side(node.name, false),
    }

    if question.yes.count == 0 or question.no.count == 0 { continue }
    if best is some(leader) and score(leader) >= score(question) { continue }
    best = question
  }

  if best is some(question) { return :ask(question) }
  if @candidates.size == 1 { :found(@candidates[0].name) } else { :undecided(@names()) }
}

// A slow, plain reading of the spec, which calls none of the package's code.
import big
import locate { Answer, Next, Node, Question, Side, TreeError }

pub fn is_under(nodes: [Node], name: Str, branch: Str) -> Bool {
  if name == branch { return true }
  parent = nodes.first_where(node => node.name == name)?.parent else return false
  is_under(nodes, parent, branch)
}

fn in_tree_order(nodes: [Node], parent: Str?) -> List<Node> {
  nodes
    .filter(node => node.parent == parent)
    .flat_map(node => [node] + in_tree_order(nodes, node.name))
}

pub data Model {
  nodes: List<Node>,
  branches: Map<Text, Set<Text>>,  // The names at or under each node.
  candidates: List<Node>,
  skipped: List<Text> = [],
  ruled_out: List<Text> = [],
  answers: List<Answer> = [],
}

pub fn Model.new(given: [Node]) -> Model {
  nodes = in_tree_order(given, none)
  names = nodes.map(node => node.name)
  branches = Map.of(names, top => (top, Set.of(names.filter(name => is_under(nodes, name, top)))))
  Model { nodes, branches, candidates: nodes.filter(node => not node.is_heading) }
}

pub fn Model.names(self) -> List<Text> { @candidates.map(node => node.name) }

fn Model.agreeing(self, branch: Str, answer: Bool) -> List<Node> {
  inside = @branches[branch]
  @candidates.filter(node => inside.has(node.name) == answer)
}

// Returns false if the answer is refused.
pub fn Model.answer(edit self, branch: Str, answer: Bool) -> Bool {
  kept = @agreeing(branch, answer)
  if kept.is_empty() { return false }
  @candidates = kept
  @answers.push(Answer { branch, is_under: answer })
  true
}

// Starts again from the whole tree, with all but the last answer. Returns none if it's refused.
pub fn Model.take_back(edit self) -> Answer? {
  last = try @answers.pop()
  @candidates = @nodes.filter(node => not node.is_heading and not @ruled_out.has(node.name))
  for answer in @answers { @candidates = @agreeing(answer.branch, answer.is_under) }
  last
}

// Returns false if it's refused.
pub fn Model.rule_out(edit self, name: Str) -> Bool {
  kept = @candidates.filter(node => node.name != name)
  if kept.is_empty() { return false }
  @candidates = kept
  @ruled_out.push(name)
  true
}

fn Model.side(self, branch: Str, answer: Bool) -> Side {
  kept = @agreeing(branch, answer)
  Side { count: kept.size, likelihood: kept.sum(node => node.likelihood) }
}

pub fn exact(number: Int) -> big.Integer { big.Integer.from_int(number) }

fn likelihood_product(question: Question) -> big.Integer {
  exact(question.yes.likelihood).mul_int(question.no.likelihood)
}

// How many candidates a question is expected to rule out, times their whole likelihood.
fn cross_product(question: Question) -> big.Integer {
  if_yes = exact(question.yes.likelihood).mul_int(question.no.count)
  if_no = exact(question.no.likelihood).mul_int(question.yes.count)
  if_yes.add(if_no)
}

fn count_product(question: Question) -> big.Integer {
  exact(question.yes.count * question.no.count)
}

// The fractions are compared by multiplying them out, in numbers that can't overflow.
fn is_better(a: Question, b: Question) -> Bool {
  if (a.cost == 0) != (b.cost == 0) { return a.cost == 0 }
  (a_cost, b_cost) = if a.cost == 0 { (1, 1) } else { (Int(a.cost), Int(b.cost)) }
  order = likelihood_product(a).mul_int(b_cost).compare(likelihood_product(b).mul_int(a_cost))
  if order != 0 { return order > 0 }
  tie_order = cross_product(a).mul_int(b_cost).compare(cross_product(b).mul_int(a_cost))
  if tie_order != 0 { return tie_order > 0 }
  count_product(a).mul_int(b_cost).compare(count_product(b).mul_int(a_cost)) > 0
}

// This tries every node in the tree, whether or not it's a candidate.
pub fn Model.next(self) -> Next {
  var best: Question? = none
  for node in @nodes {
    cost = node.cost else continue
    if @skipped.has(node.name) { continue }
    question = Question {
      branch: node.name,
      cost,
      yes: @side(node.name, true),
      no: @side(node.name, false),
    }

    if question.yes.count == 0 or question.no.count == 0 { continue }
    if best is some(leader) and not is_better(question, leader) { continue }
    best = question
  }

  if best is some(question) { return :ask(question) }
  if @candidates.size == 1 { :found(@candidates[0].name) } else { :undecided(@names()) }
}

// Whether some way up from a node is longer than the list, and so has to repeat itself.
fn goes_round(nodes: [Node], from: Node) -> Bool {
  var reached: List<Node> = [from]
  for _ in nodes {
    reached = nodes.filter(node => reached.any(child => child.parent == node.name))
  }

  not reached.is_empty()
}

// Returns every error that's true of a list of nodes.
pub fn faults(nodes: [Node]) -> List<TreeError> {
  var found = List<TreeError>(), total = exact(0)
  if nodes.is_empty() { found.push(:empty) }
  if nodes.size > 0 and nodes.count(node => not node.is_heading) == 0 { found.push(:only_headings) }
  for row, node in nodes {
    name = node.name
    earlier = nodes[..row]
    if earlier.any(other => other.name == name) { found.push(:duplicate_name(name)) }
    if node.parent is some(parent) {
      if not nodes.any(other => other.name == parent) { found.push(:unknown_parent(name)) }
    } else if earlier.any(other => other.parent is none) {
      found.push(:second_root(name))
    }

    if goes_round(nodes, node) { found.push(:cycle(name)) }
    if node.likelihood < 0 { found.push(:negative_likelihood(name)) }
    if node.cost is some(cost) and cost < 0 { found.push(:negative_cost(name)) }
    if node.is_heading and node.likelihood > 0 { found.push(:heading_with_likelihood(name)) }
    total = total.add(exact(max(node.likelihood, 0)))
  }

  if total.to_int() is none { found.push(:likelihoods_too_large) }
  found
}

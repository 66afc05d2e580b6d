// Short ways to start a search, to say what's expected of it, and to pick a node.
import locate { Answer, Next, Node, Plan, Question, Search, Side, Tree }

pub fn start(nodes: [Node]) -> Search { Search.new(Tree.new(nodes)) }

pub fn proposed(search: Search) -> Text? {
  if search.next() is :ask(question) { question.branch } else { none }
}

// Each side is its count, and then its likelihood.
pub fn asks(branch: Str, cost: Int, yes: (Int, Int), no: (Int, Int)) -> Next {
  :ask(Question {
    branch,
    cost,
    yes: Side { count: yes.0, likelihood: yes.1 },
    no: Side { count: no.0, likelihood: no.1 },
  })
}

pub fn yes_to(branch: Str) -> Answer { Answer { branch, is_under: true } }
pub fn no_to(branch: Str) -> Answer { Answer { branch, is_under: false } }

// The branches that a plan asks about, in the order of its steps.
pub fn branches_of(plan: Plan) -> List<Text> { plan.steps.map(step => step.branch) }

// The expected cost, to as many places as a plan's text gives.
pub fn written_cost(plan: Plan) -> Text { plan.expected_cost.to_fixed(2) }

// Turns a generated number into a row of a list, which mustn't be empty.
pub fn picked_row<T>(items: [T], pick: Int) -> Int { pick % items.size }

pub fn picked_name(nodes: [Node], pick: Int) -> Text { nodes[picked_row(nodes, pick)].name }

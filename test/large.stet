// Runs large trees of the most awkward shapes through the built package, and prints the times.
import json
import locate { Answer, Node, Plan, Search, Tree }

// A comb is a chain with one more leaf on each link. A broom is a chain with a bush at its end, and
// one leaf at its top.
type Shape = chain | bushy | star | comb | broom

fn nodes_of(shape: Shape, size: Size) -> List<Node> {
  List.filled_by(size, row => {
    parent = match shape {
      :chain => row - 1
      :bushy => (row - 1) / 4
      :star => 0
      :comb => (row - 1) / 2 * 2
      :broom if row <= 2 => 0
      :broom => if row <= size / 2 { row - 1 } else { size / 2 + (row - size / 2 - 1) / 4 }
    }

    Node {
      name: "n{row}",
      parent: if row == 0 { none } else { "n{parent}" },
      likelihood: 1 + row * 7919 % 1000,
      cost: 1 + row * 31 % 7,
    }
  })
}

// Every node with children becomes a heading, and all the leaves and questions are made alike.
fn with_headings(nodes: [Node]) -> List<Node> {
  parents = Set.of(nodes.filter_map(node => node.parent))
  nodes.map(node => {
    is_heading = parents.has(node.name)
    Node { ..node, is_heading, likelihood: if is_heading { 0 } else { 1 }, cost: 1 }
  })
}

fn check_finds_each(plan: Plan, names: [Text]) {
  var found = Set<Text>()
  for step in plan.steps {
    if step.if_yes is :found(name) { found.add(name) }
    if step.if_no is :found(name) { found.add(name) }
  }

  if found != Set.of(names) { panic("the plan doesn't find just the candidates") }
}

fn try_tree(title: Str, nodes: [Node], candidates: Int) {
  began = Clock.monotonic()
  tree = Tree.new(nodes)
  var search = Search.new(tree)
  built = Clock.monotonic()

  plan = search.plan()
  if plan.steps.size != candidates - 1 { panic("the plan doesn't tell every candidate apart") }
  if plan.text().lines().size != 3 * plan.steps.size + 1 { panic("the plan's text is incomplete") }
  planned = Clock.monotonic()

  target = "n{nodes.size - 1}"
  var answers = 0
  while search.next() is :ask(question) {
    search.answer(question.branch, tree.is_under(target, question.branch))
    answers += 1
  }

  if search.next() != :found(target) { panic("the search missed its target") }
  searched = Clock.monotonic()

  for _ in 0..answers { search.take_back() }
  times = "tree {built - began}, plan {planned - built}, search {searched - planned}"
  Console.print("{title} of {nodes.size}: {times}, back {Clock.monotonic() - searched}")
  if search.candidates() != Search.new(tree).candidates() { panic("not every candidate came back") }
  if json.decode<Plan>(json.encode(plan)) != plan { panic("the plan's JSON is incomplete") }
  check_finds_each(plan, nodes.filter(node => not node.is_heading).map(node => node.name))
}

// Says "no" to every leaf of a heading but the last, and then takes it all back.
fn try_many_answers(leaves: Size) {
  began = Clock.monotonic()
  names = List.filled_by(leaves, row => "n{row}")
  top = Node { name: "top", likelihood: 0, cost: none, is_heading: true }
  nodes = [top] + names.map(name => Node { name, parent: "top", likelihood: 1, cost: 1 })
  var search = Search.new(Tree.new(nodes))

  denied = names[..leaves - 1]
  for name in denied { search.answer(name, false) }
  if search.next() != :found(names[leaves - 1]) { panic("the last leaf wasn't found") }

  for branch in reverse denied {
    if search.take_back() != (Answer { branch, is_under: false }) {
      panic("wrong answer taken back")
    }
  }

  if search.candidates() != names { panic("the leaves didn't all come back in order") }
  Console.print("{denied.size} answers given and taken back: {Clock.monotonic() - began}")
}

fn main() {
  million = 1_000_000
  try_tree("chain", nodes_of(:chain, million), million)
  try_tree("bushy", nodes_of(:bushy, million), million)

  // Each question rules out one node, so the work is quadratic.
  try_tree("star", nodes_of(:star, 10_000), 10_000)

  try_tree("bushy with headings", with_headings(nodes_of(:bushy, million)), 750_000)
  try_tree("comb with headings", with_headings(nodes_of(:comb, million)), 500_000)
  try_tree("broom with headings", with_headings(nodes_of(:broom, million)), 375_001)

  try_many_answers(10_000)
}

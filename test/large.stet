// Runs large trees of the most awkward shapes through the built package, and prints the times.
import locate { Node, Search, Tree }

type Shape = chain | bushy | star

fn nodes_of(shape: Shape, size: Size) -> List<Node> {
  List.filled_by(size, row => {
    parent = match shape {
      :chain => row - 1
      :bushy => (row - 1) / 4
      :star => 0
    }

    Node {
      name: "n{row}",
      parent: if row == 0 { none } else { "n{parent}" },
      likelihood: 1 + row * 7919 % 1000,
      cost: 1 + row * 31 % 7,
    }
  })
}

fn try_shape(shape: Shape, size: Size) {
  nodes = nodes_of(shape, size)
  began = Clock.monotonic()
  tree = Tree.new(nodes)
  var search = Search.new(tree)
  built = Clock.monotonic()

  plan = search.plan()
  if plan.steps.size != size - 1 { panic("the plan doesn't tell every node apart") }
  if plan.text().lines().size != 3 * plan.steps.size + 1 { panic("the plan's text is incomplete") }
  planned = Clock.monotonic()

  target = "n{size - 1}"
  while search.next() is :ask(question) {
    search.answer(question.branch, tree.is_under(target, question.branch))
  }

  if search.next() != :found(target) { panic("the search missed its target") }
  times = "tree {built - began}, plan {planned - built}, search {Clock.monotonic() - planned}"
  Console.print("{shape} of {size}: {times}")
}

fn main() {
  try_shape(:chain, 1_000_000)
  try_shape(:bushy, 1_000_000)
  try_shape(:star, 10_000)  // Each question rules out one node, so the work is quadratic.
}

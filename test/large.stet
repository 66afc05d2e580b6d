// Runs large trees of the most awkward shapes through the built package, and prints the times.
import json
import locate { Answer, Node, Plan, Search, Tree }
import ./job { Job }
import ./trees { Shape, heading_over, million, names_up_to, with_headings, with_varied_numbers }

// This is the size for a job whose work is quadratic, since each question rules out one node.
const quadratic_size = 10_000

fn names_found_by(plan: Plan) -> Set<Text> {
  var found = Set<Text>()
  for step in plan.steps {
    if step.if_yes is :found(name) { found.add(name) }
    if step.if_no is :found(name) { found.add(name) }
  }

  found
}

fn try_plan(title: Str, search: Search, candidates: [Text]) {
  job = Job.new("{title}, plan")
  plan = search.plan()
  job.check(plan.steps.size == candidates.size - 1, "every candidate to be told apart")
  job.check(plan.text().lines().size == 3 * plan.steps.size + 1, "every step in the text")
  job.finish()

  job.check(json.decode<Plan>(json.encode(plan)) == plan, "the whole plan in its JSON")
  job.check(names_found_by(plan) == Set.of(candidates), "just the candidates to be found")
}

// Answers truthfully until the target is found, and then takes it all back.
fn try_search(title: Str, edit search: Search, target: Str) {
  asking = Job.new("{title}, search")
  var answers = 0
  while search.next() is :ask(question) {
    search.answer(question.branch, search.tree.is_under(target, question.branch))
    answers += 1
  }

  asking.check(search.next() == :found(target), "the target to be found")
  asking.finish()

  undoing = Job.new("{title}, taking back")
  for _ in 0..answers { search.take_back() }
  undoing.finish()
  undoing.check(search.candidates() == Search.new(search.tree).candidates(), "every candidate back")
}

fn try_tree(kind: Str, nodes: [Node]) {
  title = "{kind} of {nodes.size}"
  job = Job.new("{title}, tree")
  var search = Search.new(Tree.new(nodes))
  job.finish()

  try_plan(title, search, nodes.filter(node => not node.is_heading).map(node => node.name))
  try_search(title, edit search, nodes[nodes.size - 1].name)
}

// Says "no" to every leaf of a heading but the last, and then takes it all back.
fn try_many_answers(leaves: Size) {
  names = names_up_to(leaves)
  denied = names[..leaves - 1]
  job = Job.new("{denied.size} answers given and taken back")
  var search = Search.new(Tree.new(heading_over(names)))
  for name in denied { search.answer(name, false) }
  job.check(search.next() == :found(names[leaves - 1]), "the last leaf to be found")

  for branch in reverse denied {
    job.check(search.take_back() == Answer { branch, is_under: false }, "the latest answer back")
  }

  job.check(search.candidates() == names, "every leaf back, in order")
  job.finish()
}

fn main() {
  try_tree("chain", with_varied_numbers(Shape.chain.nodes(million)))
  try_tree("bush", with_varied_numbers(Shape.bush.nodes(million)))
  try_tree("star", with_varied_numbers(Shape.star.nodes(quadratic_size)))

  for shape in [Shape.bush, Shape.comb, Shape.broom] {
    try_tree("{shape.name} with headings", with_headings(shape.nodes(million)))
  }

  try_many_answers(quadratic_size)
}

// Rules out most of a million nodes, one at a time, and panics if that takes more than seconds.
import locate { Search, Tree }
import random
import ./job { Job }
import ./trees { Shape, heading_over, million, names_up_to }

// Each job takes a second or less, and would take minutes if every call made a pass over the tree.
const time_limit = 10s

fn rule_out_in_time(job: Job, edit search: Search, names: [Text]) {
  for name in names {
    search.rule_out(name)
    job.check_time()
  }
}

fn refuses_as_last(edit search: Search, name: Str) -> Bool {
  search.rule_out(name) catch :last_candidate(_) { return true }
  false
}

fn try_every_other_node(bush: Tree, names: [Text]) {
  var search = Search.new(bush)
  job = Job.new("every other node of a bush", time_limit)
  rule_out_in_time(job, edit search, List.filled_by(names.size / 2, half => names[2 * half + 1]))

  // The even half of the million is left. The counts are those at or under n2, and the rest.
  :ask(question) = search.next() else panic("nothing is asked")
  job.check(question.branch == "n2", "a question about n2")
  job.check(question.yes.count == 174_763 and question.no.count == 325_237, "the true counts")
  search.answer("n2", false)
  search.take_back()
  job.check(search.next() == :ask(question), "the same question again")
  job.finish()
}

// `between` has all the leaves but the first and the last.
fn try_all_but_the_ends(title: Str, star: Tree, names: [Text], between: [Text]) {
  first = names[0]
  last = names[names.size - 1]
  var search = Search.new(star)
  job = Job.new(title, time_limit)
  search.answer(first, false)
  rule_out_in_time(job, edit search, between)

  job.check(refuses_as_last(edit search, last), "the last candidate to stay")
  job.check(search.next() == :found(last), "the last leaf to be found")
  search.take_back()
  job.check(search.candidates() == [first, last], "just the first and the last")
  job.finish()
}

type Order = forward | backward | from_the_middle | shuffled

fn Order.arrange(self, names: [Text]) -> List<Text> {
  middle = names.size / 2
  match self {
    :forward => copy names
    :backward => names.reversed()
    :from_the_middle => names[middle..] + names[..middle].reversed()
    :shuffled => {
      var mixed = copy names, rng = random.new(1)
      rng.shuffle(edit mixed)
      mixed
    }
  }
}

// What the search has been told before the ruling out begins.
type History = nothing | answers | answers_taken_back

// Rules out all but a few nodes, some of them twice, and skips as many questions. Neither may cost
// a pass over the tree, and nor may any later call, now that there are so few candidates.
fn try_all_but_a_few(shape: Str, tree: Tree, order: Order, history: History) {
  var search = Search.new(tree)
  everyone = search.candidates()
  few = everyone.first_items(3)
  others = order.arrange(everyone[few.size..])
  denied: List<Text> = if history == :nothing { [] } else { ["n4", "n9"] }

  job = Job.new("all but a few of a {shape}, {order.name}, after {history.name}", time_limit)
  for branch in denied { search.answer(branch, false) }
  if history == :answers_taken_back { search.take_back() }
  rule_out_in_time(job, edit search, others)
  rule_out_in_time(job, edit search, others.first_items(50_000))
  for name in others.last_items(50_000) {
    search.skip(name)
    job.check_time()
  }

  loop {
    _ = search.take_back() catch :no_answer { break }
  }

  for _ in 0..50_000 {
    job.check(search.candidates() == few and search.plan().steps.size == 2, "just those few")
    :ask(question) = search.next() else panic("nothing is asked")
    search.answer(question.branch, false)
    search.take_back()
    job.check_time()
  }

  job.finish()
}

fn main() {
  names = names_up_to(million)
  bush = Tree.new(Shape.bush.nodes(million))
  star = Tree.new(heading_over(names))
  try_every_other_node(bush, names)

  between = names[1..million - 1]
  try_all_but_the_ends("a star's leaves from the front", star, names, between)
  try_all_but_the_ends("a star's leaves from the back", star, names, between.reversed())

  for (shape, tree) in [("bush", bush), ("star", star)] {
    for order in Order.all {
      for history in History.all { try_all_but_a_few(shape, tree, order, history) }
    }
  }
}

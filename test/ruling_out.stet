// Rules out most of a million nodes, one at a time, and panics if that takes more than seconds.
import locate { Node, Search, Tree }
import random

const million = 1_000_000

// Each job takes a second or less, and would take minutes if every call made a pass over the tree.
const time_limit = 10s

type Job { title: Text, began: MonotonicTime }

fn Job.new(title: Str) -> Job { Job { title, began: Clock.monotonic() } }

fn Job.check(self, holds: Bool, what: Str) {
  if holds { return }
  Log.line("{@title}: expected {what}")
  panic("a job went wrong")
}

fn Job.check_time(self) {
  @check(Clock.monotonic() - @began <= time_limit, "to finish in time")
}

fn Job.rule_out(self, edit search: Search, names: [Text]) {
  for name in names {
    search.rule_out(name)
    @check_time()
  }
}

fn Job.finish(self) {
  @check_time()
  Console.print("{@title}: {Clock.monotonic() - @began}")
}

fn refuses_as_last(edit search: Search, name: Str) -> Bool {
  search.rule_out(name) catch :last_candidate(_) { return true }
  false
}

fn bush(names: [Text]) -> Tree {
  Tree.new(List.filled_by(names.size, row => {
    parent: Text? = if row == 0 { none } else { names[(row - 1) / 4] }
    Node { name: names[row], parent, likelihood: 1, cost: 1 }
  }))
}

fn star(names: [Text]) -> Tree {
  top = Node { name: "top", likelihood: 0, cost: none, is_heading: true }
  Tree.new([top] + names.map(name => Node { name, parent: "top", likelihood: 1, cost: 1 }))
}

fn try_every_other_node(names: [Text]) {
  var search = Search.new(bush(names))
  job = Job.new("every other node of a bush")
  job.rule_out(edit search, List.filled_by(names.size / 2, half => names[2 * half + 1]))

  :ask(question) = search.next() else panic("nothing is asked")
  job.check(question.branch == "n2", "a question about n2")
  job.check(question.yes.count == 174_763 and question.no.count == 325_237, "the true counts")
  search.answer("n2", false)
  search.take_back()
  job.check(search.next() == :ask(question), "the same question again")
  job.finish()
}

// `between` has all the leaves but the first and the last.
fn try_all_but_the_ends(title: Str, names: [Text], between: [Text]) {
  first = names[0]
  last = names[names.size - 1]
  var search = Search.new(star(names))
  job = Job.new(title)
  search.answer(first, false)
  job.rule_out(edit search, between)

  job.check(refuses_as_last(edit search, last), "the last candidate to stay")
  job.check(search.next() == :found(last), "the last leaf to be found")
  search.take_back()
  job.check(search.candidates() == [first, last], "just the first and the last")
  job.finish()
}

type Order = forward | backward | from_the_middle | shuffled

fn Order.arrange(self, names: [Text]) -> List<Text> {
  middle = names.size / 2
  match self {
    :forward => copy names
    :backward => names.reversed()
    :from_the_middle => names[middle..] + names[..middle].reversed()
    :shuffled => {
      var mixed = copy names, rng = random.new(1)
      rng.shuffle(edit mixed)
      mixed
    }
  }
}

// What the search has been told before the ruling out begins.
type History = nothing | answers | answers_taken_back

// Rules out all but a few nodes, some of them twice, and skips as many questions. Neither may cost
// a pass over the tree, and nor may any later call, now that there are so few candidates.
fn try_all_but_a_few(shape: Str, tree: Tree, order: Order, history: History) {
  var search = Search.new(tree)
  everyone = search.candidates()
  few = everyone.first_items(3)
  others = order.arrange(everyone[few.size..])
  denied: List<Text> = if history == :nothing { [] } else { ["n4", "n9"] }

  job = Job.new("all but a few of a {shape}, {order.name}, after {history.name}")
  for branch in denied { search.answer(branch, false) }
  if history == :answers_taken_back { search.take_back() }
  job.rule_out(edit search, others)
  job.rule_out(edit search, others.first_items(50_000))
  for name in others.last_items(50_000) {
    search.skip(name)
    job.check_time()
  }

  loop {
    _ = search.take_back() catch :no_answer { break }
  }

  for _ in 0..50_000 {
    job.check(search.candidates() == few and search.plan().steps.size == 2, "just those few")
    :ask(question) = search.next() else panic("nothing is asked")
    search.answer(question.branch, false)
    search.take_back()
    job.check_time()
  }

  job.finish()
}

fn main() {
  names = List.filled_by(million, row => "n{row}")
  try_every_other_node(names)

  between = names[1..million - 1]
  try_all_but_the_ends("a star's leaves from the front", names, between)
  try_all_but_the_ends("a star's leaves from the back", names, between.reversed())

  for (shape, tree) in [("bush", bush(names)), ("star", star(names))] {
    for order in Order.all {
      for history in History.all { try_all_but_a_few(shape, tree, order, history) }
    }
  }
}

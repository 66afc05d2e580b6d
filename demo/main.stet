// Prints a plan for finding why a car won't start, and then asks its questions.
import io
import locate { Node, Search, Tree }

// Likelihoods are cases in a hundred, and costs are minutes. A part with parts of its own has the
// likelihood of a fault that's in none of them.
const car: List<Node> = [
  Node { name: "car", likelihood: 2, cost: none },
  Node { name: "electrics", parent: "car", likelihood: 3, cost: 2 },
  Node { name: "battery", parent: "electrics", likelihood: 35, cost: 3 },
  Node { name: "starter", parent: "electrics", likelihood: 12, cost: 15 },
  Node { name: "immobilizer", parent: "electrics", likelihood: 5, cost: none },
  Node { name: "fuel", parent: "car", likelihood: 2, cost: 10 },
  Node { name: "tank", parent: "fuel", likelihood: 15, cost: 1 },
  Node { name: "pump", parent: "fuel", likelihood: 10, cost: 20 },
  Node { name: "ignition", parent: "car", likelihood: 6, cost: 8 },
  Node { name: "plugs", parent: "ignition", likelihood: 10, cost: 12 },
]

fn main() {
  var search = Search.new(Tree.new(car)), input = io.stdin()
  Console.print("{search.plan()}\n")
  loop {
    match search.next() {
      :ask(question) => {
        Console.print("Is the fault in the {question.branch}? ({question.cost} min) [y, n or skip]")
        line = input.read_line() else return
        match line.utf8_lossy().trim() {
          "y" => search.answer(question.branch, true)
          "n" => search.answer(question.branch, false)
          "skip" => search.skip(question.branch)
          else => Console.print("Please type y, n or skip.")
        }
      }
      :found(name) => return Console.print("Found it: {name}")
      :undecided(names) => return Console.print("No test tells these apart: {names.join(", ")}")
    }
  }
}

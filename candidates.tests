import ./tree { Node }

// The positions are root 0, left 1, a 2, b 3, right 4 and c 5.
fn chosen(candidates: [Int], skipped: [Int]) -> Text? {
  tree = Tree.new([
    Node { name: "root", likelihood: 1, cost: 0 },
    Node { name: "left", parent: "root", likelihood: 1, cost: 1 },
    Node { name: "a", parent: "left", likelihood: 1, cost: 2 },
    Node { name: "b", parent: "left", likelihood: 1, cost: 0 },
    Node { name: "right", parent: "root", likelihood: 1, cost: 1 },
    Node { name: "c", parent: "right", likelihood: 1, cost: 2 },
  ])

  best_question(tree, Set.of(skipped), candidates).map(choice => tree.nodes[choice.branch].name)
}

test "any branch with candidates on both sides is ranked, though its top isn't one of them" {
  expect chosen([2, 5], []) == "left"
  expect chosen([2, 5], [1]) == "right"
  expect chosen([2, 5], [1, 4]) == "a"
  expect chosen([2, 5], [1, 4, 2]) == "c"
  expect chosen([2, 5], [1, 4, 2, 5]) is none
}

test "a branch that holds every candidate isn't asked about" {
  expect chosen([2, 3], [3]) == "a"
  expect chosen([2, 3], [3, 2]) is none
  expect chosen([5], []) is none
}

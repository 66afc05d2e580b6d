#!/bin/sh
# Adds the package to a new project, whose program makes every call that the package offers, and has
# to be proved to finish without a panic.
set -eu

package=$PWD
project=$(mktemp -d)
trap 'rm -rf "$project"' EXIT
cd "$project"
stet new . tool empty
stet add "$package" vendor/locate

cat > src/main.stet <<'END'
must not panic
must terminate

import json
import vendor/locate { Node, Search, Tree }

pub fn call_everything(nodes: [Node], name: Str, branch: Str) -> Text {
  tree = Tree.new(nodes)
  var search = Search.new(tree)
  search.answer(name, false)
  search.skip(search.take_back().branch)
  search.skip(branch)
  search.rule_out(name)
  search.answer(branch, tree.is_under(name, branch))
  if search.next() is :ask(question) { return question.branch }
  search.candidates().join(", ") + search.plan().text() + json.encode(search.plan())
}

fn main() {
  nodes: List<Node> = [Node { name: "lamp", likelihood: Env.args().size, cost: 1 }]
  Console.print(call_everything(nodes, "lamp", "lamp") catch error { "{error}" })
}
END

stet prove

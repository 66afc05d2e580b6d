#!/bin/sh
# Adds the package to a new project, whose program has to be proved never to panic.
set -eu

package=$PWD
project=$(mktemp -d)
trap 'rm -rf "$project"' EXIT
cd "$project"
stet new . tool empty
stet add "$package" vendor/locate

cat > src/main.stet <<'END'
must not panic

import vendor/locate { Node, Search, Tree }

fn main() {
  tree = Tree.new([Node { name: "lamp", likelihood: 1, cost: 1 }])
  Console.print(Search.new(tree).plan().text())
}
END

stet prove

// A slow, plain reading of the spec, which calls none of the package's code.
import locate { Node }

pub fn is_under(nodes: [Node], name: Str, branch: Str) -> Bool {
  if name == branch { return true }
  parent = nodes.first_where(node => node.name == name)?.parent else return false
  is_under(nodes, parent, branch)
}

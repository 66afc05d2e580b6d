// Chooses which branch to ask about next, in order to find one unknown node in a tree.

pub module

import ./tree

pub type Node = tree.Node
pub type Tree = tree.Tree
pub type TreeError = tree.TreeError

// Chooses which branch to ask about next, in order to find one unknown node in a tree.

pub module

must not panic
must terminate
must be proved

import ./plan
import ./search
import ./split
import ./tree

pub type Amount = split.Amount

pub type Node = tree.Node
pub type Tree = tree.Tree
pub type TreeError = tree.TreeError

pub type Search = search.Search
pub type SearchError = search.SearchError
pub type Next = search.Next
pub type Question = search.Question
pub type Answer = search.Answer
pub type Side = split.Side

pub type Plan = plan.Plan
pub type Step = plan.Step
pub type Lead = plan.Lead

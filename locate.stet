// Chooses which branch to ask about next, in order to find one unknown node in a tree.

pub module

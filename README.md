# locate
A Stet package that chooses which branch to ask about next, in order to find one unknown node in a tree.

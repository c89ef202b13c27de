# treestore

A visited-state set that splits large states into recursively interned pairs, so that millions of
nearly identical states cost only a few words each.

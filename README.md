# combos
Rewrites a list of tuples as a short list of blocks, each of which means every combination of some sets of values.

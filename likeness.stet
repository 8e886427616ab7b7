// Scores concepts and tag sets by their most informative shared ancestors.

pub module

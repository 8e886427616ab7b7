# likeness
Scores concepts and tag sets by their most informative shared ancestors, in a hierarchy where a
category may have several parents.

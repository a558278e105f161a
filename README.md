# Who Clicks the Warmer

A territory game inside a hand warmer, for the terminal. SPEC.md describes it.

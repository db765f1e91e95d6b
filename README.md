# skyline
A command that sets tower-height puzzles. SPEC.md describes it.

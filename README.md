# How Many Wrens

A bird survey trainer for the terminal. SPEC.md says what it's for.

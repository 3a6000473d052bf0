# Lead the Hound Astray

A sentence-building game for the terminal. SPEC.md describes it.

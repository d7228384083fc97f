# Over and Under the Maypole

A weaving duel for the terminal. SPEC.md describes it.

# bandit

A Stet package that learns which options pay best when each also uses up scarce resources. SPEC.md describes it.

# anova

Analysis of variance for a factorial experiment, from its run table. SPEC.md says what it's for.

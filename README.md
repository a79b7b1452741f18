# Drifting Ice Channel Chart
A full-screen terminal chart of ice fields and the channels broken through them. SPEC.md says what
it's for.

# Honest Map Legends

Chooses round, readable boundaries for the color bands of a shaded map. SPEC.md describes it.

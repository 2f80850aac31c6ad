# Nettleton density profile plot

Finds the terrain density for a gravity survey by Nettleton's method. SPEC.md describes it.

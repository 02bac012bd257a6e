# regions
A Stet package for sets of grid cells that are made of rectangles. SPEC.md describes it.

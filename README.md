# globecells

One 64-bit number for a triangle of the globe, at any scale. A package for Stet programs.

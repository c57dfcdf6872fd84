# First to Read the Stone

A deduction race for the terminal, which SPEC.md describes.

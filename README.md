# The Jackalope Does the Math

Swap tall tales with a horned rabbit who works out what your boasts imply. SPEC.md describes it.

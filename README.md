# Heirs and Marriages

A dynasty game, served over HTTP. SPEC.md describes it.

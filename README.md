# The Roadhouse Shelves

A shopkeeping game, served as a JSON API. SPEC.md describes it, and NOTES.md lists its rules.

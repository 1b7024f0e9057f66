# encounters

A table of nearby robot pairs, which reports when encounters begin and end, and keeps each right-of-way decision steady in between. SPEC.md has the brief, and NOTES.md has the rules.

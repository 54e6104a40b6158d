# Interpreter reassignment chains
A scheduling server for sign language interpreters, with a line protocol over TCP. SPEC.md says what it's for.

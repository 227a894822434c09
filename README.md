# skydiff

A library for C programs that subtracts a reference star field from a new exposure. See SPEC.md and NOTES.md.

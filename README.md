# landmark
Durable addresses for the nodes of any tree. SPEC.md says what it's for, and NOTES.md has its rules.

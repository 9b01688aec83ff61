# flex

Lays out nested rows and columns for a C program. SPEC.md has the brief, and NOTES.md the rules.

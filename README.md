# gridpatch

Replicas of large gridded fields that merge rectangular edits. SPEC.md has the brief, and NOTES.md the rules.

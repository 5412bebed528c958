# Diary days

An HTTP service that books households' diary days for a time use survey, and the interviews around
them. SPEC.md is the brief, and NOTES.md has the rules.

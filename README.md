# storytags
Tag lists for a fiction archive, as a Stet package. SPEC.md says what it's for, and NOTES.md has its rules.

# clusters
A Stet package that clusters records which share any identifier. It's being built: SPEC.md describes it, and NOTES.md lists its rules.

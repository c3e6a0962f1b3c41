# wirecheck

Works out which jobs of a build pipeline run under each trigger, and finds mistakes in how they're wired together. SPEC.md says what it's for.

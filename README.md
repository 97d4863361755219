# Editing Cards Mid-Course

A vocabulary service for trainee pilots, on Postgres. SPEC.md says what it's for.

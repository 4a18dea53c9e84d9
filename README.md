# staircase

A streaming error-correcting code for a one-way fiber. SPEC.md says what it's to do.

# Jump Reach

A full-screen terminal editor for platform levels. SPEC.md says what it's to become.

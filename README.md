# What the Page Policy Blocks

A collector of Content Security Policy violation reports. SPEC.md says what it's for.

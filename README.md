# squeeze

A byte-aligned block compressor that's built for decoding speed. SPEC.md says what it has to do.

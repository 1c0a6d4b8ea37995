# seats
A simulated row of cinema motion seats, as a Stet package. SPEC.md says what it's for.

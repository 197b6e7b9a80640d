# Table import

A TCP server that validates a delimited file as its chunks arrive. SPEC.md says what it is for.

# Gold Bench Balance

A TCP server that collects a jewelry workshop's scale readings. SPEC.md says what it's for.

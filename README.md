# The Weeklong Giant

An HTTP service for a guild raid whose members are never online together. SPEC.md describes it.

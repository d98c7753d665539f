# Landfill Surface Survey Check

Compares a landfill's surveyed surface with its permitted shape. SPEC.md says what it's for.

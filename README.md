# Casework Chronology Builder

An HTTP service where a legislator's staff assemble one chronology from vague dates and relative statements. SPEC.md describes it.

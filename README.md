# Jointly edited logic proofs

An HTTP service where logicians edit shared step-by-step proofs. SPEC.md describes it.

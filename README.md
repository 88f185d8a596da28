# Explaining a desk's profit

An HTTP service that explains each trading desk's daily profit. SPEC.md has the brief.

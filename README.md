# First-pass yield

An HTTP service on Postgres for a furniture factory's inspections. SPEC.md says what it's for.

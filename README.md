# Phosphate Control Records

An HTTP service on Postgres that stores boiler water tests for many plants. See SPEC.md.

# Shared Quadratic Form Catalog

A research group's catalog of positive definite binary quadratic forms. It's an HTTP service in
Stet, with its data in Postgres. SPEC.md describes it.

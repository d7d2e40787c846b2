# Laptop Cart Demand

An HTTP service on Postgres that finds where a school's laptops run short. SPEC.md describes it.

# Guests Across Changing Clocks

An HTTP service on Postgres that books radio interviews with guests who travel. See SPEC.md.

# Loaves for the Workers

A terminal puzzle about Egyptian fractions. SPEC.md describes it.

    stet run

# spacing

A Stet package that schedules items for repeated review at growing intervals. SPEC.md describes it.

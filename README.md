# bestfew
A Stet package that keeps the best few items of an endless stream. SPEC.md describes it.

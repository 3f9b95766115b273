# interlock

A Stet package that evaluates a cause and effect matrix.

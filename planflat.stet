// Flattens text DXF drawings into one plan.

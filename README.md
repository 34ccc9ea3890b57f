# mixtures

Amounts of mixed material over any component type, with exact pouring, portioning, separating and diluting.

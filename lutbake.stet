// Checks and applies three-dimensional color tables, and bakes a stack of them into one.

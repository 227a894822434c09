// Subtracts a reference star field from a new exposure, and lists what has changed.

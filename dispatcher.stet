// Assigns package rebuilds to unrelated volunteers, and investigates the results that differ.

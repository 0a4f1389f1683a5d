// Keeps the longest run at or above every possible threshold at once.

pub module

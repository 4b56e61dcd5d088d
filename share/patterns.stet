// A shift's patterns, as the server saves them or as the page lists them.

// Gives the last pattern of a shift that hasn't ended.
pub fn last_pattern<T>(patterns: [T]) -> read T {
  patterns.last() else panic("a shift with no dates has ended")
}

// The kinds of value that a data file can give.

pub type Kind =
  // Each kept line gives 1, and the default is 0.
  | flag

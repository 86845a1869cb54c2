// Checks a folder of rotated logs for files that were removed, swapped or rewritten.

pub module

must be proved

import ./src/entry

// A SHA-256 digest.
pub type Hash = entry.Hash

# logchain
Checks a folder of rotated logs for files that were removed, swapped or rewritten.

// Checks a folder of rotated logs for files that were removed, swapped or rewritten.

pub module

must be proved

import ./src/entry
import ./src/header
import ./src/writer

// A SHA-256 digest.
pub type Hash = entry.Hash

// A file's place in its log. The first file is number 1.
pub type FileNumber = header.FileNumber

// What a file's first entry records: its `number`, and the hash of the `previous` file's head.
pub type Header = header.Header
pub type HeaderError = header.HeaderError

// Reads the header entry at the start of a log file's bytes, and ignores whatever follows it.
pub fn decode_header(bytes: [u8]) -> Header fails HeaderError { header.decode(bytes) }

// Makes the names and bytes of a log's files, for the program that writes them.
pub type Writer = writer.Writer
pub type WriteError = writer.WriteError

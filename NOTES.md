# Notes

## Open questions
- **What is a file's head?** SPEC.md doesn't say. A hash of the file's first bytes would miss a rewrite of the rest, so the head is taken as in git: the tip of the chain of entries, which covers the whole file.
- **What are the files' names and format?** SPEC.md gives neither, so the package defines them (README.md) and includes a writer. Files are numbered upward and never renamed, unlike logrotate's.
- **May old files expire?** Nothing in the folder could tell that from theft, so a log starts at file 1, and files removed from its old end are reported as missing.
- **Is an entry torn if a power cut kept its end and lost an earlier part?** Someone who zeros part of the newest file leaves the same bytes. If the entry is final and its length survived, it's reported as torn. Otherwise the file is unparsed. Neither is called tampering, or intact.

## What must always hold
1. No file goes unmentioned: each is in the chain or in exactly one list of problems, once.
2. If an old file was removed, swapped or rewritten, the report doesn't call the log intact or merely torn.
3. A log that nobody touched is never accused, wherever a crash cut it off. The incomplete entry is reported as torn.
4. Decoding a header never reads past the bytes it's given, and refuses a length that overruns them.
5. Nothing that a file holds can crash the check.
6. The check only reads, and only the folder that it's handed.

## Other rules
- A name counts only in its exact spelling, so 7.log and 00000007.log.gz are unparsed. So are folders, links and pipes, which aren't opened.
- A torn file stays in the chain, and is in no list of problems. It's still shown as torn once later files follow it.
- An older file may be torn only as it was when the next file was started. Any other cut or addition makes it replaced, or unparsed if it's malformed.
- A newest file with less than a whole header, even an empty one, is torn at byte 0. An older one is replaced.
- A file under the wrong name is out of order only if a hash ties it to the log. Otherwise it's replaced, as is a second copy of a file.
- A replaced or unparsed file's number isn't also reported as missing.
- `Writer.resume` starts a new file, or starts the newest again if its header was torn. It carries on after a malformed newest file, but refuses to follow one that's replaced, out of order or unreadable.

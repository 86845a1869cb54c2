# Notes

## Open questions
None.

## What must always hold
1. No file goes unmentioned: each is in the chain or in exactly one list of problems, once.
2. If an old file's bytes are changed in any way, while the next file records its head and the later files are untouched and break no receipt, that file is replaced or out of order, and the verdict is tampered. That includes a malformed file that the writer carried on after, but if it lost its header too, nothing vouches for the file before it. One that hasn't expired and is removed while a later file remains is missing, unless no later file has a header: those are then strays, and the verdict is unverified. The folder can't show more: someone who also changes or removes the later files can leave a log that's intact, torn or unverified. Rule 8 closes that for what a receipt covers.
3. A log that nobody touched is never accused, wherever a crash or a power cut stopped it, however often the writer carries on. An entry that was cut off is reported as torn. The limit is an entry in which the disk left garbage, or that the caller split between writes: that may be reported as an altered entry. A receipt that was kept before its bytes were synced can get it accused too.
4. Decoding a header never reads past the bytes it's given, and refuses a length that overruns them.
5. Nothing that a file holds can crash the check.
6. The check only reads, and only the folder that it's handed.
7. A stray changes nothing that's reported of the other files, and `Writer.resume` never follows it or writes over it. The limit is a writer that's already running, which doesn't look out for strays: `rotate` can reach the name of one that appeared since the check.
8. If any byte that a receipt covers is changed or gone, a check against it never says intact, torn or empty, whatever was done to the later files. That leaves out the files up to the expired number, if the check is told one.
9. A log that nobody touched matches every receipt that it ever gave for synced bytes, however it has grown, rotated or crashed since. If all receipts are matched or expired, the rest of the report is as without them, but for rule 18, which never changes a verdict.
10. A writer that carries on from a check against receipts never starts a file at or below a receipt's number, even an expired one's.
11. A mistyped receipt is refused, and doesn't accuse a log.
12. Receipts don't make a check read a file more often.
13. Expiry excuses nothing above its number. What's still under a name up to that number is checked like any other file, and so are its receipts.
14. A log that has only lost expired files is never accused.
15. A check that's told no number takes no file for expired.
16. Whatever an `add` that exited with 0 wrote is still in the log, and no run loses a receipt that another kept.
17. The demo and README.md's writing example never put anything but log files in the log's folder, even for a moment. A log that nobody touched is never accused, however they and the routine for receipts overlap, are killed or lose power.
18. A header that a matched receipt covers is always believed, even if its file is replaced. So a file isn't in the chain if the next file matches a receipt, and its header records another head for it.

## Other rules
- A name counts only in its exact spelling, so 7.log and 00000007.log.gz are unparsed. So are folders, links and pipes, which aren't opened, even in an old file's place.
- A log starts at file 1, so old files that were removed on purpose are reported as missing, unless the check is told that they've expired. File 1 may not record a head, and is replaced, as `not_first`, if it does.
- A file that can't be read to its end doesn't count as having a header, so it may be a stray.
- Strays come first among the unparsed files, highest name first.
- The folder is listed twice. A file under a log's name that only the second listing has is left for the next check, unless the first has a later one that isn't a stray, or a receipt or the expired number is for that file or a later one.
- A file is read in chunks of 256 KiB, and is opened by its name for each. One that grows meanwhile is read to at most a chunk past the size that it had, and one that shrinks is judged by what was read.
- If a power cut loses a sector, the entry is torn if it's final and its length survived. Otherwise the file is unparsed.
- A torn file that breaks no receipt stays in the chain, and is in no list of problems. It's still shown as torn once later files follow it.
- An older file may be torn only as it was when the next file was started. Any other cut or addition makes it replaced, if the next file records its head.
- Unless its file matches a receipt, a header isn't believed if that file is sound but replaced, or is damaged and under another number's name. A file that's damaged after its own header still vouches for the one before it, unless the next file vouches for a sound one of that number. So if that header is forged, the untouched file before it is blamed too.
- A sound file that breaks a receipt isn't believed, unless a matched one covers its header. That may be a later file's, through one header after another. So the file before it can stay in the chain, though it's replaced in a check with no receipts. If that one breaks a receipt itself, it keeps the reason that it has with no broken receipts.
- Where a file that matches a receipt and a moved one have the same number, the first one's header decides about the file before them. The moved one is still out of order if the next file records its head.
- A `damaged` file's damage starts at its first malformed entry, or at byte 0 if it has no header. A file with a wrong hash, or with less than a whole header, has a reason of its own.
- A newest file with less than a whole header, even an empty one, is torn at byte 0, unless it states another length than a header's or breaks a receipt. An older one is replaced, as `emptied`, and so is one below the highest receipt's file. Neither an expired receipt nor the expired number makes a file an older one.
- A file under the wrong name is out of order only if a hash ties it to the log, which may be a malformed file's head. Otherwise it's replaced, as is a second copy of a file.
- A file under the wrong name gets one with its own header blamed for its head only if a later file under its own name vouches for it, directly or through others. Without that, it can still get a malformed file replaced, or a newest one with no header.
- A replaced or unparsed file's number isn't also reported as missing, unless it's a stray, which fills no number.
- `Writer.resume` starts a new file, or starts the newest again if its header was torn, even under the expired number itself. It carries on after a malformed newest file, and records its head, but refuses to follow one that's missing, expired and gone, replaced, out of order or unreadable. The log reaches its expired number, so a number above all of its files is refused in the same way, as is a torn header after a file that has expired and is gone.
- A writer's receipt always covers its current file's header, even just after `new`, `resume` or `rotate`, before the caller has asked for that header.
- A receipt whose file was moved to another name is broken, or expired if its number is. That file is out of order as ever, and its number isn't missing.
- A receipt is unread if its file can't be read to the end, even if the covered bytes could be, or if the file goes between the listing and the read, even an expired one.
- A receipt's text is refused if a number in it is 2^63 or more. One whose size isn't at the end of an entry is read, and is broken.
- A writer waits for its turn with no time limit, and says on standard error after 10 s what it's waiting for. Those that wait aren't served in order.

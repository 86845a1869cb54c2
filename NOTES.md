# Notes

## Open questions
None.

## What must always hold
1. No file goes unmentioned: each is in the chain or in exactly one list of problems, once.
2. A log that nobody touched, but to remove expired files, is never accused. That's wherever a crash or a power cut stopped it, however often the writer carries on, and however runs of the demo and the examples overlap or are killed. An entry that was cut off is reported as torn, and each receipt that was given for synced bytes is matched or expired. The exceptions are in README.md's limits on writing.
3. If an old file's bytes are changed in any way, while the next file records its head and the later files are untouched and break no receipt, that file is replaced or out of order, and the verdict is tampered. That includes a malformed file that the writer carried on after. One that hasn't expired and is removed is missing, so long as a later file has a header.
4. If any byte that a receipt covers is changed or gone, in a file that hasn't expired, a check against it never says intact, torn or empty, whatever was done to the later files.
5. A header that a matched receipt covers is always believed, even if its file is replaced. So a file isn't in the chain if the next file matches a receipt and records another head for it. That never changes a verdict, and if all receipts are matched or expired, the rest of the report is otherwise as without them.
6. Expiry excuses nothing above its number. What's still under a name up to that number is checked like any other file, and so are its receipts.
7. A stray changes nothing that's reported of the other files, and `Writer.resume` never follows it or writes over it.
8. A writer that carries on from a check against receipts never starts a file at or below a receipt's number, even an expired one's.
9. A mistyped receipt is refused, and doesn't accuse a log.
10. The check only reads, and only the folder that it's handed. Receipts don't make it read a file more often.
11. Nothing that a file holds can crash the check. Decoding a header never reads past the bytes it's given, and refuses a length that overruns them.
12. Whatever an `add` that exited with 0 wrote is still in the log, and no run loses a receipt that another kept. The demo and the writing example never put anything but log files in the log's folder, even for a moment.

## Other rules
**Reading the folder**
- A name counts only in its exact spelling, so 7.log and 00000007.log.gz are unparsed. So are folders, links and pipes, which aren't opened, even in an old file's place, and files of over 2^56 bytes.
- A check fails only if the folder can't be listed, or its task is canceled.
- The folder is listed twice. A file under a log's name that only the second listing has is left for the next check, unless the first has a later one that isn't a stray, or a receipt or the expired number is for that file or a later one.
- A file is read in chunks of 256 KiB, and is opened by its name for each. One that grows meanwhile is read to at most a chunk past the size that it had, and one that shrinks is judged by what was read.

**The log's start and end**
- A log starts at file 1, which is replaced, as `not_first`, if it records a head.
- A log ends at the highest name whose file begins with a valid header, or at the last of the names that follow that one with no gap. Where no file has a header, the names are counted from file 1. A receipt and the expired number each count as a valid header under their name, and a file that can't be read to its end doesn't.
- Strays come first among the unparsed files, highest name first.
- A replaced or unparsed file's number isn't also reported as missing, unless it's a stray, which fills no number.

**Torn and malformed files**
- If a power cut loses a sector, the entry is torn if it's final and its length survived. Otherwise the file is unparsed.
- A torn file that breaks no receipt stays in the chain, and is still shown as torn once later files follow it. It may only be torn as it was when the next file was started.
- A newest file with less than a whole header, even an empty one, is torn at byte 0, unless it breaks a receipt, or states another length than a header's, which makes it malformed. An older one is replaced, as `emptied`, and so is one below the highest receipt's file. Neither an expired receipt nor the expired number makes a file an older one.
- A file that's malformed or doesn't start with a header is replaced, as `damaged`, if the very next file's header is believed and records another head for it. Its damage starts at its first malformed entry, or at byte 0 if it has no header. Unless it breaks a receipt, it's otherwise unparsed, as it is if that header records zeros, which earlier versions of the writer did.
- A file with a wrong hash is replaced, as `altered_entry`.

**Which header is believed**
- Unless its file matches a receipt, a header isn't believed if that file is sound but replaced, or is damaged and under another number's name. A file that's damaged after its own header still vouches for the one before it, unless the next file vouches for a sound one of that number. So if that header is forged, the untouched file before it is blamed too.
- A sound file that breaks a receipt isn't believed, unless a matched one covers its header. That may be a later file's, through one header after another. So the file before it can stay in the chain, though it's replaced in a check with no receipts.
- Where a file that matches a receipt and a moved one have the same number, the first one's header decides about the file before them. The moved one is still out of order if the next file records its head.
- A file under the wrong name is out of order only if a hash ties it to the log, which may be a malformed file's head. Otherwise it's replaced, as is a second copy of a file.
- A file under the wrong name gets one with its own header blamed for its head only if a later file under its own name vouches for it, directly or through others. Without that, it can still get a malformed file replaced, or a newest one with no header.

**Receipts and expiry**
- The report has the receipts in the order given, and gives back the expired number.
- A file that breaks a receipt is replaced, as `breaks_receipt`, even if it's the newest, torn or malformed. One that would be replaced or out of order with no broken receipts keeps that, and its reason.
- Each number up to the highest receipt's is missing if it has no file and hasn't expired. An expired receipt changes nothing else in the report.
- A receipt whose file was moved to another name is broken, or expired if its number is. That file is out of order, and its number isn't missing.
- A receipt is unread if its file can't be read to the end, even if the covered bytes could be, or if the file goes between the listing and the read, even an expired one.
- A receipt's text has one space between its fields, decimal numbers with no leading zeros, and lowercase hex. `Receipt.parse` allows one final line feed and no other spelling, and refuses file 0, fewer bytes than a header's 85, and a number of 2^63 or more. One whose size isn't at the end of an entry is read, and is broken.

**Writing**
- `Writer.resume` starts the newest file again if its header was torn, even under the expired number itself. After a malformed newest file, it records the head that the report has in `malformed_heads`. The log reaches its expired number, so a number above all of its files is refused with `newest_file_not_accepted`, as is a torn header after a file that has expired and is gone.
- A writer's receipt always covers its current file's header, even just after `new`, `resume` or `rotate`, before the caller has asked for that header.
- A writer waits for its turn with no time limit, and says on standard error after 10 s what it's waiting for. Those that wait aren't served in order.

**The demo**
- Bad usage changes nothing. `add` makes a folder that isn't there, and `check` doesn't.
- A line in the file of receipts may end in a carriage return and a line feed. Any line that isn't a receipt, even a blank one, stops the command before it changes anything. A receipt isn't added if it's already the last line.

# Reviews

## 2027-01-07, after expiry (c9c112c)
**No bug found.**

### What was tried
All of it ran on a real disk, through the built demo or README.md's two examples.
- 60,000 logs from a separate writer, some torn or with a lost sector, each with up to three removals, moves, copies, swaps, cuts, edits, forgeries or strays, and with drawn receipts and an expired number. Each file was listed once, each receipt had the right status, no untouched log was accused, and no covered change passed as intact, torn or empty. Strays and matched or expired receipts changed nothing else. An `add` afterwards never hid a problem or overwrote an entry.
- 500 writers killed at random times, checks during 400 adds, and two adds at once.
- Names that aren't UTF-8 or hold a line feed, a linked folder, receipts behind a link, in a pipe or in the log's folder, odd spellings of `--expired`, and numbers up to 2^63 - 1.
- Entries of 64 MiB with runs of zeros just short of a sector, 500,000 receipts (matched, repeated, broken or expired), and 100,000 files (whole, reversed, all copies or every other one gone). No check took over 2 s.

### For the owner to decide
Each of these was seen, and could hurt a user. README.md or NOTES.md names all but the third. The worst come first.

1. **A log can't be carried on once its last file has expired and is gone.** Remove files 1 to 5 of five, and `add --expired 5` fails with `newest_file_not_accepted`. It also fails if a crash left an empty file 6 (the verdict is torn), or if only file 5 is removed (intact). The ticket says that the writer carries on "as from any other" report. A machine that's off for longer than its logs are kept can't log to that chain again. This is NOTES.md's open question.
2. **A receipt doesn't guard the files before one that lost its header.** Zero the first 512 bytes of a longer file 2, as a power cut can, and carry on in file 3. Then forge file 1, and check against file 3's receipt. The receipt is matched, file 1 is chained, and the report is exactly as it was before the forgery: unverified. A receipt for file 1 itself catches it.
3. **A crash while a file is being started can give unverified, and not torn.** `logs.save`, which README.md's example and the demo use, leaves a hidden file such as `.00000012.log.7a312d39107549d6.saving~`. That's unparsed, so the demo exits with 1 until the writer next runs. It happened after 99 of the 500 kills, and also to checks that ran during a save. Nothing is accused, and the spec wants every file listed.
4. **Tampering can be made to give only unverified, which may be a log's usual verdict.** One malformed file, or any other file in the folder, keeps a log unverified. Put a folder in file 3's place and forge file 2: against file 5's receipt, file 2 is chained and the verdict is unverified. A folder in file 5's place does the same, even with file 5's receipt. Such a log still gets a new receipt. A caller that only acts on tampered misses these.
5. **An expired number that's too high hides removals, receipts or not.** Remove files 3 to 5 of five, and check against all five receipts with `--expired 20` in place of 2. The verdict is intact, and the demo exits with 0.
6. **An expired file that's still there can be forged, and is shown as chained.** Remove file 2, forge file 1, and check with 2 against file 5's receipt. The verdict is intact.
7. **An edit to a complete final entry passes as torn if the entry holds 512 zeros.** In the newest file, change "pay 10" to "pay 99" in such an entry, with no receipt for it. The verdict is torn, and the demo exits with 0.
8. **Nothing stops a second writer.** In 100 runs of two `add`s at once, both always exited with 0. In 81 the log was then called tampered, and in the other 19 one's entry was lost and the log was intact.
9. **The demo goes on where it might stop.** With an emptied file of receipts, a log that lost its end is intact with no warning, and a missing file only gets a line on standard error. `add` on a tampered log exits with 0, says nothing unless it has `--receipts`, and then keeps a receipt for the new file.
10. **A power cut can get an untouched log accused if an entry was split between writes.** With bytes 400 to 511 of its final entry lost, a file is replaced, for an altered entry.

## 2027-01-07, a second look (476456e)
**One bug, in README.md's example under "Receipts".** None was found in the package or the demo.

### The bug
**The routine for receipts loses one that's kept while it runs, and a removal then passes as intact.**
- **Input.** Build that example as it stands. Make a log in logs/ that takes a second or two to check (here 1,500 files, 1 GB), and an empty safe/receipts. Start the example and `demo add logs late --receipts safe/receipts` together, as a scheduled check can meet a writer. When both have ended, remove the file that `add` wrote, and run the example again.
- **The right answer.** safe/receipts still has the receipt that `add` kept, so that file is missing and the verdict is tampered. README.md gives this as "the routine", and allows checks while a log is written. It limits a log to one writer, but says nothing of the kind about the receipts.
- **What happened.** In 8 of 20 tries the new receipt was gone from safe/receipts, with no warning, and after the removal the verdict was intact each time. Two runs of the example alone did the same when the first was held up: file 6's receipt was lost, and the log was intact without files 5 and 6. The end of the log stays unguarded until a later run keeps another receipt.

### What was tried
All of it ran on a real disk, through the built demo, README.md's examples, or a new project that added the package.
- 7,070 runs of `check` and `add` with receipts, on whole, torn and malformed logs, with an error or a signal at each file call in turn. None accused the log, lost a receipt or overwrote an entry.
- Each combination of up to 12 states for each of four files, on four logs with and without crashes in their past, with and without receipts and expiry (285,696 checks). Just the moved files were out of order, and an untouched one was only blamed when a forged header contradicted it.
- 2,600 checks under a deadline or a cancel, and 4,400 as concurrent tasks with few file descriptors. Each gave the right report or failed.
- Three of the demo's checks sharing a file of receipts, beside a writer and expiry. None accused the log, and no receipt was lost. Also a file that was swapped for a pipe or a link during 3,000 checks, none of which hung or followed the link.
- A log and its receipts as an entry's payload, torn at each byte. A log inside a log's folder. Receipts with CR LF, a byte-order mark, a blank line or a cut line.
- The largest entry (4 GiB less a byte, 5 s), receipts past byte 2^32, 1,000,000 files (7 s), and 5,000,000 empty entries.

### For the owner to decide
These add to the ten above. Each was seen, and follows from README.md or NOTES.md, but for the last. The worst come first.

11. **Gap 2 needs no power cut.** Put a line of text in 00000006.log, after a log of five files, and `add --receipts` carries on in file 7. Then forge files 1 to 5. Against file 7's receipt the report is exactly as before: unverified. Removing the text file makes the log tampered.
12. **A file that isn't the log's can be written over.** If 00000006.log holds under 8 bytes, such as "notes!", it passes for a torn header: `check` exits with 0, and `add` replaces it. README.md's first example also replaces a file of any size that takes its second name after the check, though the text below it warns of that.
13. **One sparse file can hold up every check, and so the writer.** After `truncate -s 20G logs/20270107.log`, a check takes 35 s to call it a stray. The disk also allowed 15 TiB, which takes no room, and would take over 7 hours at that rate.
14. **A forged newest file swaps who's blamed, even against a receipt.** In a log of four, forge file 2, and forge file 4 to record another head. Against file 3's receipt, that receipt is matched but file 3 is replaced, and both forgeries are chained. The verdict is tampered, but someone who repairs the log from the report would discard the true file.
15. **A dated copy gets a whole log called tampered, and stops the writer.** Copy file 3 of five to 20270107.log. Files 6 to 20270106 are missing, and `add` fails with `newest_file_not_accepted`.
16. **The demo silently takes only the last `--receipts`.** Remove file 5, and check with `--receipts a --receipts b`, where a has file 5's receipt and b has file 1's. The verdict is intact, and it exits with 0.

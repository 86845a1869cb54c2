# logchain
Checks a folder of rotated logs for files that were removed, swapped or rewritten. Each file begins with a header entry that records the hash of the previous file's head, and `check` follows those from the newest file to the oldest. A log that a crash cut off is reported as torn, and not as tampered with. A receipt that you keep elsewhere also shows if the end of the log was dropped or rewritten.

Add the package with `stet add PATH/TO/logchain acme/logchain`, and put `may use files.read` under its entry in your package.stet. It only gets to read the folder that you hand it.

```stet
import grants
import io
import acme/logchain { Writer }

fn main() {
  // Wait for any other writer, and only then see where the log ends.
  io.make_folders("logs")
  turn = io.lock("logs/")
  report = logchain.check(grants.readable("logs"))

  // The next header vouches for the last file, so a power cut mustn't change that file any more.
  // Both lists run newest first, so it's the first in the chain or, if malformed, the first
  // unparsed.
  if report.chain.first() is some(last) { io.sync("logs/{last.name}") }
  if report.unparsed.first() is some(last) and last.reason is :malformed_entry(_) {
    io.sync("logs/{last.name}")
  }

  io.sync("logs")

  // Write two files. Each header is written in place, and synced before any entry.
  logs = grants.writable("logs")
  var writer = Writer.resume(report)
  for text in ["door opened", "door closed"] {
    logs.with_open(writer.file_name(), file => {
      file.resize(0)  // A crash may have left a torn header here.
      file.write_at(0, writer.header_entry())
      file.sync()
    })

    logs.append(writer.file_name(), writer.next_entry(text))
    io.sync("logs/{writer.file_name()}")
    writer.rotate()
  }

  // End the turn, and check the log.
  _ = take turn
  checked = logchain.check(grants.readable("logs"))

  // The first run prints "intact, with 2 files".
  Console.print("{checked.verdict().name}, with {checked.chain.size} files")
  for file in checked.replaced { Console.print("{file.name}: {file.reason}") }
}
```

**Each program that writes must take its turn, and the package can't enforce that.** Two that write at once lose entries, or get the log called tampered. So lock the folder before the check, and hold the lock until after your last write, as the example and the demo do. It's an flock on the folder itself, so it leaves no file there, and it ends with its process, even one that's killed. On NFS or SMB it may only keep out writers on the same machine. A program that only checks takes no turn, and doesn't wait for one.

Put nothing but log files in the folder, even for a moment, since anything else makes the log `:unverified`. So write each header in place, as above, and not by `save`, which goes through a hidden file. If one was left there anyway, it's unparsed until you remove it.

Sync each file before you create the next, as above, even a malformed one. An older file that loses its end in a power cut can't be told from one that someone cut. Append each entry in one write, and not through a buffer that may split it, since an entry that loses less than a sector can't be told from an edited one. Nor can one in which the disk leaves garbage. The writer doesn't see the disk, so if it runs for long, create each file after a `rotate` only if nothing has taken its name since the check.

## The report
| List | What's in it |
|-|-|
| `chain` | The accepted files, newest first. A link's `torn_at` says where an incomplete final entry starts. |
| `missing` | Runs of file numbers that have no file, and haven't expired. |
| `out_of_order` | Files of this log that are under another name, and the number that each `belongs_at`. |
| `replaced` | Files that were rewritten, edited, cut, copied or brought from another log, or that break a receipt, with a `reason`. |
| `unparsed` | Anything else in the folder, strays, files that are unreadable, and malformed files that aren't shown to have changed, with a `reason`. |

An old file that's malformed or doesn't start with a header is replaced if the very next file's header is believed and records another head for it. Its reason is `damaged`, with the byte at which the damage starts. Unless it breaks a receipt, such a file is unparsed if it's the newest, or if the next file is gone, isn't believed or records zeros, as earlier versions of the writer did after a malformed file.

When a power cut leaves the newest file malformed, `Writer.resume` carries on after it, and records its head, which it finds in the report's `malformed_heads`. That file is unparsed for as long as it stays as it was, and any change makes it replaced. Earlier versions of the check take such a file for replaced, so update a program that checks a log before the one that writes it.

A log ends at the highest name whose file is seen to begin with a valid header, or at the last of the names that follow that one with no gap. Where no file has a header, the names are counted from file 1. Anything under a log's name beyond that end, such as a text file named 20270107.log, is unparsed as a `stray`, and the rest of the report is as it would be without it. `Writer.resume` fails with `stray_file` until it's moved away. A writer that's already running doesn't look out for strays, so `rotate` can reach the name of one that appeared later.

`verdict()` is `:tampered` if anything is missing, out of order or replaced, and otherwise `:unverified` if anything is unparsed. A log with no problems is `:intact`, or `:torn` if a crash left its mark. A folder with no files is `:empty`.

**What a folder alone can't show.** Nothing vouches for the newest file, and the hashes have no key. So someone can drop the end of the log, or rewrite a file along with every later one. For example, if they empty the newest file and cut the one before it, the verdict is `:torn`, since no header is left to say what that file was. To catch that, keep receipts. Likewise, the files below a break in the chain only vouch for each other, and a forged newest file gets the one before it blamed. A removal just before a newest file with no header gives only `:unverified`, since that file can't be told from a stray. If a malformed file lost its header too, nothing vouches for the file before it, so that one and the earlier ones can be rewritten unseen.

## Receipts
A receipt covers one file up to the end of a complete entry, which may be its header, and so all the files before it that haven't expired. It doesn't reach back past a file whose header a power cut destroyed, so don't throw the older receipts away. Keep them where whoever can change the log can't reach them. The routine is to check against the kept ones, sync, and keep a new one:

```stet
import grants
import io
import acme/logchain { Receipt }

fn main() {
  // Check against the kept receipts. To start, make an empty file for them.
  text = io.read_text("safe/receipts")
  kept = text.lines().map(line => Receipt.parse(line))
  report = logchain.check_against(grants.readable("logs"), kept)
  for each in report.receipts {
    Console.print("{each.receipt.file_name()}: {each.status.name}")
  }

  Console.print(report.verdict().name)

  // Sync what the new one covers. A tampered log gets none.
  receipt = report.receipt()
  io.sync("logs/{receipt.file_name()}")
  io.sync("logs")

  // Only now keep it. Another run may have kept one meanwhile, so add to what's there by now.
  io.update("safe/receipts", f: contents => {
    var lines = copy (contents else [])
    if not lines.is_empty() and not lines.ends_with("\n") { lines.push('\n') }
    lines.extend("{receipt}\n")
    lines
  })
}
```

Runs can share a file of receipts if each adds to it by `io.update`, as this routine and the demo do, since updates take turns. One that saves what it read earlier loses any receipt that was kept in between.

**Keep a receipt only once its bytes are synced.** A power cut can lose entries that weren't, and a receipt for those would then be broken, and get an untouched log called tampered. Nothing guards what was written after the latest receipt, and a receipt can't show what was changed before it was taken.

`report.receipt()` covers the newest file in the chain that has a whole header, up to its last complete entry. It fails with `no_whole_header` if there's no such file, and with `tampered` if that's the verdict. `writer.receipt()` covers the current file's header and each entry since, without seeing the disk. So just after a `rotate`, it's for the new file, whose header you have yet to save and sync.

`check_against` takes any number of receipts in any order, and still reads each file once. The report's `receipts` has each, in that order, with a `status`:

| Status | What it means |
|-|-|
| `matched` | The file under that name still begins with the covered bytes, whatever follows them. The earlier files are judged by the chain, so look at the verdict too. |
| `unread` | What has that name can't be read, or isn't a regular file, and is unparsed. |
| `expired` | The check was told that the file has expired, and nothing has that name any more. |
| `broken` | Anything else. The verdict is `:tampered`. |

- A file that breaks a receipt is replaced, as `breaks_receipt`, even if it's the newest, torn or malformed. One that would be replaced or out of order anyway keeps that.
- The log is known to reach the highest receipt's file, leaving out expired receipts. Each number up to it that has no file is missing unless it has expired, no file below it is the newest, and in finding strays it counts as a valid header.
- `Writer.resume` fails with `newest_file_not_accepted` if the log's last file is missing or replaced. Give it the report from `check_against`, since one from `check` knows of no receipts.
- A header that a matched receipt covers is always believed, even if its file is replaced. So a file isn't in the chain if the next one matches a receipt and records another head for it.
- With that one exception, which never changes a verdict, the rest of the report is as without receipts if all are matched or expired.

**A file that matches a receipt can still be replaced.** If the next file records another head for it, nothing shows whether it was cut back to its receipt or that next file was forged. So it stays replaced, and the next file may be in the chain though it's the forgery. Keep both.

A receipt's text has five fields, with one space between each: `LGR1`, the file's number, the bytes covered in that file, the last covered entry's hash, and the first 8 digits of the SHA-256 of the text before that last space. Numbers are decimal with no leading zeros, and hashes are lowercase hex. `Receipt.parse` allows one final line feed, and refuses any other text, as well as file 0 and fewer bytes than a header's 85.

    LGR1 3 189 3bd349c53eb8302b2473913c96491df43ac6bc0aed3220380890d78f742b38f0 384b9485

## Expired files
If you delete old files on a schedule, tell the check the last one's number, as in `logchain.check(logs, expired: 9)` or `logchain.check_against(logs, kept, expired: 9)`. The files up to and including it have expired, and the report gives it back as `expired`. A log that lacks only such files can be intact, gets a receipt, and is carried on as usual.

- No number up to it is missing. In finding strays, it counts as a valid header under its name.
- Whatever is still there under such a name is checked like any other file, and so are its receipts.
- A receipt for such a file that's gone is `expired`, and changes nothing else in the report. So you needn't prune your receipts.

**The number must come from your team's own records, never from what's in the folder.** If you take it from the oldest file that's left, whoever removes files gets to choose it. Record it before you delete the files.

**A removal is only noticed above that number, and a receipt only guards the earlier files that are above it.** A file up to it can be removed unseen. Once the next one is gone, it can be rewritten unseen too, unless it has a receipt of its own.

Always keep the newest file that has a whole header, since the next header has to record its head. If that has expired and is gone, the log isn't accused, but `Writer.resume` fails with `newest_file_not_accepted`. It doesn't start again at a lower number, which would break the old receipts.

## The demo
    stet build demo/main.stet -o tmp/demo
    for day in mon tue wed; do tmp/demo add tmp/logs "$day: door opened" "$day: door closed"; done
    truncate -s -5 tmp/logs/00000003.log   # as a crash would
    tmp/demo check tmp/logs                # verdict: torn
    rm tmp/logs/00000002.log
    tmp/demo check tmp/logs                # verdict: tampered

Several `add`s on one folder take turns, and one that exits with 0 has synced its entries.

With `--receipts FILE`, both commands check against the receipts in that file, one to a line, and then sync and add a new one. If there's no such file yet, they say so and start it.

    for day in mon tue wed; do tmp/demo add tmp/doors "$day: door opened" --receipts tmp/kept; done
    rm tmp/doors/00000003.log
    tmp/demo check tmp/doors                       # verdict: intact
    tmp/demo check tmp/doors --receipts tmp/kept   # verdict: tampered

With `--expired N`, both take the files up to and including number N as expired.

    for day in mon tue wed; do tmp/demo add tmp/gates "$day: gate opened"; done
    rm tmp/gates/00000001.log
    tmp/demo check tmp/gates               # verdict: tampered
    tmp/demo check tmp/gates --expired 1   # verdict: intact

Neither option may be given twice. That's bad usage, so the demo exits with 2 and changes nothing.

## The format
Files are named 00000001.log, 00000002.log and so on, and are never renamed. A file is a series of entries, whose numbers are big-endian:

| Bytes | Field |
|-|-|
| 4 | The payload's length |
| 4 | That length with its bits flipped |
| n | The payload |
| 32 | The SHA-256 of the previous entry's hash (zeros for the first), followed by the three fields above |
| 1 | A line feed |

The first entry is the header, which `decode_header` reads. Its payload is `LGC1`, the file's number in 8 bytes, and the SHA-256 of the previous file's head (zeros if there's none). A file's head is the hash of the last sound entry before any damage, followed by all the bytes after that entry, so it covers the whole file.

A final entry is torn if its bytes run out or turn to zeros before its end, or if its hash is wrong and it has the 512 zeros of a lost sector. An incomplete first entry is malformed, and not torn, if its length is intact and isn't a header's.

Files are read in chunks, so a check holds only a few of those at a time, however long an entry is, and a small record for each file and each receipt. It takes time for every byte, even those of a sparse file's holes.

## What's proved
These rules are about the bytes that the disk gave under each name, for files that don't change during the check. The first three groups hold for `check`, and for `check_against` if all its receipts are matched or expired. A rule holds with or without an expired number, unless it says otherwise. The claims are in src/strays.stet, src/chain_rules.stet, src/log.stet, src/receipt_status.stet and src/log_losses.stet.

A file is *sound* if all of its entries hash correctly, but for a torn final one. It has *its own header* if that has the number in the file's name, and in file 1 records zeros. It's *accused* if it's replaced or out of order. A report has *no problems* if its verdict is intact, torn or empty.

**For any folder**
- Every name that's in the folder throughout the check is in the report exactly once, in the chain or in one list of problems, and the report has no name that wasn't listed. A log file is left unread only if the disk fails or it isn't a regular file of at most 2^56 bytes. The check fails only if a listing does, or it's canceled.
- A report has no problems exactly when all of these hold, and the chain is then the whole folder:
  - The folder has only sound log files, numbered from 1 with no gap but for expired files.
  - Each has its own header, though the newest file's may be torn.
  - Each header records the previous file's head, if that file is there.
- Each stray is unparsed as one.

**For any folder, leaving out its strays**
- The chain runs from newest to oldest, and holds only sound files under their own names, each with its true head and the byte at which it's torn. Where two of them have consecutive numbers, the newer one's header, if it's whole, records the older one's head.
- The file with the highest name is in the chain if it's sound and has its own header, whatever state the others are in. So is one whose header is torn, unless another file's header claims its number or a later one.
- Any sound file with its own header is in the chain if no header records another head for it. A header doesn't count against it if that header's file is sound, matches no receipt, and is itself shown to be false by a file that nothing disputes.
- The verdict is `:tampered` if a file was read and isn't the one whose head the next file records. The next file only needs its own header: the rest of it, and the other files, may hold anything.
- That changed file is itself accused if the later files are untouched, whole or torn, and no earlier file's header claims a number that's missing from among them.
- A number that hasn't expired is missing if no file has it and some file is later. That goes by the names, and by the sound files' headers too. A file that's there isn't missing: one that's out of order counts where it belongs, and any other under its name.
- Each accusation fits what's in that file, with the right byte or number. A file is only said to have an altered entry if a complete one has the wrong hash. A malformed file is only accused if some header records a head for it that isn't its own.

**For a folder that holds just files 1 to n, all readable**

This group isn't proved of a folder that has lost its expired files. The other groups still apply to one.
- The verdict isn't `:tampered` if each file is as a writer left it or is malformed, and each header that survives has its own number and the previous file's head, or zeros after a malformed one. That a power cut leaves only such files is just tested.
- Any change at all to an old file's bytes gets it accused, if the next header records its head and the later files are untouched, whatever the earlier ones hold. That leaves out only two versions that hold a collision of SHA-256, or an input that hashes to zeros.
- Such a change gives the verdict `:tampered` so long as the next file's header records that head and is untouched, even if the file was already malformed, or later ones are.
- If that's the only change to a log that had no problems, every other file stays in the chain. That leaves out two forgeries, which can get another file blamed: a sound file that claims to be or to follow a newest one whose header is torn, and one whose header has its own number but another head, if it's damaged or matches a receipt.
- A file whose header is reported as torn has only zeros past where that header would end, so no entry is lost when `resume` starts it again.

**Receipts, for any folder**
- The report has each receipt, in the order given. It's matched if the file under its name begins with sound entries that have its number, size and last hash, unread if that name was listed and couldn't be read as a regular file, expired if its number has and no file has that name, and otherwise broken.
- A broken receipt gives the verdict `:tampered`, and a file under its name is accused. An unread one gives `:tampered` or `:unverified`.
- If a file matches a receipt, the one before it is only in the chain if it has the head that this header records. If it was read and has another, it's accused, unless the header records zeros. That's whatever the other files and receipts are, provided that no listing has a name twice.
- Each number up to a receipt's is missing, unless it has expired, or a file has that name or is out of order and belongs there.
- Whatever the receipts say, each name is in the report once, and the chain holds only sound files whose heads agree.
- A writer that resumes from the report starts a file above every receipt's number, even an expired one's, provided that no listing has a name twice.

**Receipts, for a folder that holds just some or all of files 1 to n, all readable**
- If any covered byte is changed or gone, in the receipt's file or an earlier one, and that file hasn't expired, the verdict is `:tampered` or `:unverified`, whatever the later files hold. That's for a receipt of a log that a writer left, and leaves out only a collision of SHA-256 or an input that hashes to zeros. Any other folder has a problem by the rules above.
- That rule doesn't help once a log is `:unverified` anyway, as when a power cut left a file malformed. If that file lost its header too, the earlier ones can be rewritten with no change to the report, unless they have receipts of their own.
- The report's receipt covers all the complete entries of the newest file in the chain that has a header, and that file matches it. It's refused exactly when there's no such file, or the verdict is `:tampered`.

**Expiry**
- The report gives back the number that it was told, and no number up to it is missing, whatever the receipts say.
- A log that a writer left and that has lost only expired files, any of them, has a report with no problems if each receipt is matched or expired. If power cuts also left files malformed, its verdict still isn't `:tampered`.
- `resume` never starts a file at or below the report's expired number, unless that file is still there with a torn header. It starts the next file if the report has no problems, and the newest file in the chain has its header and at least that number.

**The writer and the format**
- The writer's receipt covers all the bytes of its current file, and those match it. A file goes on matching a receipt while the covered bytes stay, whatever comes after them. That a power cut leaves synced bytes alone is just tested, on a simulated disk.
- `Receipt.parse` only accepts what `text()` gives for its result, with or without a line feed.
- With no expired number, a log gets a report with no problems after any series of entries, rotations, crashes and resumes, and `resume` always succeeds on it. That's proved a step at a time, for a caller that saves just the bytes that it's given and syncs as above.
- A crash in that rule cuts the current file anywhere, may leave zeros after the cut, and leaves nothing else in the folder. That a real one does so is only tested.
- `resume` fails with `stray_file` exactly when the report lists a stray. On any report, its file comes after every log file that's listed, unless it starts a torn header again. It records the head that the report gives for the last file, or zeros if there's none. For a folder of files 1 to n, that's the true head of the file's bytes, even if it's malformed.
- If a write stops anywhere inside an entry after the header, with or without zeros after it, the file scans as torn, and its earlier entries still count. How the file is split into chunks doesn't change that.
- Decoding a header never reads outside its bytes or panics, and refuses a length that overruns them. It accepts just the well-formed headers, and reads back what was written.
- No index or sum in the package's own code can go out of range, short of a file of 2^63 bytes, and the package can't write to the disk. Between chunks, the scan keeps less than 1 KiB of a file's bytes.

## What's only tested
- Power cuts that leave zeros for unsynced sectors in the middle of a file, where each entry was one write: that they never get a log accused, also after the writer carries on.
- That a log is never accused when the writer carries on after a crash, from a check that was told an expired number.
- Checks that run while the log is being written, rotated or expired, with or without a stray, and reading from a real disk, with its links and pipes.
- The memory that a whole check takes.
- Whether a moved file is out of order or replaced, which list any other bad file goes in, and the reason that a file is unparsed.
- Which untouched files stay in the chain when several others are changed, beyond the rule above.
- That the rest of a report is exactly the same with and without its strays, beyond the rules above.
- A receipt's text: its spelling, that each one reads back, and that a typo is refused.
- That receipts add no reads, that matched or expired ones never change a verdict, and that they change nothing else unless their own file is replaced, beyond the rules above.
- That a matched receipt keeps the true file before its own in the chain, and gets the headers of still earlier files believed.
- That the files which are still there get exactly the same report with and without an expired number, strays aside, beyond the rules above.
- Where a receipt is unread or broken: the reason that a file gets, which files stay in the chain, which are strays, and that nothing else is called missing.
- When `resume` refuses a log that has other problems than a stray, such as a missing last file, and when it carries on.
- The demo and the two examples above, which are in examples/: that writers take turns, that no entry or receipt is lost, and that the folder only ever holds log files, when runs overlap, are killed or lose power. That's on a simulated machine.

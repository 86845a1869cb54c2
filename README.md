# logchain
This Stet package is for teams that keep rotated logs as evidence. It checks a folder of logs, and tells you whether anyone removed, swapped or rewrote an old file. A log that a crash cut off is reported as torn, and not as tampered with.

Each file begins with a header that records the previous file's *head*, which is a hash that covers all of that file. The check follows those headers from the newest file to the oldest. The logs have to be in the package's own format, which its `Writer` makes. Read [Limits](#limits) before you rely on a verdict.

## Checking a log
Add the package with `stet add PATH/TO/logchain acme/logchain`, and put `may use files.read` under its entry in your package.stet. It can only read the folder that you hand it. This program checks the folder logs/, which the next example or [the demo](#the-demo) can make. If your own program's limits have to allow that, `stet check` says what to add.

```stet
import error
import grants
import acme/logchain

fn main() -> u8 {
  report = logchain.check(grants.readable("logs"))
  for gap in report.missing { Console.print("files {gap.first} to {gap.last} are missing") }
  for file in report.out_of_order { Console.print("{file.name} is file {file.belongs_at}") }
  for file in report.replaced { Console.print("{file.name}: {file.reason}") }
  for file in report.unparsed {
    Console.print("{error.printable(file.name, 2000)}: {file.reason}")  // It may have any name.
  }

  Console.print("verdict: {report.verdict().name}")
  if report.verdict() is :intact | :torn { 0 } else { 1 }
}
```

For an untouched log, it prints `verdict: intact`. There are five verdicts:

| Verdict | What it means |
|-|-|
| `intact` | The check found nothing wrong. |
| `torn` | It found nothing wrong but an incomplete entry, such as a crash leaves. |
| `empty` | The folder has no files. |
| `unverified` | It found no tampering, but something is unparsed, so it can't vouch for the log. |
| `tampered` | A file is missing, out of order or replaced. |

Each file in the folder is in exactly one of the report's lists:

| List | What's in it |
|-|-|
| `chain` | The accepted files, newest first. `torn_at` says where an incomplete final entry starts. |
| `out_of_order` | Files of this log that are under another name, and the number that each `belongs_at`. |
| `replaced` | Files that were rewritten, edited, cut, copied or brought from another log, with a `reason`. |
| `unparsed` | Everything else, with a `reason`: other names, files that can't be read, malformed files that aren't shown to have changed, and strays. |

The list `missing` has the runs of file numbers that have no file. A *stray* has a log file's name but lies beyond the log's end, like a text file named 20270107.log.

## Writing a log
A `Writer` gives you the name and bytes of each file, and you save them. `Writer.resume` carries on in a new file after the log that you've just checked, even if a crash tore it or a power cut left it malformed.

```stet
import grants
import io
import acme/logchain { Writer }

fn main() {
  // Wait for any other writer, and only then see where the log ends.
  io.make_folders("logs")
  turn = io.lock("logs/")
  report = logchain.check(grants.readable("logs"))

  // The next header vouches for the last file, so a power cut mustn't change that file any more.
  // Both lists run newest first, so it's the first in the chain or, if malformed, the first
  // unparsed.
  if report.chain.first() is some(last) { io.sync("logs/{last.name}") }
  if report.unparsed.first() is some(last) and last.reason is :malformed_entry(_) {
    io.sync("logs/{last.name}")
  }

  io.sync("logs")

  // Write two files. Each header is written in place, and synced before any entry.
  logs = grants.writable("logs")
  var writer = Writer.resume(report)
  for text in ["door opened", "door closed"] {
    logs.with_open(writer.file_name(), file => {
      file.resize(0)  // A crash may have left a torn header here.
      file.write_at(0, writer.header_entry())
      file.sync()
    })

    logs.append(writer.file_name(), writer.next_entry(text))
    io.sync("logs/{writer.file_name()}")
    writer.rotate()
  }

  // End the turn, and check the log.
  _ = take turn
  checked = logchain.check(grants.readable("logs"))

  // The first run prints "intact, with 2 files".
  Console.print("{checked.verdict().name}, with {checked.chain.size} files")
  for file in checked.replaced { Console.print("{file.name}: {file.reason}") }
}
```

Every program that writes has to follow the same rules as this one:
- Lock the folder before the check, and hold the lock until after your last write. The lock leaves no file, and ends with its process. A program that only checks needs no lock.
- Put nothing but log files in the folder, even for a moment. So write each header in place, and not by `save`, which goes through a hidden file.
- Sync each file before you create the next, even a malformed one.
- Append each entry in one write, and not through a buffer that may split it.

`resume` fails with `stray_file` until any stray is moved away, and with `newest_file_not_accepted` if the log's last file is missing, replaced, out of order or unreadable.

## Receipts
Nothing in the folder vouches for the newest file, so it takes a *receipt* to show that the end of the log was dropped or rewritten. A receipt is a line of text that covers one file up to the end of an entry, and through its header, the files before it. Keep your receipts where whoever can change the log can't reach them. This routine checks against the kept ones, and then keeps a new one.

```stet
import grants
import io
import acme/logchain { Receipt }

fn main() {
  // Check against the kept receipts. To start, make an empty file for them.
  text = io.read_text("safe/receipts")
  kept = text.lines().map(line => Receipt.parse(line))
  report = logchain.check_against(grants.readable("logs"), kept)
  for each in report.receipts {
    Console.print("{each.receipt.file_name()}: {each.status.name}")
  }

  Console.print(report.verdict().name)

  // Sync what the new one covers. A tampered log gets none.
  receipt = report.receipt()
  io.sync("logs/{receipt.file_name()}")
  io.sync("logs")

  // Only now keep it. Another run may have kept one meanwhile, so add to what's there by now.
  io.update("safe/receipts", f: contents => {
    var lines = copy (contents else [])
    if not lines.is_empty() and not lines.ends_with("\n") { lines.push('\n') }
    lines.extend("{receipt}\n")
    lines
  })
}
```

`check_against` takes any number of receipts in any order, and still reads each file once. It gives each a status:

| Status | What it means |
|-|-|
| `matched` | The file under that name still begins with the covered bytes. The earlier files are judged by the chain, so look at the verdict too. |
| `unread` | What has that name can't be read or isn't a regular file, and is unparsed. |
| `expired` | The file has expired, and nothing has that name any more. |
| `broken` | Anything else. The verdict is `tampered`. |

`report.receipt()` covers the complete entries of the newest file in the chain that has a whole header. It fails with `no_whole_header` if there's none, and with `tampered` if that's the verdict. `writer.receipt()` covers the writer's current file so far, whether or not you've saved it.

Keep a receipt only once its bytes are synced, and add it by `io.update`, so that runs which overlap don't lose each other's. If you keep receipts, give `Writer.resume` the report from `check_against`.

## Expired files
If you delete old files on a schedule, tell the check the last one's number, as in `logchain.check(logs, expired: 9)` or `logchain.check_against(logs, kept, expired: 9)`. The files up to and including that number may then be gone, and you needn't prune their receipts. Any that are still there are checked as usual.

Record that number before you delete the files, and take it from your own records. If you take it from the folder, whoever removes files gets to choose it.

## The demo
The demo is a command that adds a file to a log, or checks one.

    stet build demo/main.stet -o tmp/demo
    for day in mon tue wed; do tmp/demo add tmp/logs "$day: door opened" "$day: door closed"; done
    truncate -s -5 tmp/logs/00000003.log   # as a crash would
    tmp/demo check tmp/logs                # verdict: torn
    rm tmp/logs/00000001.log
    tmp/demo check tmp/logs                # verdict: tampered
    tmp/demo check tmp/logs --expired 1    # verdict: torn

Both commands take `--expired N` and `--receipts FILE`. They check against the receipts in that file, one to a line, and then add a new one. They start the file if it isn't there.

| Exit code | `check` | `add` |
|-|-|-|
| 0 | The verdict is `intact` or `torn`. | The entries are written and synced. |
| 1 | The verdict is another, or the check failed. | It failed, or refused to carry on the log. |
| 2 | The usage is wrong, as when an option is given twice. | The same. |

## Limits
**What a folder alone can't show**
- The hashes have no key. Without receipts, someone can drop the end of the log, or rewrite a file along with every later one. Emptying the newest file and cutting the one before it gives only `torn`.
- An edit to the newest file's final entry passes as `torn` if that entry holds 512 zeros in a row and no receipt covers it, since it looks like a lost sector.
- The files below a break in the chain only vouch for each other, and a forged newest file gets the one before it blamed.
- A copy of a log file under a later name, such as 20270107.log, makes every number in between missing. The log is called `tampered`, and the writer refuses to carry on.

**Tampering that gives only `unverified`**
- Treat `unverified` as an alarm too. Someone who puts a folder in a file's place can forge the file before it, and get that verdict even against receipts. Without receipts, removing the file just before a newest one that has no header gives it too.
- One malformed file, or any other file in the folder, keeps a log `unverified`, so such tampering may not change its verdict. That log still gets new receipts.
- Nothing vouches for the files before a malformed one that has no header, so they can be rewritten with no change to the report. Only their own receipts guard them, so keep the old ones. A power cut can leave such a file, and so can someone who puts text under the log's next name before the writer carries on.

**Receipts**
- Nothing guards what was written after the latest receipt, and a receipt can't show what was changed before it was taken.
- A file that matches a receipt is still replaced if the next file records another head for it. Nothing shows whether it was cut back or the next file was forged, and the forgery may be in the chain. Keep both.

**Expiry**
- An expired number that's too high hides removals up to it, even against receipts.
- An expired file that's still there can be forged and stay in the chain once the next one is gone, unless it has a receipt of its own.
- A log can't be carried on once its last file with a whole header has expired and is gone, so always keep that file. The writer doesn't start again at a lower number, which would break the old receipts.

**Writing**
- The package can't enforce the rules for writers. Two that write at once lose entries, or get the log called `tampered`. On NFS or SMB, the lock may only keep out writers on the same machine.
- A power cut can get an untouched log called `tampered` if an entry was split between writes, an older file wasn't synced, a receipt was kept before its bytes were synced, or the disk leaves garbage in an entry.
- A file that isn't the log's can be written over. One of under 8 bytes with the log's next name passes for a torn header. A running writer doesn't see the disk either, so if yours runs for long, create each file only if nothing has taken its name. The example above doesn't look.
- Earlier versions of the check call a malformed file replaced once this writer has carried on after it. So update the programs that check a log before the one that writes it.

**Time and the demo**
- A check needs little memory for a file of any size, but takes time for every byte, even a sparse file's holes. One huge file under a log's name can hold up every check, and so the writer, for hours.
- The demo goes on where you might want it to stop. It accepts an emptied file of receipts with no warning, and a missing one with just a line on standard error. `add` carries on a tampered log and exits with 0. It only prints the report if it has `--receipts`, and then it still keeps a receipt.

## The format
Files are named 00000001.log, 00000002.log and so on, and are never renamed. A file is a series of entries, whose numbers are big-endian:

| Bytes | Field |
|-|-|
| 4 | The payload's length |
| 4 | That length with its bits flipped |
| n | The payload |
| 32 | The SHA-256 of the previous entry's hash (zeros for the first), followed by the three fields above |
| 1 | A line feed |

The first entry is the header, which `decode_header` reads. Its payload is `LGC1`, the file's number in 8 bytes, and the previous file's head (zeros if there's none). A head is the SHA-256 of the last good entry's hash, followed by any bytes after that entry.

A final entry is torn if its bytes run out or turn to zeros before its end, or if its hash is wrong and it has 512 zeros in a row. A file is malformed if it has bytes that are neither an entry nor a torn one.

A receipt has five fields: `LGR1`, the file's number, the bytes covered, the last covered entry's hash, and the first 8 hex digits of the SHA-256 of the text before the last space.

    LGR1 3 189 3bd349c53eb8302b2473913c96491df43ac6bc0aed3220380890d78f742b38f0 384b9485

## What's proved
The compiler proves the rules below, for files that don't change during the check, and so long as nobody can break SHA-256. Several have finer conditions, which are in their claims. The top of src/folder.stet says where to find those for a check, and the writer's are in src/writer.stet and src/laws.stet.

**The report**
- Every name that's in the folder throughout the check is in the report exactly once.
- The chain runs from newest to oldest. Its files are under their own names, and their complete entries all have the right hashes. Where two have consecutive numbers, the newer one's header, if it's whole, records the older one's head.

**Tampering, where no receipt is broken or unread**
- The verdict is `intact`, `torn` or `empty` exactly when the folder looks as a writer would leave it, apart from expired files that are gone.
- The verdict is `tampered` if a file was read and isn't the one that the next file's header records. That file is itself replaced or out of order if the later files are untouched and the folder has just the log's files, all there and readable. If it's the only change to an untouched log, the other files stay in the chain, unless it has one of two kinds of forged header.
- A file that hasn't expired is reported as missing if it's gone and a later file of the log remains, with its header.

**Crashes**
- If a write stops anywhere inside an entry after the header, the file is read as torn, and its earlier entries still count.
- With no expired number, a log stays `intact` or `torn`, and can be carried on, through any series of entries, rotations and crashes. That's proved a step at a time, for a caller that follows the rules for writers, and a crash that cuts the current file and leaves at most zeros after the cut.

**Receipts and expiry**
- Each receipt gets the status that the table above gives. One from a report or a writer matches its file for as long as the covered bytes stay.
- If any byte that a receipt covers is changed or gone, in a file that hasn't expired, the verdict is `tampered` or `unverified`, whatever was done to the later files.
- If a file matches a receipt, the one before it is only in the chain if it has the head that its header records.
- A log that has lost only expired files isn't called `tampered`, if each receipt is matched or expired.

**The writer and the format**
- `resume` starts its file after every log file in the report, unless it starts a torn header again, and after every receipt's file. It refuses if the report has a stray.
- Decoding a header never reads outside its bytes, refuses a length that overruns them, and reads back what was written.
- No index or sum in the package can go out of range, short of a file of 2^63 bytes, and the package can't write to the disk.

## What's only tested
- That crashes and power cuts leave what the proofs assume, and that a log isn't called `tampered` after a lost sector, or after a crash where files have also expired. The disk in those tests is simulated.
- Checks that run while the log is being written or its files expire, a real disk with its links and pipes, and the memory that a whole check takes.
- Which list a bad file goes in, why a file is unparsed, and which good files stay in the chain when several are changed or a receipt is broken or unread.
- That strays, matched receipts and an expired number change nothing more in a report than they should, and that receipts add no reads.
- That a receipt's text reads back, and that a typo in it is refused.
- When `resume` refuses a log for another problem than a stray.
- The demo and the three examples, which are in examples/. For those that write, that includes runs which overlap, are killed or lose power on a simulated machine.

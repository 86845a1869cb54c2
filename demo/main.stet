// A program that uses the package, both to write a log and to check it.
import cli
import error
import grants
import io
import logchain { FileNumber, Receipt, Report, Writer }

// Writes and checks a folder of chained logs.
type Command =
  | add(folder: cli.File, entries: List<Text>, Options)  // add a file that holds these entries
  | check(folder: cli.File, Options)                     // report on the folder

data Options {
  receipts: cli.File?,  // check against the receipts in this file, one to a line, and add a new one
  expired: FileNumber?,  // the files up to and including this number have expired, and may be gone
}

Command is cli.Cli

data BadLine { number: Int }

BadLine is Shown {
  fn text(self) -> LogLine {
    "line {@number} of the receipts isn't a receipt, or is mistyped"
  }
}

fn main() -> u8 {
  command = cli.read<Command>("demo", reject_repeats: true) catch e { return cli.report(e) }
  match command {
    :add(folder, entries, options) => {
      io.make_folders(folder.path())

      // Writers take turns, and the check is part of the turn, since it says which file is next.
      _turn = io.lock("{folder.path()}/")
      report = check(folder.path(), options)
      if options.receipts is not none and report.verdict() is :tampered | :unverified {
        print_report(report)
      }

      receipt = add_file(folder.path(), report, entries)
      if options.receipts is some(file) { keep(receipt, folder.path(), file.path()) }
      0
    }
    :check(folder, options) => {
      report = check(folder.path(), options)
      print_report(report)
      if options.receipts is some(file) and report.new_receipt is some(receipt) {
        keep(receipt, folder.path(), file.path())
      }

      if report.verdict() is :intact | :torn { 0 } else { 1 }
    }
  }
}

fn check(folder: Path, options: Options) -> Report {
  var kept = List<Receipt>()
  if options.receipts is some(file) { kept = read_receipts(file.path()) }
  logchain.check_against(grants.readable(folder), kept, options.expired)
}

fn read_receipts(file: Path) -> List<Receipt> {
  if not io.exists(file) {
    Log.line("there's no file of receipts yet, so the log is checked against none")
    return []
  }

  var receipts = List<Receipt>()
  for at, line in io.read_text(file).lines() {
    receipts.push(Receipt.parse(line) catch _ { fail BadLine { number: at + 1 } })
  }

  receipts
}

fn keep(receipt: Receipt, folder: Path, file: Path) {
  // A power cut mustn't lose what a kept receipt covers, or the log would be accused.
  io.sync("{folder}/{receipt.file_name()}")
  io.sync(folder)

  // The file is replaced whole, so that a crash can't leave part of a line.
  line = "{receipt}\n"
  io.update(file, f: contents => {
    var lines = copy (contents else [])
    if not lines.is_empty() and not lines.ends_with("\n") { lines.push('\n') }
    if not lines.ends_with(line) { lines.extend(line) }
    lines
  })
}

// Returns the receipt for the file that it adds, once that's on the disk.
fn add_file(folder: Path, report: Report, entries: [Text]) -> Receipt {
  var writer = Writer.resume(report)

  // The new header vouches for the last file, so that has to be on the disk first. Both lists run
  // newest first, so it's the first in the chain or, if it's malformed, the first that's unparsed.
  if report.chain.first() is some(last) { io.sync("{folder}/{last.name}") }
  if report.unparsed.first() is some(last) and last.reason is :malformed_entry(_) {
    io.sync("{folder}/{last.name}")
  }

  // The header is written in place, since a save would put a hidden file in the folder. It's synced
  // before any entry, so that a power cut can't leave entries with no header.
  logs = grants.writable(folder)
  logs.with_open(writer.file_name(), file => {
    file.resize(0)  // A crash may have left a torn header here.
    file.write_at(0, writer.header_entry())
    file.sync()
  })

  for text in entries { logs.append(writer.file_name(), writer.next_entry(text)) }
  io.sync("{folder}/{writer.file_name()}")
  writer.receipt()
}

fn print_report(report: Report) {
  for link in report.chain {
    torn = if link.torn_at is some(at) { ", torn at byte {at}" } else { "" }
    Console.print("chained       {link.name}{torn}")
  }

  for gap in report.missing {
    numbers = if gap.first == gap.last {
      "file {gap.first}"
    } else {
      "files {gap.first} to {gap.last}"
    }

    Console.print("missing       {numbers}")
  }

  for file in report.out_of_order {
    Console.print("out of order  {file.name}: it's file {file.belongs_at}")
  }

  for file in report.replaced { Console.print("replaced      {file.name}: {file.reason}") }

  // These names can be anything, including a terminal's escape codes.
  for file in report.unparsed {
    Console.print("unparsed      {error.printable(file.name, 2000)}: {file.reason}")
  }

  for checked in report.receipts {
    label = checked.status.name.pad_end(14)
    Console.print(
      "{label}the receipt for {checked.receipt.size} bytes of {checked.receipt.file_name()}"
    )
  }

  Console.print("verdict: {report.verdict().name}")
}

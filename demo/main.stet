// A program that uses the package, both to write a log and to check it.
import cli
import error
import grants
import io
import logchain { Report, Writer }

// Writes and checks a folder of chained logs.
type Command =
  | add(folder: cli.File, entries: List<Text>)  // add a file that holds these entries
  | check(folder: cli.File)                     // report on the folder

Command is cli.Cli

fn main() -> u8 {
  command = cli.read<Command>("demo") catch e { return cli.report(e) }
  match command {
    :add(folder, entries) => {
      add_file(folder.path(), entries)
      0
    }
    :check(folder) => {
      report = logchain.check(grants.readable(folder.path()))
      print_report(report)
      if report.verdict() is :intact | :torn { 0 } else { 1 }
    }
  }
}

fn add_file(folder: Path, entries: [Text]) {
  io.make_folders(folder)
  report = logchain.check(grants.readable(folder))
  var writer = Writer.resume(report)

  // The new header vouches for the last file, so that has to be on the disk first.
  if report.chain.first() is some(last) { io.sync("{folder}/{last.name}") }
  if report.unparsed.first() is some(last) and last.reason is :malformed_entry(_) {
    io.sync("{folder}/{last.name}")
  }

  logs = grants.writable(folder)
  logs.save(writer.file_name(), writer.header_entry())
  for text in entries { logs.append(writer.file_name(), writer.next_entry(text)) }
}

fn print_report(report: Report) {
  for link in report.chain {
    torn = if link.torn_at is some(at) { ", torn at byte {at}" } else { "" }
    Console.print("chained       {link.name}{torn}")
  }

  for gap in report.missing {
    numbers = if gap.first == gap.last {
      "file {gap.first}"
    } else {
      "files {gap.first} to {gap.last}"
    }

    Console.print("missing       {numbers}")
  }

  for file in report.out_of_order {
    Console.print("out of order  {file.name}: it's file {file.belongs_at}")
  }

  for file in report.replaced { Console.print("replaced      {file.name}: {file.reason}") }

  // These names can be anything, including a terminal's escape codes.
  for file in report.unparsed {
    Console.print("unparsed      {error.printable(file.name, 2000)}: {file.reason}")
  }

  Console.print("verdict: {report.verdict().name}")
}

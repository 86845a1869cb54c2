// Reads a log folder. No other module touches the disk.

must only panic explicitly

import grants
import io
import ./chain { Contents, File }
import ./header { FileNumber }
import ./names
import ./report { Report }
import ./scan { Scanner }

pub fn check(folder: grants.Readable) -> Report fails io.Error {
  claim if succeeds {
    any grants.Readable.list_names(_, path) returned listed {
      path == "." and every name: Text { result.times_listed(name) == listed.count_of(name) }
    }
  }

  // `list` would leave out a name that it can't look up, and the report has to mention each one.
  listed = folder.list_names(".")
  var files = List<File>()
  for at, name in listed {
    invariant every other: Text {
      files.count(file => file.name == other) == listed[..at].count_of(other)
    }

    files.push(File { name, contents: contents_of(folder, name) })
  }

  chain.classify(files)
}

fn contents_of(folder: grants.Readable, name: Str) -> Contents fails io.Error {
  number = names.number_in(name) else return :skipped(none, :not_a_log_name)
  read_log(folder, name, number) catch error {
    if error.reason is :canceled { fail error }  // That says nothing about the file.
    :skipped(number, :unreadable(error.reason))
  }
}

fn read_log(folder: grants.Readable, name: Str, number: FileNumber) -> Contents fails io.Error {
  // A pipe could block the check forever, and a link could make two names of one file.
  stat = folder.stat(name) else return :skipped(number, :unreadable(:missing))
  if stat.kind is not :file { return :skipped(number, :not_a_file) }

  var scanner = Scanner.new()
  folder.read_with(name, chunk => scanner.push(chunk))
  :scanned(number, scanner.finish())
}

// The names of log files, such as 00000007.log.

must only panic explicitly

import ./header { FileNumber }

pub fn file_name(number: FileNumber) -> Text { "{number.zero_pad(8)}.log" }

// Accepts only one spelling of each number, so no two files in a folder have the same number.
pub fn number_in(name: Str) -> FileNumber? {
  claim if result is some(number) { name == file_name(number) }

  digits = try name.strip_suffix(".log")
  number = try FileNumber.of(try digits.to_int())
  if file_name(number) == name { number } else { none }
}

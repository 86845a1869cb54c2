// The names of log files, such as 00000007.log.

must only panic explicitly

import ./header { FileNumber }

pub fn file_name(number: FileNumber) -> Text {
  claim is_name_of(result, number)

  "{number.zero_pad(8)}.log"
}

// Accepts only one spelling of each number, so no two files in a folder have the same number.
pub fn number_in(name: Str) -> FileNumber? {
  claim every number: FileNumber { (result == some(number)) == is_name_of(name, number) }

  digits = try name.strip_suffix(".log")
  number = try FileNumber.of(try digits.to_int())
  if file_name(number) == name { number } else { none }
}

pub spec fn is_name_of(name: [u8], number: Int) -> Bool { name == zero_padded(number, 8) + ".log" }

pub proof fn names_differ(name: [u8], a: Int, b: Int) {
  about is_name_of(name, a), is_name_of(name, b)
  claim if is_name_of(name, a) and is_name_of(name, b) { a == b }
}

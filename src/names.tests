test "a name gives back its number" (number: FileNumber) {
  expect number_in(file_name(number)) == number
}

test number_in {
  "00000007.log"             => 7
  "123456789.log"            => 123_456_789
  "7.log"                    => none
  "000000007.log"            => none
  "+0000007.log"             => none
  "-0000007.log"             => none
  "00000000.log"             => none
  "00000007.log.gz"          => none
  "99999999999999999999.log" => none
  ".log"                     => none
}

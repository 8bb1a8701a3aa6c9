test "a number is read however it's punctuated" {
  typed = each("5035550142", "(503) 555-0142", "503.555.0142", "1-503-555-0142", "+1 503 555 0142")
  expect Number.parse(typed) is some(number) and "{number}" == "503-555-0142"
  expect Number.parse(typed)?.prefix == Prefix.parse("503-555")
}

test "a number of the wrong length or country is refused" {
  expect Number.parse(
    each("", "+", "555-0142", "503-555-01422", "1-503-555-014", "11 503 555 0142")
  ) is none
  expect Number.parse(each("+45 3555 0142", "503-555-0142 x", "503-555-O142", "５03-555-0142"))
    is none
}

test "an area code or an exchange can't begin with 0 or 1" {
  expect Prefix.parse(each("003-555", "103-555", "503-055", "503-155", "503-55", "503-5555"))
    is none
}

test "any text is read or refused, without a panic" (typed: Text) {
  expect Number.parse(typed).map(number => "{number}".size) is none | some(12)
}

type Code = Int where 200 <= it <= 999
type Line = Int where 0 <= it <= 9999

test "every number keeps its digits" (area: Code, exchange: Code, line: Line) {
  expect Number.parse("{each("", "1", "+1")}{area}{exchange}{line.zero_pad(4)}") is some(number)
    and "{number}" == "{area}-{exchange}-{line.zero_pad(4)}"
}

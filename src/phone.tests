import ./helpers

test "a number is read however it's punctuated" {
  typed = each("5035550142", "(503) 555-0142", "503.555.0142", "1-503-555-0142", "+1 503 555 0142")
  expect Number.parse(typed) is some(number) and "{number}" == "503-555-0142"
  expect Number.parse(typed)?.prefix == Prefix.parse("503-555")
}

test "a number of the wrong length or country is refused" {
  expect Number.parse(
    each("", "+", "555-0142", "503-555-01422", "1-503-555-014", "11 503 555 0142")
  ) is none
  expect Number.parse(each("+45 3555 0142", "503-555-0142 x", "503-555-O142", "５03-555-0142"))
    is none
}

test "an area code or an exchange can't begin with 0 or 1" {
  expect Prefix.parse(each("003-555", "103-555", "503-055", "503-155", "503-55", "503-5555"))
    is none
}

test "any text is read or refused, without a panic" (typed: Text) {
  expect Number.parse(typed).map(number => "{number}".size) is none | some(12)
}

type Code = Int where 200 <= it <= 999
type Line = Int where 0 <= it <= 9999

test "every number keeps its digits" (area: Code, exchange: Code, line: Line) {
  expect Number.parse("{each("", "1", "+1")}{area}{exchange}{line.zero_pad(4)}") is some(number)
    and "{number}" == "{area}-{exchange}-{line.zero_pad(4)}"
}

fn bounds(range: Range) -> Text { "{range.first} {range.last}" }

fn parsed_bounds(text: Str) -> Text? { Range.parse(text).map(range => bounds(range)) }

test parsed_bounds {
  "503-555-0142"                           => "503-555-0142 503-555-0142"
  "503-555-0142 to 0142"                   => "503-555-0142 503-555-0142"
  "503-555-0100 to 0199"                   => "503-555-0100 503-555-0199"
  "503-555-0100\u{a0}TO\u{a0}0199"         => "503-555-0100 503-555-0199"
  "5035550100to0199"                       => "503-555-0100 503-555-0199"
  "503-555-9990 to 503-556-0009"           => "503-555-9990 503-556-0009"
  "+1 (503) 200-0000 to +1 (503) 999-9999" => "503-200-0000 503-999-9999"
}

test "a range can't run backwards or cross area codes" {
  expect Range.parse(each("503-555-0100 to 0099", "503-556-0000 to 503-555-9999")) is none
  expect Range.parse(each("503-999-9999 to 504-200-0000", "503-555-0100 to 504-555-0100")) is none
}

test "a range has two whole ends, or four digits for its second" {
  end = each("", "199", "00199", "+199", "-0199", "01 99", "０199", "555-0199", "0150 to 0199")
  expect Range.parse("503-555-0100 to {end}") is none
  expect Range.parse(each("", "to 0199", "0100 to 503-555-0199", "503-555-0100 - 0199")) is none
}

fn split_bounds(text: Str) -> List<Text> {
  helpers.range(text).split_by_prefix().map(part => bounds(part))
}

test "a range is split where its prefix changes" {
  expect split_bounds("503-555-0100 to 0199") == ["503-555-0100 503-555-0199"]
  expect split_bounds("503-555-9999 to 503-557-0000")
    == ["503-555-9999 503-555-9999", "503-556-0000 503-556-9999", "503-557-0000 503-557-0000"]
  expect split_bounds("999-200-0000 to 999-999-9999")
    == List.filled_by(800, at => "999-{200 + at}-0000 999-{200 + at}-9999")
}

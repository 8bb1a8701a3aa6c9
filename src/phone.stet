// North American phone numbers, ranges of them, and the prefixes that tie them to rate centers.
import unicode

// Neither an area code nor an exchange begins with 0 or 1.
pub type PrefixCode = Int where 200 <= it <= 999
pub type LineNumber = Int where 0 <= it <= 9999

pub data Prefix { area: PrefixCode, exchange: PrefixCode }
pub data Number { prefix: Prefix, line: LineNumber }

spec fn digits_in(text: [u8]) -> [u8] { text.filter(byte => '0' <= byte <= '9') }

spec fn Prefix.has_digits(self, digits: [u8]) -> Bool {
  digits.size == 6
    and value_of_digits(digits[..3], 10) == @area
    and value_of_digits(digits[3..], 10) == @exchange
}

spec fn Number.has_digits(self, digits: [u8]) -> Bool {
  digits.size == 10
    and @prefix.has_digits(digits[..6])
    and value_of_digits(digits[6..], 10) == @line
}

// The text has the prefix's digits, in order, and no others.
pub spec fn Prefix.is_written_as(self, text: [u8]) -> Bool { @has_digits(digits_in(text)) }

// The text has the number's digits, in order, and no others but for a 1 in front.
pub spec fn Number.is_written_as(self, text: [u8]) -> Bool {
  digits = digits_in(text)
  @has_digits(digits) or (digits.size == 11 and digits[0] == '1' and @has_digits(digits[1..]))
}

// Returns none if there's anything but digits and the usual punctuation.
fn digits_of(text: Str) -> Text? {
  claim if result is some(found) { found == digits_in(text) }

  var digits = ""
  for byte in text.bytes {
    match byte {
      '0'..='9' => digits.push(byte)
      ' ' | '-' | '.' | '(' | ')' => {}
      else => return none
    }
  }

  digits
}

pub fn Prefix.parse(text: Str) -> Prefix? {
  claim if result is some(prefix) { prefix.is_written_as(text) }

  Prefix.of_digits(try digits_of(text))
}

fn Prefix.of_digits(digits: [u8]) -> Prefix? {
  claim if result is some(prefix) { prefix.has_digits(digits) }

  if digits.size != 6 { return none }
  Prefix {
    area: try PrefixCode.of(try digits[..3].parse_digits(10)),
    exchange: try PrefixCode.of(try digits[3..].parse_digits(10)),
  }
}

fn parse_line_number(digits: [u8]) -> LineNumber? {
  claim if result is some(line) { digits.size == 4 and value_of_digits(digits, 10) == line }

  if digits.size != 4 { return none }
  LineNumber.of(try digits.parse_digits(10))
}

// Reads ten digits, which may come after 1 or +1.
pub fn Number.parse(text: Str) -> Number? {
  claim if result is some(number) { number.is_written_as(text) }

  all_digits = try digits_of(text.trim_prefix("+"))
  digits = if text.starts_with("+") {
    try all_digits.strip_prefix("1")
  } else {
    all_digits.trim_prefix("1")
  }

  if digits.size != 10 { return none }
  Number {
    prefix: try Prefix.of_digits(digits.bytes[..6]),
    line: try parse_line_number(digits.bytes[6..]),
  }
}

pub Prefix is Shown {
  fn text(self) -> Text { "{@area}-{@exchange}" }
}

pub Number is Shown {
  fn text(self) -> Text { "{@prefix}-{@line.zero_pad(4)}" }
}

// The ten digits as one integer, which puts numbers in order.
pub fn Number.value(self) -> Int {
  @prefix.area * 10_000_000 + @prefix.exchange * 10_000 + @line
}

// The numbers from `first` to `last`, inclusive.
pub data Range { first: Number, last: Number }
  where first.prefix.area == last.prefix.area and first.value() <= last.value()

pub spec fn Range.has(self, number: Number) -> Bool {
  @first.value() <= number.value() <= @last.value()
}

// Reads one number, or two with "to" between them. The second may be just its last four digits.
pub fn Range.parse(text: Str) -> Range? {
  lowered = text.lower_ascii()
  (start, end) = lowered.cut_text("to")
  first = try Number.parse(unicode.trim(start))
  last = if end is some(written) { try parse_end(unicode.trim(written), first) } else { first }
  if first.prefix.area != last.prefix.area or first.value() > last.value() { return none }
  Range { first, last }
}

fn parse_end(text: Str, first: Number) -> Number? {
  if parse_line_number(text) is some(line) { return Number { prefix: first.prefix, line } }
  Number.parse(text)
}

// One part for each prefix that the range covers, in ascending order.
pub fn Range.split_by_prefix(self) -> List<Range> {
  claim @is_split_into(result)

  var parts = List<Range>()
  for exchange in @first.prefix.exchange..@last.prefix.exchange + 1 {
    prefix = Prefix { area: @first.prefix.area, exchange }
    parts.push(Range {
      first: if prefix == @first.prefix { @first } else { Number { prefix, line: 0 } },
      last: if prefix == @last.prefix { @last } else { Number { prefix, line: 9999 } },
    })
  }

  parts
}

// Each part is within one prefix, the prefixes ascend, and the parts have just the range's numbers.
pub spec fn Range.is_split_into(self, parts: [Range]) -> Bool {
  every part in parts { part.first.prefix == part.last.prefix }
    and every j in 0..parts.size {
      every i in 0..j {
        parts[i].last.prefix.exchange < parts[j].first.prefix.exchange
      }
    }
    and every number: Number {
      @has(number) == any part in parts { part.has(number) }
    }
}

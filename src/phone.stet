// North American phone numbers, and the prefixes that tie them to rate centers.

// An area code and an exchange, as six digits.
pub type Prefix { digits: Text } where is_prefix(digits)

pub type Number { pub readonly prefix: Prefix, line: Text }

// Neither an area code nor an exchange begins with 0 or 1.
fn is_prefix(digits: Str) -> Bool {
  digits.size == 6 and digits.is_ascii() and digits[0] >= '2' and digits[3] >= '2'
}

spec fn digits_in(text: [u8]) -> [u8] { text.filter(byte => '0' <= byte <= '9') }

// The text has the prefix's digits, in order, and no others.
pub spec fn Prefix.is_written_as(self, text: [u8]) -> Bool { digits_in(text) == @digits }

// The text has the number's digits, in order, and no others but for a 1 in front.
pub spec fn Number.is_written_as(self, text: [u8]) -> Bool {
  digits = @prefix.digits.bytes + @line.bytes
  @line.size == 4 and (digits_in(text) == digits or digits_in(text) == ['1'] + digits)
}

// Returns none if there's anything but digits and the usual punctuation.
fn digits_of(text: Str) -> Text? {
  claim if result is some(found) { found == digits_in(text) }

  var digits = ""
  for byte in text.bytes {
    match byte {
      '0'..='9' => digits.push(byte)
      ' ' | '-' | '.' | '(' | ')' => {}
      else => return none
    }
  }

  digits
}

pub fn Prefix.parse(text: Str) -> Prefix? {
  claim if result is some(prefix) { prefix.is_written_as(text) }

  digits = try digits_of(text)
  if is_prefix(digits) { Prefix { digits } } else { none }
}

// Reads ten digits, which may come after 1 or +1.
pub fn Number.parse(text: Str) -> Number? {
  claim if result is some(number) { number.is_written_as(text) }

  all_digits = try digits_of(text.trim_prefix("+"))
  digits = if text.starts_with("+") {
    try all_digits.strip_prefix("1")
  } else {
    all_digits.trim_prefix("1")
  }

  if digits.size != 10 { return none }
  Number { prefix: try Prefix.parse(digits[..6]), line: digits[6..] }
}

pub Prefix is Shown {
  fn text(self) -> Text { "{@digits[..3]}-{@digits[3..]}" }
}

pub Number is Shown {
  fn text(self) -> Text { "{@prefix}-{@line}" }
}

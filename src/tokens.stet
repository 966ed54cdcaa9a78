// The words, numbers and strings of the layout language.
import scan { Scanner }
import ./numbers { Span, Values }

const byte_order_mark = "\u{feff}"
const word_bytes = ascii_set_where(c => c is 'a'..='z' | 'A'..='Z' | '0'..='9' | '_')
const string_stops = ascii_set("\"\\\n")

pub fn scanner(text: Str) -> Scanner {
  scan.new(text.trim_prefix(byte_order_mark), scan.Comments { line: "#" })
}

// Returns where the next token starts.
pub fn position(edit input: Scanner) -> Size {
  _ = input.skip_to_token()
  input.offset()
}

// A word before a colon is a field's name, so no keyword is reserved.
pub fn keyword(edit input: Scanner, word: Str) -> Bool {
  var ahead = input
  if not ahead.eat_keyword(word, word_bytes) or ahead.skip_to_token() == ':' { return false }
  input = ahead
  true
}

pub fn expect_keyword(edit input: Scanner, word: Str) {
  at = position(edit input)
  if not keyword(edit input, word) { fail input.error_at(at, "expected `{word}`") }
}

pub fn name(edit input: Scanner, what: Str) -> Text {
  at = position(edit input)
  word: Text = input.eat_word(word_bytes)
  if word.is_empty() or word[0].is_digit() { fail input.error_at(at, "expected {what}") }
  word
}

// Reads a decimal or hexadecimal integer, which has to be within `limits`.
pub fn integer(edit input: Scanner, limits: Span) -> i128 {
  at = position(edit input)
  sign = if input.eat("-") { -1 } else { 1 }
  radix: u8 = if input.eat("0x") { 16 } else { 10 }
  number = magnitude(input.eat_while(word_bytes), radix).map(digits => i128(digits) * sign)
  if number is some(value) and limits.has(value) { return value }
  fail input.error_at(at, "expected a number from {limits.low} to {limits.high}")
}

// `parse_digits` stops at the largest Int, and a layout can name any u64.
fn magnitude(digits: [u8], radix: u8) -> u64? {
  if digits.is_empty() { return none }
  var total = u64(0)
  for digit in digits {
    total = try u64.of(i128(total) * radix + try digit.to_digit(radix))
  }

  total
}

pub fn positive_integer(edit input: Scanner) -> Int {
  Int(integer(edit input, Span { low: 1, high: Int.max_value() }))
}

// Reads a list such as `1, 4..7, 0xff`.
pub fn values(edit input: Scanner, limits: Span) -> Values {
  at = position(edit input)
  var spans = List<Span>()
  loop {
    low = integer(edit input, limits)
    high = if input.eat_token("..") { integer(edit input, Span { ..limits, low }) } else { low }
    spans.push(Span { low, high })
    if not input.eat_token(",") { break }
  }

  spans.sort_by(span => span.low)
  for i in 1..spans.size {
    if spans[i].low <= spans[i - 1].high {
      fail input.error_at(at, "{spans[i].low} is listed twice")
    }
  }

  Values { spans }
}

// Reads a quoted string, in which `\xNN` stands for any byte.
pub fn string(edit input: Scanner) -> List<u8> {
  at = position(edit input)
  input.expect_token("\"")
  var bytes = List<u8>()
  loop {
    bytes.extend(input.eat_until_one_of(string_stops))
    if input.eat("\"") { break }
    if not input.eat("\\") { fail input.error_at(at, "the string isn't closed") }
    bytes.push(escaped_byte(edit input) else fail input.error("expected an escape such as \\x0a"))
  }

  if bytes.is_empty() { fail input.error_at(at, "the string is empty") }
  bytes
}

fn escaped_byte(edit input: Scanner) -> u8? {
  if not input.eat("x") { return none }
  digits: Text = try input.rest.slice(0, 2)
  byte = try digits.parse_digits(16)
  _ = input.eat(digits)
  u8.of(byte)
}

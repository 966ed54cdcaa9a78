import scan { ParseError }

const any_integer = Span { low: Int.min_value(), high: u64.max_value() }

fn values_of(text: Str) -> List<(i128, i128)> {
  var input = scanner(text)
  values(edit input, any_integer).spans.map(span => (span.low, span.high))
}

fn string_of(text: Str) -> List<u8> {
  var input = scanner(text)
  string(edit input)
}

test "values are sorted, and may reach the ends of any format" {
  expect values_of("0x10, -3..4 # a comment\n, 5") == [(-3, 4), (5, 5), (16, 16)]
  expect values_of("-9223372036854775808..0xffffffffffffffff")
    == [(any_integer.low, any_integer.high)]
}

test "wrong values are refused" {
  text = each("", "x", "1,", "5..4", "1..3, 3", "0x", "1a", "18446744073709551616")
  expect values_of(text) fails ParseError { .. }
}

test "a string can hold any byte" { expect string_of(`"a#\x00\xFF"`) == ['a', '#', 0, 255] }

test "wrong strings are refused" {
  text = each(`""`, `"a`, "\"a\n\"", `"\n"`, `"\x1"`, `"\x`, `"\x€"`)
  expect string_of(text) fails ParseError { .. }
}

test "a word before a colon isn't a keyword" {
  var input = scanner("size size : u8")
  expect keyword(edit input, "size")
  expect not keyword(edit input, "size")
  expect name(edit input, "a name") == "size"
}

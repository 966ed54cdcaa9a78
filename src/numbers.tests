fn stored(format: Format, value: i128) -> List<u8> {
  var bytes = List.filled(format.width, u8(0))
  format.store(value, edit bytes)
  bytes
}

test "formats, worked by hand" {
  expect stored(Format { width: 3, is_signed: false, order: :big }, 0x010203) == [1, 2, 3]
  expect stored(Format { width: 3, is_signed: false, order: :little }, 0x010203) == [3, 2, 1]
  expect stored(Format { width: 2, is_signed: true, order: :little }, -2) == [0xfe, 0xff]
  expect Format { width: 1, is_signed: true, order: :big }.span() == Span { low: -128, high: 127 }
  expect Format { width: 8, is_signed: false, order: :big }.span().high == u64.max_value()
  expect Format { width: 8, is_signed: true, order: :big }.span().low == Int.min_value()
}

test "loading undoes storing" (format: Format, number: Int) {
  span = format.span()
  for value in [span.low, span.high, span.low + i128(number).floor_mod(span.high - span.low + 1)] {
    expect format.load(stored(format, value)) == value
  }
}

test "every set of small values agrees with a plain list" {
  for members in 1..128 {
    list = List.filled_by(7, i => i).filter(i => (members >> i) & 1 == 1).map(i => i128(i))
    values = Values { spans: list.map(value => Span { low: value, high: value }) }
    holes = values.holes_in(Span { low: 0, high: 6 })
    for number in -1..=7 {
      value = i128(number)
      expect values.has(value) == list.has(value)
      expect values.at_least(value) == list.filter(each => each >= value).min()
      expect values.at_most(value) == list.filter(each => each <= value).max()
      expect values.first_by_steps(value, 3)
        == list.filter(each => each >= value and (each - value) % 3 == 0).min()
      expect values.distance_to(value) == list.map(each => (each - value).abs()).min()
      expect holes.any(hole => hole.has(value)) == (0 <= value <= 6 and not list.has(value))
    }
  }
}

test "a span has two edges, and a single value has one" {
  values = Values { spans: [Span { low: 1, high: 5 }, Span { low: 6, high: 6 }] }
  expect edges(values.spans) == [1, 5, 6]
  expect values.at_least(3) == 3 and values.at_most(3) == 3 and values.distance_to(3) == 0
}

// How integers are stored, and which values a field allows. A value is an i128, which holds every
// u64 and i64, and the values just outside them.

pub type ByteOrder = little | big
pub type Width = Int where 1 <= it <= 8  // in bytes

pub data Format { width: Width, is_signed: Bool, order: ByteOrder }

// Returns the values that the format can store.
pub fn Format.span(self) -> Span {
  largest = i128(u64.max_value() >> (64 - 8 * @width))
  half = largest / 2
  if @is_signed { Span { low: -half - 1, high: half } } else { Span { low: 0, high: largest } }
}

pub fn Format.load(self, bytes: [u8]) -> i128 {
  require bytes.size == @width

  var bits = u64(0)
  for i, byte in bytes { bits |= u64(byte) << @shift_of_byte(i) }
  span = @span()
  if i128(bits) > span.high { i128(bits) + 2 * span.low } else { bits }
}

pub fn Format.store(self, value: i128, edit bytes: [u8]) {
  require bytes.size == @width, @span().has(value)

  bits = u64.wrap(value)  // This gives a negative value's two's complement.
  for i in 0..bytes.size { bytes[i] = u8.wrap(bits >> @shift_of_byte(i)) }
}

fn Format.shift_of_byte(self, index: Size) -> Int {
  match @order {
    :little => 8 * index
    :big => 8 * (@width - 1 - index)
  }
}

// The values from `low` to `high`, with both ends.
pub data Span { low: i128, high: i128 } where low <= high

pub fn Span.has(self, value: i128) -> Bool { @low <= value <= @high }

pub fn Span.distance_to(self, value: i128) -> i128 { (value - value.clamp(@low, @high)).abs() }

fn Span.within(self, low: i128, high: i128) -> Span? {
  (first, last) = (max(@low, low), min(@high, high))
  if first <= last { Span { low: first, high: last } } else { none }
}

// The values that a field allows. Spans that touch aren't merged, since `in 1, 2, 3` names three
// alternatives where `in 1..3` has two limits.
pub data Values { spans: List<Span> }
  where not spans.is_empty() and every i in 1..spans.size { spans[i - 1].high < spans[i].low }

pub fn Values.lowest(self) -> i128 { @spans[0].low }
pub fn Values.highest(self) -> i128 { @spans[@spans.size - 1].high }

// The builder, the reader and the list of cases all ask this, so they'd share a mistake in it.
pub fn Values.has(self, value: i128) -> Bool {
  claim result == any span in @spans { span.low <= value <= span.high }

  if @spans is [only] { only.has(value) } else { @at_least(value) == value }
}

// Returns the span that has `value`, or else the next one up.
pub fn Values.span_from(self, value: i128) -> Span? {
  try @spans.get(@spans.partition_point(each => each.high < value))
}

// Returns the lowest allowed value that isn't below `value`.
pub fn Values.at_least(self, value: i128) -> i128? {
  span = try @span_from(value)
  max(span.low, value)
}

// Returns the highest allowed value that isn't above `value`.
pub fn Values.at_most(self, value: i128) -> i128? {
  span = try @spans.get(@spans.partition_point(each => each.low <= value) - 1)
  min(span.high, value)
}

// Returns the lowest allowed value that's `first`, or a whole number of steps above it.
pub fn Values.first_by_steps(self, first: i128, step: Int) -> i128? {
  var value = first
  loop {
    allowed = try @at_least(value)
    if allowed == value { return value }
    value = allowed + (first - allowed).floor_mod(step)
  }
}

// Returns the allowed value that comes after `skip` others, going up from `first` by steps. If they
// run out, it goes on through values that aren't allowed.
pub fn Values.step_through(self, first: i128, step: Int, skip: i128) -> i128 {
  var next = first, left = skip
  while @first_by_steps(next, step) is some(value) and @span_from(value) is some(span) {
    if left == 0 { return value }
    in_span = (span.high - value) / step + 1
    if left < in_span { return value + left * step }
    (next, left) = (value + in_span * step, left - in_span)
  }

  next + left * step
}

// Returns the lowest `count` values of each span, up to `total` in all.
pub fn Values.first_of_each_span(self, count: i128, total: Size) -> List<i128> {
  var values = List<i128>()
  for span in @spans {
    room = min(min(count, span.high + 1 - span.low), total - values.size)
    values += List.filled_by(Int(room), step => span.low + step)
  }

  values
}

pub fn Values.distance_to(self, value: i128) -> i128 {
  above = @at_least(value) else return value - @highest()
  below = @at_most(value) else return above - value
  min(above - value, value - below)
}

// Returns the ends of the spans, in order.
pub fn edges(spans: [Span]) -> List<i128> {
  var ends = List<i128>()
  for span in spans { ends.extend([span.low, span.high]) }
  ends.dedup()
  ends
}

// Returns the values that are in both lists.
pub fn common(spans: [Span], others: [Span]) -> List<Span> {
  spans.flat_map(span => others.filter_map(other => span.within(other.low, other.high)))
}

// Returns the value that's nearest to `goal`, of those from `low` to `high`.
pub fn nearest_in(spans: [Span], goal: i128, low: i128, high: i128) -> i128? {
  candidates =
    spans.filter_map(span => span.within(low, high)).map(span => goal.clamp(span.low, span.high))
  try candidates.min_by(value => (value - goal).abs())
}

// Returns the parts of `whole` that aren't allowed, in order.
pub fn Values.holes_in(self, whole: Span) -> List<Span> {
  require whole.has(@lowest()), whole.has(@highest())
  claim every value: i128 {
    (any hole in result { hole.has(value) })
      == (whole.has(value) and not any span in @spans { span.has(value) })
  }

  var holes = List<Span>(), next = whole.low
  for at, span in @spans {
    invariant next == if at == 0 { whole.low } else { @spans[at - 1].high + 1 }
    invariant every value: i128 {
      (any hole in holes { hole.has(value) })
        == (whole.low <= value < next and not any each in @spans { each.has(value) })
    }

    if next < span.low { holes.push(Span { low: next, high: span.low - 1 }) }
    next = span.high + 1
  }

  if next <= whole.high { holes.push(Span { low: next, high: whole.high }) }
  holes
}

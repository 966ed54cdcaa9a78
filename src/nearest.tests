// Layouts so simple that counting gives the nearest value to a limit that a file has room for.
import random { Rng }
import ./cases { Case }
import ./excuses { Excuse }
import ./parser
import ./suites

type Role = count | size | file_size | offset

// A header, and then a number that has the role, and is from `low` to the limit.
data Message { role: Role, header: Int, width: Int, low: Int, limit: i128, item: Int, align: Int }

const number_id = 2

fn random_message(edit rng: Rng) -> Message {
  width = [1, 2, 3, 4, 8][rng.below(5)]
  highest = i128(u64.max_value() >> (64 - 8 * width))
  Message {
    role: Role.all[rng.below(Role.all.size)],
    header: 1 + rng.below(5),
    width,
    low: [0, 20][rng.below(2)],
    limit: if rng.below(2) == 0 { highest } else { min(highest, 100 + rng.below(300)) },
    item: [1, 1, 2, 3, 7, 50][rng.below(6)],
    align: [1, 1, 2, 3, 8, 64][rng.below(6)],
  }
}

fn Message.source(self) -> Text {
  array = "n: u32  d: item[n]  p: align {@align}"
  rest: Text = match @role {
    :count => "d: item[v]  p: align {@align}"
    :size => "size of d..p  {array}"
    :file_size => "size of this file  {array}"
    :offset => "d: item at v align {@align}"
  }

  """
    endian little
    record item \{ b: bytes[{@item}] }
    record r \{ h: bytes[{@header}]  v: u{8 * @width} in {@low}..{@limit}  {rest} }
    """
}

// Returns the number's value and the file's size, with that many items, or units of gap. The
// message starts at `base`.
fn Message.measure(self, steps: Int, base: Int = 0) -> (Int, Int) {
  start = base + @header + @width + if @role is :size | :file_size { 4 } else { 0 }
  end = (start + steps * @item).round_up(@align)
  offset = start.round_up(@align) + steps * @align
  match @role {
    :count => (steps, end)
    :size => (end - start, end)
    :file_size => (end, end)
    :offset => (offset, offset + @item)
  }
}

test "the set has the highest value that's allowed and fits, and lists a limit beyond it" (
  seed: u32,
) {
  var rng = random.new(seed)
  message = random_message(edit rng)
  var steps = 0
  while message.measure(steps).0 < message.low { steps += 1 }
  max_bytes = message.measure(steps).1 + rng.below([4, 60, 400][rng.below(3)])
  while message.measure(steps + 1) is (value, size)
      and value <= message.limit
      and size <= max_bytes {
    steps += 1
  }

  nearest = Case.valid(:value(number_id, message.measure(steps).0))
  limit = Case.valid(:value(number_id, message.limit))
  suite = suites.generate(parser.parse(message.source()), max_bytes)
  expect suite.examples.any(example => example.cases.has(nearest))
  expect suite.examples.all(example => example.bytes.size <= max_bytes)
  expect suite.missing.has(limit) == (nearest != limit)
  if nearest == limit { return }

  excuse = suite.excuses.get(limit) else panic("the limit has no reason")
  expect excuse.nearest == nearest
  if message.measure(steps + 1).0 <= message.limit { expect excuse.obstacle == :too_large }
}

// The file is a tag, and then one of several frames, each with that many bytes before the message.
fn Message.framed_source(self, frames: [Int]) -> Text {
  var text = @source(), alternatives = ""
  for tag, size in frames {
    text.add("\nrecord frame{tag} \{ h: bytes[{size}]  m: r }")
    alternatives.add(" {tag}: frame{tag}")
  }

  text + "\nrecord file \{ t: u8  c: choice t \{{alternatives} } }"
}

// Returns each value that's allowed and fits, for a message that starts at `base`.
fn Message.values_at(self, base: Int, max_bytes: Int) -> List<Int> {
  List
    .filled_by(max_bytes, steps => @measure(steps, base))
    .filter(((value, size)) => @low <= value <= @limit and size <= max_bytes)
    .map(each => each.0)
}

test "the nearest value to each limit comes from the best of up to eight places" (seed: u32) {
  var rng = random.new(seed)
  message = random_message(edit rng)
  var frames = List.filled_by(2 + rng.below(7), _ => 1 + rng.below([4, 70][rng.below(2)]))
  var steps = 0
  while message.measure(steps, 1 + frames[0]).0 < message.low { steps += 1 }
  max_bytes = message.measure(steps, 1 + frames[0]).1 + rng.below([4, 60, 400][rng.below(3)])
  rng.shuffle(edit frames)

  values = frames.flat_map(size => message.values_at(1 + size, max_bytes)).sorted()
  suite = suites.generate(parser.parse(message.framed_source(frames)), max_bytes)
  for (goal, value) in [(i128(message.low), values.first()), (message.limit, values.last())] {
    limit = Case.valid(:value(number_id, goal))
    nearest = Case.valid(:value(number_id, value else continue))
    expect suite.examples.any(example => example.cases.has(nearest))
    expect suite.missing.has(limit) == (nearest != limit)
    if nearest != limit { expect suite.excuses.get(limit)?.nearest == nearest }
  }
}

test "each choice that a count serves holds as many records as are allowed and fit" (seed: u32) {
  var rng = random.new(seed), text = "", fields = "", item_size = 0
  choices = 1 + rng.below(3)
  for i in 0..choices {
    size = 1 + rng.below(6)
    item_size += size
    var names: List<Text> = ["nothing", "small{i}", "large{i}"]
    rng.shuffle(edit names)
    text.add("record small{i} \{ d: bytes[{size}] } record large{i} \{ d: bytes[{size + 1}] }\n")
    fields.add(" t{i}: u8  c{i}: choice t{i} \{ 0: {names[0]}  1: {names[1]}  2: {names[2]} }[n]")
  }

  (highest, max_bytes) = ([1, 9, 60000][rng.below(3)], 2 + choices + rng.below(100))
  layout = parser.parse(text + "record r \{ n: u16le in 0..{highest} {fields} }")
  suite = suites.generate(layout, max_bytes)
  fits = min((max_bytes - 2 - choices) / item_size, highest)
  limit = Case.valid(:records(2 * choices, highest))
  nearest: Case? = if fits > 0 { :valid(:records(2 * choices, fits)) } else { none }
  expect suite.missing.has(limit) == (fits < highest)
  if fits < highest {
    expect suite.excuses.get(limit) == Excuse { obstacle: :too_large, nearest }
  }

  if nearest is some(case) {
    expect suite.examples.any(
      each => each.cases.has(case) and each.bytes.count(byte => byte == 'a') >= fits * item_size
    )
  }
}

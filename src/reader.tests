import random
import ./model
import ./parser
import ./sketches
import ./trials

fn faults(fields: Str, bytes: [u8]) -> List<Fault> {
  inspect(parser.parse("endian big record r \{ {fields} }"), bytes).faults
}

test "values, magic and padding" {
  fields = `m: "AB"  a: i16 in -2..5  p: align 3`
  expect faults(fields, ['A', 'B', 0xff, 0xfe, 0, 0]) == []
  expect faults(fields, ['A', 'C', 0, 6, 0, 1]) == [:magic(0, 1), :value(1, 6), :padding(2)]
  expect faults(fields, ['A', 'B', 0, 5, 0, 0, 0]) == [:trailing]
}

test "a file ends once, and what's there is still checked" {
  fields = `m: "AB"  n: u8 in 0..9  d: u16[n]  z: u8`
  expect faults(fields, []) == [:empty]
  expect faults(fields, ['A']) == [:cut(0)]
  expect faults(fields, ['X']) == [:cut(0), :magic(0, 0)]
  expect faults(fields, ['A', 'B', 1, 0]) == [:cut(2)]
  expect faults(fields, ['A', 'B', 9]) == [:no_items(2)]
}

test "a huge count takes no time" {
  expect faults("n: u64 d: u16[n]", [u8(0xfe); 12]) == [:cut(1)]
}

test "each wrong item is a fault" {
  expect faults("a: u8[3] in 1", [2, 2, 1]) == [:value(0, 2), :value(0, 2)]
}

test "sizes of a field, a record and the file" {
  fields = "a: u8 size of d  b: u8 size of this record  c: u8 size of this file  o: u8  d: u16 at o"
  expect faults(fields, [2, 4, 6, 4, 0, 0]) == []
  expect faults(fields, [1, 6, 7, 4, 0, 0]) == [:size(0, -1), :size(1, 2), :size(2, 1)]
  expect faults(fields, [2, 4, 6, 4, 0]) == [:cut(4), :size(0, 1), :size(2, 1)]
  expect faults(fields, [2, 4, 4, 5]) == [:past_end(4)]
}

test "a checksum is in its field's byte order, and a stored 0 is a fault of its own" {
  fields = "d: bytes[2]  c: u16le checksum sum of d"
  expect faults(fields, [0xff, 3, 2, 1]) == [] and faults(fields, [0, 0, 0, 0]) == []
  expect faults(fields, [0xff, 3, 3, 1]) == [:checksum(1, :lowest_bit)]
  expect faults(fields, [0xff, 3, 2, 0x81]) == [:checksum(1, :highest_bit)]
  expect faults(fields, [0xff, 3, 1, 2]) == [:checksum(1, :other)]
  expect faults(fields, [1, 0, 0, 0]) == [:checksum(1, :zero)]
}

test "a checksum covers the bytes that a size would count" {
  fields = "o: u8  d: u8 at o  c: u8 checksum sum of this record  e: u8 checksum sum of d"
  expect faults(fields, [4, 4 + 20, 20, 9, 20]) == []
  expect faults("c: u8 checksum sum of this file  o: u8  d: u8 at o", [32, 3, 9, 20]) == []
  expect faults("c: u8 checksum sum of this file", [7, 7]) == [:trailing]
}

test "a checksum covers what's there, and isn't judged if it's cut or its part is out of reach" {
  fields = "o: u8  c: u16 checksum sum of d  d: bytes[2] at o"
  expect faults(fields, [3, 0, 5, 5]) == [:cut(2)]
  expect faults(fields, [3, 0, 9, 5]) == [:cut(2), :checksum(1, :other)]
  expect faults(fields, [2, 9]) == [:cut(1)]
  expect faults(fields, [4, 9, 9]) == [:past_end(2)]
}

test "an offset has to be aligned and in bounds, and point at bytes of its own" {
  fields = "o: u8  n: u8  d: bytes[n] at o align 2"
  expect faults(fields, [2, 1, 7]) == [] and faults(fields, [4, 1, 9, 9, 7]) == []
  expect faults(fields, [2, 0]) == [] and faults(fields, [0, 0]) == []
  expect faults(fields, [3, 1, 9, 7]) == [:misaligned(2, 1)]
  expect faults(fields, [0, 1]) == [:overlap(2)]
  expect faults(fields, [2, 1]) == [:cut(2)]
  expect faults(fields, [4, 0]) == [:past_end(2)]
  expect faults(fields, [255, 1, 7]) == [:misaligned(2, 1), :far_past_end(2), :trailing]
}

test "a tag selects a record, whose offsets may count from its own start" {
  layout = parser.parse(
    `record a { o: u8  d: u8 in 7 at o from this record } record r { t: u8  c: choice t { 1: a } }`
  )

  expect inspect(layout, [1, 1, 7]) == Findings {
    boundaries: Set.of([Boundary.value(2, 1), :value(0, 1), :value(1, 7), :ordinary]),
  }

  expect inspect(layout, [1, 2, 0, 7]).boundaries.has(:gap(1))
  expect inspect(layout, [2]).faults == [:value(2, 2)]
}

// Returns the parts that have a gap before them. `x` is read first, and has `n` bytes.
fn gaps(bytes: [u8]) -> List<Text> {
  layout = parser.parse(`record r { n: u8  a: u8  b: u8  x: bytes[n] at a  y: bytes[2] at b }`)
  findings = inspect(layout, bytes)
  expect findings.faults == []
  [3, 4].filter(id => findings.boundaries.has(:gap(id))).map(id => layout.fields[id].name)
}

test "a gap goes by where the parts lie, and not by when they're read" {
  expect gaps([1, 5, 3, 'y', 'y', 'x']) == []
  expect gaps([1, 6, 4, 0, 'y', 'y', 'x']) == ["y"]
  expect gaps([1, 6, 3, 'y', 'y', 0, 'x']) == ["x"]
  expect gaps([0, 6, 4, 0, 'y', 'y']) == ["y"]
  expect gaps([0, 4, 4, 0, 'y', 'y']) == []  // A reader is already there, after the empty part.
}

test "overlap and trailing bytes can be allowed" {
  layout = parser.parse(`allow overlap allow trailing record r { o: u8 d: u8 at o }`)
  expect inspect(layout, [0, 1]).faults == []
}

test "the reader agrees with a plain one on damaged files, and only names listed rules" (
  seed: u32,
) {
  var rng = random.new(seed)
  sketch = sketches.random_sketch(edit rng)
  layout = parser.parse(sketch.source())
  rules = cases.rules(layout)
  for case in cases.wanted(layout) {
    bytes = trials.damaged_file(edit rng, layout, case, odds: 8) else continue
    all = inspect(layout, bytes, enough_faults: Int.max_value())
    broken = all.faults.map(fault => fault.rule(layout))
    expect broken.map(rule => rule.name_in(layout)).sorted() == model.broken_rules(sketch, bytes)
    expect broken.all(rule => rules.has(rule))

    // Stopping early changes no verdict, and makes up no fault.
    usual = inspect(layout, bytes)
    expect if all.faults.size < 2 { usual == all } else { usual.faults.size >= 2 }
    expect usual.faults.all(fault => all.faults.has(fault))
  }
}

// The search for an overlap makes such files, when it lays a table over bytes of `a`.
test "tables that all point at the same bytes aren't read over and over" {
  layout = parser.parse(`
    record file { n: u8  o: u8  d: bytes[n] at o }
    record folder { n: u8  o: u8  d: file[n] at o }
    record volume { n: u8  d: folder[n] }
    `)
  expect 2 <= inspect(layout, [u8('a'); 200]).faults.size <= 200
}

test "where overlap is allowed, a limit on fields stops the reader going over the same bytes" {
  layout =
    parser.parse(`allow overlap record a { o: u8  d: u8 at o } record r { o: u8  d: a[3] at o }`)
  expect inspect_within(layout, [0, 0, 0], 8) == inspect(layout, [0, 0, 0])
  expect inspect_within(layout, [0, 0, 0], 7) is none
}

// Each part that's read again is a fault, so their number shows how much work the reader did.
test "the reader's work follows the file's size, however deeply its tables nest" (seed: u32) {
  var rng = random.new(seed), text: Text = `record r0 { x: u8 }`
  for level in 1..=1 + rng.below(5) {
    item = ["r{level - 1}", "choice t \{ 3: r{level - 1}  4: r{level - 1} }"][rng.below(2)]
    count = ["n", "4"][rng.below(2)]
    base = ["file", "record"][rng.below(2)]
    text.add(" record r{level} \{ t: u8  n: u8  o: u8  d: {item}[{count}] at o from this {base} }")
  }

  bytes = List.filled_by(1 + rng.below(100), _ => u8(3 + rng.below(2)))
  expect inspect(parser.parse(text), bytes).faults.size <= bytes.size
}

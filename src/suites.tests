import ./parser
import ./trials { uncovered_names }

const pack: Str = embed "../examples/pack.layout"

// Returns the case that the set is said to have in place of the first field's value.
fn nearest_named(text: Str, value: i128) -> Case? {
  suite = generate(parser.parse(text), 300)
  nearest = try suite.excuses.get(:valid(:value(0, value)))?.nearest
  expect suite.examples.any(example => example.cases.has(nearest))
  nearest
}

test "a whole set, worked by hand" {
  suite = generate(parser.parse(`record r { a: u8 in 1..2  b: u8 in 0..7 }`), 99)
  expect suite.examples.map(example => example.bytes)
    == [[1, 0], [2, 7], [0, 0], [3, 0], [1, 8], [1], [], [1, 0, 0]]
  expect suite.uncovered == [] and suite.missing == []
}

test "a rule that can't be broken alone is uncovered" {
  expect uncovered_names(`record r { s: u8 in 0..4 size of d  n: u8 in 0..4  d: bytes[n] }`)
    == "r.s.range r.n.range"
}

test "a rule that can't be broken at all is uncovered" {
  expect uncovered_names(`record r { a: u8 in 0..255  b: u8  p: align 2 }`)
    == "r.a.range r.p.padding"
  expect uncovered_names(`record a { m: "M" } record r { n: u8 in 0  d: a[n] }`) == "a.m.magic"
}

test "a rule that needs too large a file is uncovered" {
  text = `record r { n: u8 in 0..50  d: bytes[n] }`
  expect uncovered_names(text, 51) == "r.n.range" and uncovered_names(text, 52) == ""
}

test "a layout that contradicts itself has no valid file" {
  suite = generate(parser.parse(`record r { s: u8 in 5 size of this file }`), 99)
  expect suite.examples.all(example => example.broken is not none)
}

test "the example has each alternative, and tests all but one of its rules" {
  layout = parser.parse(pack)
  suite = generate(layout, 1 << 20)
  expect suite.uncovered.map(rule => rule.name_in(layout)) == ["pack.table.separate"]
  for tag in 0..=2 {
    expect suite.examples.any(example => example.cases.has(:valid(:value(4, tag))))
  }
}

test "a layout without limits still gets a valid file" {
  suite = generate(parser.parse(`record r { m: "OK"  d: bytes[2] }`), 99)
  expect suite.examples[0].bytes == "OKaa".bytes and suite.examples[0].broken is none
}

test "the nearest value to a limit may be in another item than the one that was searched" {
  text = `record a { o: u8 in 2..99  d: u8 at o } record r { n: u8 in 2..3  c: a[n] }`
  expect nearest_named(text, 2) == :valid(:value(0, 3))
}

test "trimming keeps a file for its nearest value, even if it was made for another case" {
  text = `
    allow trailing endian big
    record a { o: u32 in 2..101, 102  d: u32[3] in 0..83 at o align 4 }
    record b { n: u8 in 0, 1  d: bytes[n]  s: u32 size of d  a: a }
    record r {
      x: u8[3] in 0..3  s: u8 size of y
      t: i8  c: choice t { 2: b -3: nothing 125: a }[2]
      y: u8[3] in 127
    }
    `
  expect nearest_named(text, 2) == :valid(:value(0, 16))
}

// Small layouts in which the searches, taken together, have to reach certain cases. search.tests
// looks for one case at a time, and coverage.tests has random families of layouts.
import ./cases { Fault }
import ./parser
import ./suites { generate }
import ./trials { uncovered_names }

fn sized_array(range: Str) -> Text {
  """
    record a \{ x: bytes[1] }
    record r \{ m: "M"  s: u8 in {range} size of c  t: u8  n: u8  c: choice t \{ 0: nothing 1: a }[n] }
    """
}

// Returns the file for a fault in `record r { FIELDS }`, where `a` is two bytes and `big` is 50.
fn faulty_file(fields: Str, fault: Fault, max_bytes: Int) -> List<u8> {
  big = if fields.contains("big") { `record big { x: bytes[50] }` } else { "" }
  layout = parser.parse("record a \{ x: \"AB\" } {big} record r \{ {fields} }")
  example = generate(layout, max_bytes).examples.first_where(each => each.cases.has(:faulty(fault)))
    else panic("the fault has no file")
  example.bytes
}

// Sizes

test "a size can need a tag and a count to change together" {
  expect uncovered_names(sized_array("0..9")) == ""
  expect uncovered_names(sized_array("1..9")) == "r.t.tag"  // An unknown tag leaves the size at 0.
}

test "a record can have another size in each place where it's used" {
  [a, b, c, d] = each<[Str; 4]>(["0..10", "0..20", "0..30", "0..40"], ["4", "6", "8", "10"])
  expect uncovered_names("""
    record blob \{ n: u8  d: bytes[n] }
    record r \{
      s: u8 in {a} size of a  a: blob
      t: u8 in {b} size of b  b: blob
      u: u8 in {c} size of c  c: blob
      v: u8 in {d} size of d  d: blob
    }
    """)
    == ""
}

test "uses of a record can differ in size inside a size that has to be exact too" {
  text = `
    record text { n: u8  c: bytes[n] }
    record r {
      s: u8 in 17 size of a  a: text
      t: u8 in 10 size of b  b: text
      u: u8 in 20 size of c  c: text
      all: u8 in 51 size of this file
    }
    `
  expect generate(parser.parse(text), 99).examples.any(example => example.broken is none)
}

test "a size can lie at an offset" {
  suite = generate(parser.parse(`record r { o: u8 in 1  s: u8 size of this file at o }`), 99)
  expect suite.examples[0].bytes == [1, 2] and suite.examples[0].broken is none
  expect suite.examples.any(each => each.bytes == [1, 3] and each.broken == :of_field(1, :size))
}

// Choices

test "an array of nothing is never called incomplete, and its count takes no time" {
  layout = parser.parse(
    `record a { x: u8 } record r { t: u8  n: u64le  c: choice t { 0: nothing 1: a }[n] }`
  )
  suite = generate(layout, 99)
  highest = List.filled(8, u8(0xff))
  expect suite.examples.any(example => example.bytes == [0] + highest and example.broken is none)
  expect suite.examples.any(
    example => example.bytes == [1] + highest and example.broken == :complete
  )
}

test "an empty array isn't an example of the alternative that its tag names" {
  layout = parser.parse(`
    record a { m: "A" }
    record b { m: "B" }
    record r { t: u8  n: u8 in 0..3  c: choice t { 0: a  1: b }[n] }
    `)
  valid = generate(layout, 99).examples.filter(example => example.broken is none)
  letter = each(u8('A'), u8('B'))
  expect valid.any(example => example.bytes.has(letter))
}

test "an alternative that's too large once it's padded costs no other rule" {
  text = `
    record page { x: u8  p: align 4096 }
    record word { x: u16le }
    record r { m: "M"  t: u8  c: choice t { 0: page  1: word } }
    `
  expect uncovered_names(text) == "page.p.padding"
}

test "a count's faults name a record, unless only `nothing` fits" {
  fields = `t: u8  n: u8 in 1..2  c: choice t { 0: nothing  1: a }[n]`
  expect faulty_file(fields, :value(2, 0), 8) == [1, 0]
  expect faulty_file(fields, :value(2, 3), 8) == [1, 3, 'A', 'B', 'A', 'B', 'A', 'B']
  expect faulty_file(fields, :value(2, 3), 7) == [0, 3]
}

test "one choice that has no room doesn't cost another its record" {
  fields = `t: u8  u: u8  n: u8 in 0  b: choice t { 0: nothing  1: big }[n]  c: choice u { 0: nothing  1: a }[n]`
  expect faulty_file(fields, :value(4, 1), 55)[..3] == [1, 1, 1]
  expect faulty_file(fields, :value(4, 1), 9) == [0, 1, 1, 'A', 'B']
}

test "an offset's faults name a record, and have an item if there's room" {
  fields = `t: u8  n: u8  o: u8 in 4..9  c: choice t { 0: nothing  1: a }[n] at o align 2`
  expect faulty_file(fields, :misaligned(4, 1), 7) == [1, 1, 5, 0, 0xee, 'A', 'B']
  expect faulty_file(fields, :misaligned(4, 1), 6) == [1, 0, 5, 0, 0xee]
  expect faulty_file(fields, :past_end(4), 4) == [1, 1, 4]
  expect faulty_file(fields, :value(3, 10), 12)[..3] == [1, 1, 10]
}

// Where parts lie

test "an empty part points back if its turn falls between two allowed offsets" {
  text = `record r { m: "MM"  n: u8  o: u8 in 3, 50  d: bytes[n] at o }`
  expect uncovered_names(text) == ""
}

test "a part with a narrow offset lies before one that's too large for that offset to pass" {
  layout = parser.parse(`
    endian little
    record r { image_at: u32  name_at: u16
               image: bytes[65536] at image_at  name: bytes[16] at name_at }
    `)
  file = [u8(0x16), 0, 0, 0, 6, 0] + List.filled(65_552, u8('a'))
  expect generate(layout, 70_000).examples.any(each => each.bytes == file and each.broken is none)
}

test "each name follows its item, where its offset can't reach past the other items" {
  layout = parser.parse(`
    record item { o: u8  name: bytes[8] at o from this record }
    record e { o: u32le  i: item at o }
    record r { n: u8 in 1..64  e: e[n] }
    `)
  missing = generate(layout, 1000).missing
  expect not missing.has(:valid(:value(4, 64))) and not missing.has(:faulty(:value(4, 65)))
}

// A faulty count that repeats a checksum of the file

test "two checksums of the file that only a faulty count brings together are never left wrong" {
  text = `record t { c: u32le checksum crc32 of this file } record r { n: u8 in 0..1  t: t[n] }`
  expect uncovered_names(text) == "r.n.range"
  expect uncovered_names(text.replace("u32le checksum crc32", "u8 checksum xor")) == ""
}

test "a faulty count takes an alternative without a checksum of the file, if there is one" {
  expect uncovered_names(`
    record sealed { c: u32le checksum crc32 of this file }
    record plain { d: bytes[9] }
    record r { n: u8 in 0..1  t: u8  c: choice t { 0: sealed  1: plain }[n] }
    `)
    == ""
}

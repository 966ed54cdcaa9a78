import random
import ./model
import ./parser
import ./prospects
import ./search
import ./sketches { Sketch }
import ./trials

const pack: Str = embed "../examples/pack.layout"

fn uncovered_names(text: Str, max_bytes: Int = 1000) -> Text {
  layout = parser.parse(text)
  generate(layout, max_bytes).uncovered.map(rule => rule.name_in(layout)).join(" ")
}

test "a whole set, worked by hand" {
  suite = generate(parser.parse(`record r { a: u8 in 1..2  b: u8 in 0..7 }`), 99)
  expect suite.examples.map(example => example.bytes)
    == [[1, 0], [2, 7], [0, 0], [3, 0], [1, 8], [1], [], [1, 0, 0]]
  expect suite.uncovered == [] and suite.missing == []
}

test "a rule that can't be broken alone is uncovered" {
  expect uncovered_names(`record r { s: u8 in 0..4 size of d  n: u8 in 0..4  d: bytes[n] }`)
    == "r.s.range r.n.range"
}

test "so is one that can't be broken at all" {
  expect uncovered_names(`record r { a: u8 in 0..255  b: u8  p: align 2 }`)
    == "r.a.range r.p.padding"
  expect uncovered_names(`record a { m: "M" } record r { n: u8 in 0  d: a[n] }`) == "a.m.magic"
}

test "so is one that needs too large a file" {
  text = `record r { n: u8 in 0..50  d: bytes[n] }`
  expect uncovered_names(text, 51) == "r.n.range" and uncovered_names(text, 52) == ""
}

test "a layout that contradicts itself has no valid file" {
  suite = generate(parser.parse(`record r { s: u8 in 5 size of this file }`), 99)
  expect suite.examples.all(example => example.broken is not none)
}

test "the example has each alternative, and tests all but one of its rules" {
  layout = parser.parse(pack)
  suite = generate(layout, 1 << 20)
  expect suite.uncovered.map(rule => rule.name_in(layout)) == ["pack.table.separate"]
  for tag in 0..=2 {
    expect suite.examples.any(example => example.cases.has(:valid(:value(4, tag))))
  }
}

test "a plain reader agrees with each label, and with the list of uncovered rules" (seed: u32) {
  set_time_limit(480s)
  var rng = random.new(seed)
  sketch = sketches.random_sketch(edit rng)
  layout = parser.parse(sketch.source())
  suite = generate(layout, 300)
  var tested = List<Text>()
  for example in suite.examples {
    broken = model.broken_rules(sketch, example.bytes)
    expect broken.size <= 1 and broken.first() == example.broken?.name_in(layout)
    expect example.bytes.size <= 300
    tested += broken
  }

  for rule in cases.rules(layout) {
    expect suite.uncovered.has(rule) != tested.has(rule.name_in(layout))
  }

  expect suite.missing.all(case => suite.excuses.has(case))
}

test "allowing trailing bytes costs no boundary its file that ends exactly" (seed: u32) {
  set_time_limit(480s)
  var rng = random.new(seed)
  sketch = Sketch { ..sketches.random_sketch(edit rng), allows_trailing: false }
  strict = generate(parser.parse(sketch.source()), 100)
  layout = parser.parse(Sketch { ..sketch, allows_trailing: true }.source())
  exact =
    generate(layout, 100).examples.filter(each => model.broken_rules(sketch, each.bytes) == [])
  for case in cases.wanted(layout).filter(each => each is :valid(_)) {
    if strict.examples.any(example => example.cases.has(case)) {
      expect exact.any(example => example.cases.has(case))
    }
  }
}

test "a fault that's found without spare or shared bytes never gets them" (seed: u32) {
  set_time_limit(120s)
  var rng = random.new(seed)
  strict = Sketch {
    ..sketches.random_sketch(edit rng),
    allows_trailing: false,
    allows_overlap: false,
  }

  lenient = Sketch { ..strict, allows_trailing: true, allows_overlap: true }
  (layout, strict_layout) = (parser.parse(lenient.source()), parser.parse(strict.source()))
  for case in cases.wanted(layout).filter(each => each is :faulty(_)) {
    plain = trials.search_fully(strict_layout, case, 100).nearest else continue
    found = trials.search_fully(layout, case, 100).nearest
      else panic("an allowance cost a fault its file")
    expect found.distance < plain.distance or model.broken_rules(strict, found.bytes).size == 1
  }
}

test "an array of nothing is never called incomplete, and its count takes no time" {
  layout = parser.parse(
    `record a { x: u8 } record r { t: u8  n: u64le  c: choice t { 0: nothing 1: a }[n] }`
  )
  suite = generate(layout, 99)
  highest = List.filled(8, u8(0xff))
  expect suite.examples.any(example => example.bytes == [0] + highest and example.broken is none)
  expect suite.examples.any(
    example => example.bytes == [1] + highest and example.broken == :complete
  )
}

// Returns the file for a fault in `record r { FIELDS }`, where `a` is two bytes and `big` is 50.
fn faulty_file(fields: Str, fault: cases.Fault, max_bytes: Int) -> List<u8> {
  big = if fields.contains("big") { `record big { x: bytes[50] }` } else { "" }
  layout = parser.parse("record a \{ x: \"AB\" } {big} record r \{ {fields} }")
  example = generate(layout, max_bytes).examples.first_where(each => each.cases.has(:faulty(fault)))
    else panic("the fault has no file")
  example.bytes
}

test "a count's faults name a record, unless only `nothing` fits" {
  fields = `t: u8  n: u8 in 1..2  c: choice t { 0: nothing  1: a }[n]`
  expect faulty_file(fields, :value(2, 0), 8) == [1, 0]
  expect faulty_file(fields, :value(2, 3), 8) == [1, 3, 'A', 'B', 'A', 'B', 'A', 'B']
  expect faulty_file(fields, :value(2, 3), 7) == [0, 3]
}

test "one choice that has no room doesn't cost another its record" {
  fields = `t: u8  u: u8  n: u8 in 0  b: choice t { 0: nothing  1: big }[n]  c: choice u { 0: nothing  1: a }[n]`
  expect faulty_file(fields, :value(4, 1), 55)[..3] == [1, 1, 1]
  expect faulty_file(fields, :value(4, 1), 9) == [0, 1, 1, 'A', 'B']
}

test "an offset's faults name a record, and have an item if there's room" {
  fields = `t: u8  n: u8  o: u8 in 4..9  c: choice t { 0: nothing  1: a }[n] at o align 2`
  expect faulty_file(fields, :misaligned(4, 1), 7) == [1, 1, 5, 0, 0xee, 'A', 'B']
  expect faulty_file(fields, :misaligned(4, 1), 6) == [1, 0, 5, 0, 0xee]
  expect faulty_file(fields, :past_end(4), 4) == [1, 1, 4]
  expect faulty_file(fields, :value(3, 10), 12)[..3] == [1, 1, 10]
}

test "a layout without limits still gets a valid file" {
  suite = generate(parser.parse(`record r { m: "OK"  d: bytes[2] }`), 99)
  expect suite.examples[0].bytes == "OKaa".bytes and suite.examples[0].broken is none
}

// Returns the case that the set is said to have in place of the first field's value.
fn nearest_named(text: Str, value: i128) -> Case? {
  suite = generate(parser.parse(text), 300)
  nearest = try suite.excuses.get(:valid(:value(0, value)))?.nearest
  expect suite.examples.any(example => example.cases.has(nearest))
  nearest
}

test "the nearest value to a limit may be in another item than the one that was searched" {
  text = `record a { o: u8 in 2..99  d: u8 at o } record r { n: u8 in 2..3  c: a[n] }`
  expect nearest_named(text, 2) == :valid(:value(0, 3))
}

test "trimming keeps a file for its nearest value, even if it was made for another case" {
  text = `
    allow trailing endian big
    record a { o: u32 in 2..101, 102  d: u32[3] in 0..83 at o align 4 }
    record b { n: u8 in 0, 1  d: bytes[n]  s: u32 size of d  a: a }
    record r {
      x: u8[3] in 0..3  s: u8 size of y
      t: i8  c: choice t { 2: b -3: nothing 125: a }[2]
      y: u8[3] in 127
    }
    `
  expect nearest_named(text, 2) == :valid(:value(0, 16))
}

test "an empty array isn't an example of the alternative that its tag names" {
  layout = parser.parse(`
    record a { m: "A" }
    record b { m: "B" }
    record r { t: u8  n: u8 in 0..3  c: choice t { 0: a  1: b }[n] }
    `)
  valid = generate(layout, 99).examples.filter(example => example.broken is none)
  letter = each(u8('A'), u8('B'))
  expect valid.any(example => example.bytes.has(letter))
}

fn sized_array(range: Str) -> Text {
  """
    record a \{ x: bytes[1] }
    record r \{ m: "M"  s: u8 in {range} size of c  t: u8  n: u8  c: choice t \{ 0: nothing 1: a }[n] }
    """
}

test "a size can need a tag and a count to change together" {
  expect uncovered_names(sized_array("0..9")) == ""
  expect uncovered_names(sized_array("1..9")) == "r.t.tag"  // An unknown tag leaves the size at 0.
}

test "a record can have another size in each place where it's used" {
  [a, b, c, d] = each<[Str; 4]>(["0..10", "0..20", "0..30", "0..40"], ["4", "6", "8", "10"])
  expect uncovered_names("""
    record blob \{ n: u8  d: bytes[n] }
    record r \{
      s: u8 in {a} size of a  a: blob
      t: u8 in {b} size of b  b: blob
      u: u8 in {c} size of c  c: blob
      v: u8 in {d} size of d  d: blob
    }
    """)
    == ""
}

test "and those places can be inside a size that has to be exact too" {
  text = `
    record text { n: u8  c: bytes[n] }
    record r {
      s: u8 in 17 size of a  a: text
      t: u8 in 10 size of b  b: text
      u: u8 in 20 size of c  c: text
      all: u8 in 51 size of this file
    }
    `
  expect generate(parser.parse(text), 99).examples.any(example => example.broken is none)
}

test "an alternative that's too large once it's padded costs no other rule" {
  text = `
    record page { x: u8  p: align 4096 }
    record word { x: u16le }
    record r { m: "M"  t: u8  c: choice t { 0: page  1: word } }
    `
  expect uncovered_names(text) == "page.p.padding"
}

test "an empty part points back if its turn falls between two allowed offsets" {
  text = `record r { m: "MM"  n: u8  o: u8 in 3, 50  d: bytes[n] at o }`
  expect uncovered_names(text) == ""
}

test "a size can lie at an offset" {
  suite = generate(parser.parse(`record r { o: u8 in 1  s: u8 size of this file at o }`), 99)
  expect suite.examples[0].bytes == [1, 2] and suite.examples[0].broken is none
  expect suite.examples.any(each => each.bytes == [1, 3] and each.broken == :of_field(1, :size))
}

// Whether it's a faulty count that repeats what a valid file has at most once. NOTES.md lets a
// checksum of the file cost that fault its file.
fn may_repeat_whole_file_checksum(layout: Layout, case: Case) -> Bool {
  :faulty(:value(count, 2)) = case else return false
  layout.fields.any(field => field.count == :given_by(count))
    and layout.number(count).allowed.highest() == 1
    and layout.checksums.any((_, checksum) => checksum.extent is :file)
}

fn found_without_sharing(layout: Layout, case: Case) -> Case? {
  reaches = prospects.useful_reaches(layout, case, 100).filter(reach => not reach.shares(layout))
  search.find(layout, case, 100, reaches).nearest?.shown
}

test "a checksum costs no other case its file, unless parts overlap" (seed: u32) {
  set_time_limit(120s)
  var rng = random.new(seed)
  sketch = sketches.random_sketch(edit rng)
  layout = parser.parse(sketch.source())
  plain = parser.parse(sketch.with_plain_integers(() => true).source())
  for case in cases.wanted(layout) {
    if case is :faulty(:checksum(_, _) | :overlap(_)) | :valid(:shared(_)) { continue }
    if may_repeat_whole_file_checksum(layout, case) { continue }
    expect found_without_sharing(layout, case) == found_without_sharing(plain, case)
  }
}

test "two checksums of the file that only a faulty count brings together are never left wrong" {
  text = `record t { c: u32le checksum crc32 of this file } record r { n: u8 in 0..1  t: t[n] }`
  expect uncovered_names(text) == "r.n.range"
  expect uncovered_names(text.replace("u32le checksum crc32", "u8 checksum xor")) == ""
}

test "and that count's fault takes an alternative without the checksum, if there is one" {
  expect uncovered_names(`
    record sealed { c: u32le checksum crc32 of this file }
    record plain { d: bytes[9] }
    record r { n: u8 in 0..1  t: u8  c: choice t { 0: sealed  1: plain }[n] }
    `)
    == ""
}

test "a part with a narrow offset lies before one that's too large for that offset to pass" {
  layout = parser.parse(`
    endian little
    record r { image_at: u32  name_at: u16
               image: bytes[65536] at image_at  name: bytes[16] at name_at }
    `)
  file = [u8(0x16), 0, 0, 0, 6, 0] + List.filled(65_552, u8('a'))
  expect generate(layout, 70_000).examples.any(each => each.bytes == file and each.broken is none)
}

test "each name follows its item, where its offset can't reach past the other items" {
  layout = parser.parse(`
    record item { o: u8  name: bytes[8] at o from this record }
    record e { o: u32le  i: item at o }
    record r { n: u8 in 1..64  e: e[n] }
    `)
  missing = generate(layout, 1000).missing
  expect not missing.has(:valid(:value(4, 64))) and not missing.has(:faulty(:value(4, 65)))
}

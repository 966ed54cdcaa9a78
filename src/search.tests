import random
import ./checksums { Damage }
import ./model
import ./parser
import ./prospects
import ./sketches { Sketch }
import ./suites { generate }
import ./trials

fn search(fields: Str, case: Case, records: Str = "") -> Outcome {
  trials.search_fully(parser.parse("endian big {records} record r \{ {fields} }"), case, 100_000)
}

fn Outcome.exact(self) -> List<u8> {
  found = @nearest else panic("nothing was found")
  if found.distance != 0 { panic("only a near miss was found") }
  found.bytes
}

// Whether it's a faulty count that repeats what a valid file has at most once. NOTES.md lets a
// checksum of the file cost that fault its file.
fn may_repeat_whole_file_checksum(layout: Layout, case: Case) -> Bool {
  :faulty(:value(count, 2)) = case else return false
  layout.fields.any(field => field.count == :given_by(count))
    and layout.number(count).allowed.highest() == 1
    and layout.checksums.any((_, checksum) => checksum.extent is :file)
}

fn found_without_sharing(layout: Layout, case: Case) -> Case? {
  reaches = prospects.useful_reaches(layout, case, 100).filter(reach => not reach.shares(layout))
  find(layout, case, 100, reaches).nearest?.shown
}

// Counts and sizes

test "a size reaches its limit, and passes it, with that much data behind it" {
  fields = "s: u16 in 0..999 size of d  n: u16  d: bytes[n]"
  expect search(fields, :valid(:value(0, 999))).exact().size == 1003
  expect search(fields, :faulty(:value(0, 1000))).exact().size == 1004
}

test "items of two sizes add up to each total that they can" {
  total = each(8..=255)
  fields = "s: u8 in 0..{total} size of a..b  n: u8  m: u8  a: u40[n]  b: u24[m]"
  expect search(fields, :valid(:value(0, total))).exact().size == 3 + total
}

test "a size grows past padding, and through the alternative that can grow" {
  fields =
    "s: u16 in 4096 size of this file  t: u8  c: choice t \{ 0: nothing 1: text }  p: align 64"
  outcome = search(fields, :valid(:value(2, 4096)), `record text { n: u16 d: bytes[n] }`)
  expect outcome.exact().size == 4096
}

test "an alternative that starts smaller is still grown" {
  records = `record pair { a: u32 } record text { n: u8 in 1..40  d: bytes[n] }`
  fields = `s: u8 size of c  t: u8  c: choice t { 0: nothing 1: pair 2: text }`
  expect search(fields, :valid(:value(3, 255)), records).nearest?.shown == :valid(:value(3, 41))
}

test "a value that a size lists and can't have doesn't distract from one that it can" {
  records = `
    record text { n: u8 in 0..60  d: bytes[n]  z: u8 }
    record item { m: "AB"  t: u8  c: choice t { 0: nothing  1: text } }
    `
  fields = "n: u8 in 0..2  s: u16 in 0, 130 size of d  d: item[n]"
  expect search(fields, :faulty(:magic(3, 0)), records).exact().size == 133
}

test "a count changes to make room for bad padding" {
  expect search("n: u16  d: bytes[n]  p: align 2", :faulty(:padding(2))).exact() == [0, 1, 'a', 1]
}

// Offsets and shared bytes

test "an offset reaches its limits by a gap" {
  fields = "o: u16 in 100..65535  d: u8 at o align 8"
  expect search(fields, :valid(:value(0, 100))).nearest?.shown == :valid(:value(0, 104))
  expect search(fields, :valid(:value(0, 65535))).nearest?.shown == :valid(:value(0, 65528))
}

test "parts that can't share one byte can still share them all" {
  outcome =
    search("n: u8  e: entry[n]", :faulty(:overlap(1)), `record entry { o: u8 m: "XY" at o }`)
  expect outcome.exact() == [2, 3, 3, 'X', 'Y']
}

test "a part overlaps another that has to move to where its offset points" {
  fields = "o: u16  d: bytes[16] at o  p: u32 in 0, 80..290  e: u8 in 1..3 at p align 16"
  expect search(fields, :faulty(:overlap(3))).exact()[2..6] == [0, 0, 0, 80]
}

test "where overlap is allowed, two entries point at the same data, past other parts" {
  records = `allow overlap record entry { o: u8  p: u8  a: "XY" at o  b: "Z" at p }`
  expect search("n: u8  e: entry[n]", :valid(:shared(2)), records).exact()
    == [2, 5, 7, 5, 8, 'X', 'Y', 'Z', 'Z']
}

test "where overlap is allowed, a part lies wherever the bytes and its offset suit it" {
  (fields, offset) = each<(Text, u8)>(
    (`o: u8  m: "ABCD"  d: "BC" at o`, 2),
    (`o: u8  m: "A"  free: bytes[2]  n: "BC"  d: "XY" at o`, 2),
    (`o: u8 in 3..4  h: bytes[90]  d: bytes[2] at o align 3`, 3),
  )
  id = fields.count(":") - 1
  expect search(fields, :valid(:shared(id)), "allow overlap").exact()[0] == offset
}

// Cases that another rule is in the way of

test "a count stops where the size around it would overflow" {
  outcome = search("s: u8 size of this file  n: u32  d: u16[n]", :valid(:value(1, 0xffff_ffff)))
  expect outcome.nearest?.shown == :valid(:value(1, 125)) and outcome.obstacle == :overflows(0)
}

test "a count comes down until an aligned offset after it fits" {
  outcome = search("n: u8  o: u8  d: bytes[n]  e: u8 at o align 8", :valid(:value(0, 255)))
  expect outcome.nearest?.shown == :valid(:value(0, 246))
}

test "a size that can't be one too large is made as near as it can be" {
  outcome = search("s: u8 in 0..8 size of d  n: u8  d: u32[n]", :faulty(:value(0, 9)))
  expect outcome.nearest?.shown == :faulty(:value(0, 12))
}

test "a fault that breaks another rule isn't returned" {
  expect search("s: u8 in 0..8 size of d  n: u8 in 0..4  d: u16[n]", :faulty(:value(1, 5)))
    == Outcome { obstacle: :breaks(:of_field(0, :range)) }
}

// Cases near the largest file

test "a limit beyond the largest file is approached as far as there's room" {
  (fields, nearest) = each(
    ("n: u64  d: bytes[n]", 99_992),
    ("o: u64  d: u8 at o", 99_999),
    ("s: u64 size of d  n: u64  d: u8[n]", 99_984),
  )
  outcome = search(fields, :valid(:value(0, u64.max_value())))
  expect outcome.nearest?.shown == :valid(:value(0, nearest)) and outcome.obstacle == :too_large
}

test "a faulty value beyond the largest file has no example" {
  fields = "s: u32 in 0..9, 200000..300000 size of d  n: u32  d: bytes[n]"
  expect search(fields, :faulty(:value(0, 199_999))) == Outcome { obstacle: :too_large }
}

test "a plain number reaches its limit in a file that has to be nearly the largest" {
  fields = "x: u32  s: u32 in 99000..100000 size of this file  n: u32  d: bytes[n]"
  expect search(fields, :valid(:value(0, 0xffff_ffff))).exact()[..4] == [0xff; 4]
}

test "of the places where a record is used, the one with most room gives the nearest value" {
  records = `record text { n: u32  d: bytes[n] } record framed { h: bytes[50]  t: text }`
  alternatives = each("0: text 1: framed", "0: framed 1: text")
  fields = "t: u8  c: choice t \{ {alternatives} }"
  outcome = search(fields, :valid(:value(0, 0xffff_ffff)), records)
  expect outcome.nearest?.shown == :valid(:value(0, 99_995)) and outcome.obstacle == :too_large
}

// Checksums

test "a checksum's fault gets other data where the usual would hide it" {
  (fields, damage, bytes) = each<(Text, Damage, List<u8>)>(
    ("c: u8 checksum sum of x  x: u8", :zero, [0, 1]),
    ("c: u8 checksum sum of x  x: u8 in 1, 6", :lowest_bit, [7, 6]),
    ("c: u8 checksum sum of x  x: i8", :highest_bit, [1, 0x81]),
    ("c: u8 checksum xor of x  x: bytes[2]", :zero, [0, 'a', 'b']),
    ("c: u8 checksum xor of x..y  x: u8[2]  y: u8 in 0  z: u8", :zero, [0, 0, 1, 0, 0]),
    ("c: u8 checksum sum of d  d: u8 checksum sum of x  x: u8", :zero, [0, 1, 1]),
    // A change to `x` also changes `d`, and the two cancel out.
    ("c: u8 checksum xor of x..y  x: u8  d: u8 checksum xor of x  y: u8", :zero, [0, 0, 0, 1]),
  )
  expect search(fields, :faulty(:checksum(0, damage))).exact() == bytes
}

test "a checksum's fault changes the data in the use of a record that it covers" {
  fields = "a: pair  b: pair  d: pair  c: u8 checksum sum of b"
  expect search(fields, :faulty(:checksum(4, :zero)), `record pair { x: u8[2] }`).exact()
    == [0, 0, 0, 1, 0, 0, 0]
}

test "a checksum's fault gets more items, even if the first step leaves it at 0" {
  fields = `n: u8 in 0, 2, 4, 5  d: "A"[n]  c: u8 checksum xor of d`
  expect search(fields, :faulty(:checksum(2, :zero))).exact()[0] == 5

  text = `record text { n: u8  d: "A"[n] }`
  expect search("n: u32  t: text[n]  c: u8 checksum sum of t", :faulty(:checksum(4, :zero)), text)
      .exact()
    == [0, 0, 0, 1, 1, 'A', 0]
}

test "a checksum costs no other case its file, unless parts overlap" (seed: u32) {
  set_time_limit(120s)
  var rng = random.new(seed)
  sketch = sketches.random_sketch(edit rng)
  layout = parser.parse(sketch.source())
  plain = parser.parse(sketch.with_plain_integers(() => true).source())
  for case in cases.wanted(layout) {
    if case is :faulty(:checksum(_, _) | :overlap(_)) | :valid(:shared(_)) { continue }
    if may_repeat_whole_file_checksum(layout, case) { continue }
    expect found_without_sharing(layout, case) == found_without_sharing(plain, case)
  }
}

// What holds of any layout

// The proof that the nearest file is kept stops here, since a disputed one is dropped.
test "the reader never disputes a valid file that the search settles on" (seed: u32) {
  var rng = random.new(seed)
  layout = parser.parse(sketches.random_sketch(edit rng).source())
  max_bytes = 1 + rng.below(150)
  for case in cases.wanted(layout).filter(each => each is :valid(_)) {
    all = trials.plans_for(layout, case, max_bytes)
    found = follow(layout, all[rng.below(all.size)]).nearest else continue
    expect reader.inspect(layout, found.bytes).shows(found.shown)
  }
}

test "allowing trailing bytes costs no boundary its file that ends exactly" (seed: u32) {
  set_time_limit(480s)
  var rng = random.new(seed)
  sketch = Sketch { ..sketches.random_sketch(edit rng), allows_trailing: false }
  strict = generate(parser.parse(sketch.source()), 100)
  layout = parser.parse(Sketch { ..sketch, allows_trailing: true }.source())
  exact =
    generate(layout, 100).examples.filter(each => model.broken_rules(sketch, each.bytes) == [])
  for case in cases.wanted(layout).filter(each => each is :valid(_)) {
    if strict.examples.any(example => example.cases.has(case)) {
      expect exact.any(example => example.cases.has(case))
    }
  }
}

test "a fault that's found without spare or shared bytes never gets them" (seed: u32) {
  set_time_limit(120s)
  var rng = random.new(seed)
  strict = Sketch {
    ..sketches.random_sketch(edit rng),
    allows_trailing: false,
    allows_overlap: false,
  }

  lenient = Sketch { ..strict, allows_trailing: true, allows_overlap: true }
  (layout, strict_layout) = (parser.parse(lenient.source()), parser.parse(strict.source()))
  for case in cases.wanted(layout).filter(each => each is :faulty(_)) {
    plain = trials.search_fully(strict_layout, case, 100).nearest else continue
    found = trials.search_fully(layout, case, 100).nearest
      else panic("an allowance cost a fault its file")
    expect found.distance < plain.distance or model.broken_rules(strict, found.bytes).size == 1
  }
}

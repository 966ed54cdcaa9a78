const pack: Str = embed "../examples/pack.layout"

fn problem(text: Str) -> Text {
  _ = parse(text) catch e { return e.message }
  "none"
}

fn field_problem(fields: Str) -> Text { problem("record r \{ {fields} }") }

test "each number learns its role from the fields that use it" {
  layout = parse(pack)
  expect layout.records.map(record => record.name) == ["point", "label", "entry", "pack"]
  expect layout.name_of(4) == "entry.kind"
  expect layout.number(0).role == :plain and layout.number(2).role == :count
  expect layout.number(4).role == :tag(6) and layout.number(4).allowed.highest() == 2
  expect layout.number(5).role == :size(:field(6)) and layout.number(14).role == :size(:file)
  expect layout.number(15).role == :offset(16)
  expect layout.fields[16].pointer == Pointer { offset: 15, is_from_record: false, alignment: 4 }
  expect layout.choice(6).record_for(2) == 1 and layout.choice(6).record_for(0) is none
}

test "sizes of runs, relative offsets, byte orders and allowances" {
  layout = parse("""
    allow trailing endian big
    record r \{
      a: u16 size of this record
      b: i24le size of o..d
      o: u8
      d: bytes[2] at o from this record
    }
    """)
  expect layout.allows_trailing and not layout.allows_overlap
  expect layout.number(0).role == :size(:run(0, 3)) and layout.number(1).role == :size(:run(2, 3))
  expect layout.number(0).format == Format { width: 2, is_signed: false, order: :big }
  expect layout.number(1).format == Format { width: 3, is_signed: true, order: :little }
  expect layout.fields[3].pointer?.is_from_record == true
}

test "a field can have a keyword's name, and a count can be shared" {
  expect field_problem("a: u8 size: u8 in: u8 at: bytes[size] align: bytes[size]") == "none"
}

test "mistakes in a field" {
  expect field_problem("a: u8 a: u8") == "`a` is already a field"
  expect field_problem("a: u16") == "`u16` needs `endian little` or `endian big` above it"
  expect field_problem("a: r") == "`r` isn't a record that's defined above"
  expect field_problem("a: u8 in 0..256") == "expected a number from 0 to 255"
  expect field_problem("a: bytes") == "`a` needs a count, as in `bytes[4]`"
  expect field_problem("a: bytes[n] n: u8") == "`n` isn't an earlier field of this record"
  expect field_problem("n: i8 a: bytes[n]") == "`n` has to be unsigned"
  expect field_problem("n: u8[2] a: bytes[n]") == "`n` has to be a single number, without `at`"
  expect field_problem("n: u8 a: bytes[n] at n").starts_with("`n` is already a count")
  expect field_problem("n: u8 size of a a: bytes[n]").starts_with("`n` is already a count")
  expect field_problem("n: u8 size of b") == "`b` isn't a field of this record"
  expect field_problem("n: u8 size of b..n b: u8") == "`n` comes before `b`"
  expect field_problem("t: u8 c: choice t \{ 1: nothing 1: nothing }") == "1 is listed twice"
  expect field_problem("t: u8 in 1 c: choice t \{ 1: nothing }").starts_with("`t` can't have `in`")
  expect field_problem("a: u8 p: align 0").starts_with("expected a number from 1 to")
  expect field_problem("p: align 4") == "`r` needs a field that isn't padding"
}

test "mistakes in the records" {
  expect problem("# empty") == "the layout has no record"
  expect problem(`record a { x: u8 } record a { x: u8 }`) == "`a` is already a record"
  expect problem(`record u8 { x: u8 }`) == "`u8` is a built-in type"
  expect problem(`record a { x: u8 } record b { x: u8 }`).starts_with("`a` isn't used")
  expect parse("endian little\n\nstruct a") fails ParseError { line: 3, column: 1, .. }
}

test "a damaged layout never causes a panic" (position: u16, replacement: Char?) {
  at = Int(position) % pack.size
  _ = problem(if replacement is some(c) { "{pack[..at]}{c}{pack[at + 1..]}" } else { pack[..at] })
}

test "a byte order mark takes no column, and is only ignored at the very start" {
  mark = "\u{feff}"
  expect parse("{mark}record r \{ n: u7 }") fails ParseError { line: 1, column: 15, .. }
  expect parse("{mark}{mark}record r \{ n: u8 }") fails ParseError { line: 1, column: 1, .. }
  expect parse(" {mark}record r \{ n: u8 }") fails ParseError { line: 1, column: 2, .. }
  expect parse("{mark}record r \{ m: \"{mark}\" }").fields[0].shape == :magic([0xef, 0xbb, 0xbf])
}

test "a checksum covers whatever a size can measure, and may lie at an offset" {
  (words, extent) = each<(Text, Extent)>(
    ("o", :field(0)),
    ("z", :field(2)),
    ("o..c", :run(0, 1)),
    ("this record", :run(0, 2)),
    ("this file", :file),
  )
  layout = parse("record r \{ o: u8  c: u24be checksum sum of {words} at o  z: u8 }")
  expect layout.number(1).role == :checksum and layout.pointer(1).offset == 0
  expect layout.checksums.keys() == [1] and layout.checksums[1].extent == extent
}

test "each kind of checksum, with its numbers in the catalogues' order" {
  (clause, value) = each<(Text, u64)>(
    ("u8 checksum sum", 0xdd),
    ("u8 checksum xor", 0x31),
    ("u16 checksum internet", 0xf62a),
    ("u32 checksum crc32", 0xcbf43926),
    ("u16 checksum crc(0x1021, 0xffff, 0)", 0x29b1),
    ("u24 checksum crc (1627,0x555555,0 , reflected )", 0xc25a56),
  )
  layout = parse("endian big record r \{ c: {clause} of c }")
  expect layout.checksums[0].algorithm.value_of("123456789") == value
}

test "no word of a checksum's clause is reserved" {
  expect problem(`
    record checksum { sum: u8  checksum: u8 checksum sum of sum  reflected: u8  crc: u8 }
    record crc32 { xor: checksum  checksum: u8 checksum xor of checksum }
    record r { internet: crc32 }
    `)
    == "none"
}

test "mistakes in a checksum's kind" {
  (clause, message) = each<(Text, Text)>(
    ("u8 checksum md5", "`md5` isn't `sum`, `xor`, `internet`, `crc32` or `crc`"),
    ("u16be checksum xor", "`xor` needs a `u8` field"),
    ("u8 checksum internet", "`internet` needs a `u16` field"),
    ("u64be checksum crc32", "`crc32` needs a `u32` field"),
    ("u8 checksum crc(0x107, 0, 0)", "expected a number from 0 to 255"),
    ("u8 checksum crc(7, 256, 0)", "expected a number from 0 to 255"),
    ("u8 checksum crc(7, 0, -1)", "expected a number from 0 to 255"),
    ("u8 checksum crc(7, 0, 0, mirrored)", "expected `reflected`"),
  )
  expect field_problem("m: u8  c: {clause} of m") == message
}

test "a checksum is a single unsigned integer" {
  shape = each("i8", "u8[2]", "u8[m]", "bytes[1]", `"A"`, `choice m { 0: nothing }`)
  expect field_problem("m: u8  c: {shape} checksum sum of m")
    == "`c` has to be a single unsigned integer, to be a checksum"
}

test "a checksum can't have another job" {
  (fields, message) = each<(Text, Text)>(
    ("in 1 checksum sum of c", "is a checksum, so it can't have `in`"),
    ("checksum sum of c in 1", "is a checksum, so it can't have `in`"),
    ("size of c checksum sum of c", "can't be both a size and a checksum"),
    ("checksum sum of c size of c", "can't be both a size and a checksum"),
    ("checksum sum of c  d: u8[c]", "is a checksum, so it can't be a count, an offset or a tag"),
    ("checksum sum of c  d: u8 at c", "is a checksum, so it can't be a count, an offset or a tag"),
    (
      `checksum sum of c  d: choice c { 0: nothing }`,
      "is a checksum, so it can't be a count, an offset or a tag",
    ),
  )
  expect field_problem("c: u8 {fields}") == "`c` {message}"
}

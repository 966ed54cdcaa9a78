// What the command writes for small layouts, by the feature that each one shows.
import codec
import server/scenarios
import ./runs {
  file_labeled, make_set, summary, uncovered_rows, valid_bytes, valid_files, with_tool,
}

const near = "(nearest found to a limit)"
const spare = "a byte follows the last field (allowed)"

const optional_items = `
  record a { x: "AB" }
  record r { t: u8  n: u8 in 1..4  b: choice t { 0: nothing  1: a }[n] }
  `

fn is_listed_as_too_large(maximum: Str, nearest: Str) -> Bool {
  reason = "the attempt was larger than --max-bytes; the set has {nearest} {near}"
  uncovered_rows().has("boundary\t{maximum} (maximum)\t{reason}")
}

test "README.md's first example gives what it shows" with scenarios {
  with_tool(() => {
    expect make_set(`record packet { start: "P"  length: u8 in 1..4  data: bytes[length] }`)
      == summary(valid: 2, faulty: 8, rules: 4, missing: 0)
    expect file_labeled("packet.length = 5 (above the maximum)").bytes
      == concat(["P", [5], "aaaaa"])
  })
}

// Limits and --max-bytes

test "a 32-bit length fills the default limit" with scenarios {
  with_tool(() => {
    expect make_set(`record r { n: u32le  d: bytes[n] }`)
      == summary(valid: 2, faulty: 5, rules: 2, missing: 1)
    expect valid_files() == [(4, "r.n = 0 (minimum)"), (1 << 20, "r.n = 1048572 {near}")]
    expect is_listed_as_too_large("r.n = 4294967295", "r.n = 1048572")
  })
}

test "a length whose maximum is just above the default limit fills that limit" with scenarios {
  with_tool(() => {
    expect make_set(`record r { n: u32le in 0..1048577  d: bytes[n] }`)
      == summary(valid: 2, faulty: 5, rules: 3, missing: 2, uncovered: ["r.n.range"])
    expect valid_files() == [(4, "r.n = 0 (minimum)"), (1 << 20, "r.n = 1048572 {near}")]
    expect is_listed_as_too_large("r.n = 1048577", "r.n = 1048572")
  })
}

test "an 8-bit length stops short of a maximum that doesn't fit" with scenarios {
  with_tool(() => {
    expect make_set(`record r { n: u8  d: bytes[n] }`, "--max-bytes 254")
      == summary(valid: 2, faulty: 4, rules: 2, missing: 1)
    expect valid_files() == [(1, "r.n = 0 (minimum)"), (254, "r.n = 253 {near}")]
    expect is_listed_as_too_large("r.n = 255", "r.n = 253")
  })
}

test "an 8-bit length reaches a maximum that just fits" with scenarios {
  with_tool(() => {
    expect make_set(`record r { n: u8  d: bytes[n] }`, "--max-bytes 256")
      == summary(valid: 2, faulty: 4, rules: 2, missing: 0)
    expect valid_files() == [(1, "r.n = 0 (minimum)"), (256, "r.n = 255 (maximum)")]
  })
}

test "a count stops at the last whole item that fits" with scenarios {
  with_tool(() => {
    expect make_set(`record r { n: u32be in 1..2000000  d: "AB"[n] }`, "--max-bytes 101")
      == summary(valid: 2, faulty: 8, rules: 4, missing: 2)
    expect valid_files() == [(6, "r.n = 1 (minimum)"), (100, "r.n = 48 {near}")]
    expect is_listed_as_too_large("r.n = 2000000", "r.n = 48")
  })
}

test "a size and a count share their largest file" with scenarios {
  with_tool(() => {
    layout = `record r { s: u32le size of this file  n: u64le  d: bytes[n] }`
    expect make_set(layout, "--max-bytes 64") == summary(valid: 2, faulty: 8, rules: 3, missing: 3)
    expect valid_files()
      == [(12, "r.s = 12 {near}; r.n = 0 (minimum)"), (64, "r.s = 64 {near}; r.n = 52 {near}")]
    expect is_listed_as_too_large("r.s = 4294967295", "r.s = 64")
    expect is_listed_as_too_large("r.n = 18446744073709551615", "r.n = 52")
  })
}

test "two lengths each get all the room" with scenarios {
  with_tool(() => {
    layout = `record r { n: u32le  a: bytes[n]  m: u32le  b: bytes[m] }`
    expect make_set(layout, "--max-bytes 100") == summary(valid: 2, faulty: 8, rules: 2, missing: 2)
    expect valid_files()
      == [(100, "r.n = 92 {near}; r.m = 0 (minimum)"), (100, "r.n = 0 (minimum); r.m = 92 {near}")]
    expect is_listed_as_too_large("r.n = 4294967295", "r.n = 92")
    expect is_listed_as_too_large("r.m = 4294967295", "r.m = 92")
  })
}

test "an offset stops at the last aligned place that fits" with scenarios {
  with_tool(() => {
    expect make_set(`record r { o: u32le  d: "X" at o align 8 }`, "--max-bytes 64")
      == summary(valid: 2, faulty: 9, rules: 6, missing: 3, uncovered: ["r.d.separate"])
    expect valid_files() == [(9, "r.o = 8 {near}"), (57, "r.o = 56 {near}; a gap before r.d")]
    expect is_listed_as_too_large("r.o = 4294967295", "r.o = 56")
  })
}

// Sizes

test "a record with a size of its own can have another size in each place" with scenarios {
  with_tool(() => {
    layout = `
      record text { n: u8  c: bytes[n] }
      record t { s: u8 size of b  b: text }
      record r { s1: u8 in 4 size of a  a: t  s2: u8 in 6 size of b  b: t
                 s3: u8 in 8 size of c  c: t  s4: u8 in 10 size of d  d: t }
      `
    expect make_set(layout) == summary(valid: 1, faulty: 24, rules: 11, missing: 7)
  })
}

test "a size has each of its listed values" with scenarios {
  with_tool(() => {
    layout =
      `record r { s: u16le in 512, 1024, 2048, 4096 size of this file  n: u16le  x: bytes[n] }`
    expect make_set(layout) == summary(valid: 4, faulty: 14, rules: 4, missing: 4)
    expect valid_files().map(file => file.0).sorted() == [512, 1024, 2048, 4096]
  })
}

test "a size that's 0, or at least 512, has all its rules" with scenarios {
  with_tool(() => {
    layout = `record r { s: u16le in 0, 512..4096 size of this file  n: u16le  x: bytes[n] }`
    expect make_set(layout).contains("Rules tested: 4 of 4")
    expect valid_files().map(file => file.0).sorted() == [512, 4096]
  })
}

test "a size of some fields and one of their whole record each have their rule tested"
    with scenarios {
  with_tool(() => {
    layout = `record r { s: u8 size of a..b  w: u8 size of this record  a: "A"  b: "BC"  z: "Z" }`
    expect make_set(layout) == summary(valid: 1, faulty: 14, rules: 7, missing: 4)
  })
}

// Choices

test "a signed tag and a signed range get all their cases, in a layout with comments"
    with scenarios {
  with_tool(() => {
    layout = `
      # Signed numbers.
      endian big
      record a { v: i16 in -2..2 }  # five values
      record r { t: i8  c: choice t { -1: a  3: nothing } }
      `
    expect make_set(layout) == summary(valid: 3, faulty: 9, rules: 4, missing: 0)
  })
}

test "a count's maximum also gets a file that holds that many records" with scenarios {
  with_tool(() => {
    _ = make_set(optional_items)
    expect valid_files()
      .has((10, "r.t = 1 (selects a); r.n = 4 (maximum); r.n = 4 (maximum, with records)"))
    expect uncovered_rows() == []
  })
}

test "a count whose records don't all fit gets as many as do, and is listed" with scenarios {
  with_tool(() => {
    expect make_set(optional_items, "--max-bytes 8")
      == summary(valid: 3, faulty: 10, rules: 5, missing: 1)
    nearest = "r.n = 3 (nearest found to a limit, with records)"
    expect valid_files().has((8, "r.t = 1 (selects a); {nearest}"))
    reason = "the attempt was larger than --max-bytes; the set has {nearest}"
    expect uncovered_rows() == ["boundary\tr.n = 4 (maximum, with records)\t{reason}"]
  })
}

// Padding

test "padding at the start of an item is tested, though the first item needs none" with scenarios {
  with_tool(() => {
    layout = `
      record e { p: align 4  n: u32le in 0..1  d: bytes[n] }
      record r { n: u32le in 0..2  x: e[n] }
      `
    expect make_set(layout, "--max-bytes 16") == summary(valid: 2, faulty: 10, rules: 5, missing: 0)
    expect file_labeled("e.p isn't all zeros").bytes
      == [2, 0, 0, 0, 1, 0, 0, 0, 'a', 0, 0, 1, 0, 0, 0, 0]
  })
}

test "padding is tested where only a count between its limits needs it" with scenarios {
  with_tool(() => {
    expect make_set(`record r { n: u16le in 0, 2..4  d: bytes[n]  p: align 2 }`)
      == summary(valid: 4, faulty: 9, rules: 4, missing: 0)
    expect valid_bytes().has([3, 0, 'a', 'a', 'a', 0])
  })
}

// Parts and their offsets

test "an offset has each of its listed values" with scenarios {
  with_tool(() => {
    _ = make_set(`record r { o: u16le in 512, 1024, 4096  d: bytes[16] at o }`)
    expect valid_files().map(file => file.0).sorted() == [528, 1040, 4112]
  })
}

test "an offset that's 0, or at least 512, gets valid files" with scenarios {
  with_tool(() => {
    expect make_set(`record r { m: "FW"  o: u16le in 0, 512..4096  d: bytes[16] at o }`)
      == summary(valid: 2, faulty: 13, rules: 6, missing: 2)
    expect valid_files().map(file => file.0).sorted() == [528, 4112]
  })
}

test "an optional part at an offset of 0 or 512 has its record tested" with scenarios {
  with_tool(() => {
    layout = `
      record x { v: "VW" }
      record r { t: u8  o: u16le in 0, 512  d: choice t { 0: nothing  1: x } at o }
      `
    expect make_set(layout)
      == summary(valid: 2, faulty: 11, rules: 7, missing: 2, uncovered: ["r.d.separate"])
  })
}

test "an offset can count from the start of its record" with scenarios {
  with_tool(() => {
    layout = `
      record item { o: u8 in 1..3  d: "X" at o from this record }
      record r { m: "M"  i: item }
      `
    expect make_set(layout)
      == summary(valid: 2, faulty: 9, rules: 7, missing: 2, uncovered: ["item.d.separate"])
  })
}

test "an empty part can only point back into what's been read" with scenarios {
  with_tool(() => {
    expect make_set(`record r { n: u8  o: u8 in 0..1  d: bytes[n] at o }`)
      == summary(valid: 2, faulty: 5, rules: 5, missing: 6, uncovered: ["r.d.in_bounds"])
    expect valid_bytes() == [[0, 0], [0, 1]]
  })
}

test "an empty part gets the offset 0, even if it could come later" with scenarios {
  with_tool(() => {
    expect make_set(`record r { n: u8 in 0..1  o: u8 in 0..2  d: bytes[n] at o }`)
      == summary(valid: 2, faulty: 7, rules: 6, missing: 3, uncovered: ["r.d.in_bounds"])
    expect valid_bytes() == [[0, 0], [1, 2, 'a']]
  })
}

test "parts lie in another order than their fields, where they have to" with scenarios {
  with_tool(() => {
    expect make_set(`record r { a: u8 in 4  b: u8 in 2  x: "XX" at a  y: "YY" at b }`)
      == summary(valid: 1, faulty: 9, rules: 10, missing: 13, uncovered: [
        "r.x.in_bounds", "r.x.separate", "r.y.in_bounds", "r.y.separate",
      ])
    expect valid_bytes() == [[4, 2, 'Y', 'Y', 'X', 'X']]
    expect valid_files() == [(6, "r.a = 4 (only value); r.b = 2 (only value)")]
  })
}

// Spare bytes

test "`allow trailing` adds one file, and the others still end exactly" with scenarios {
  with_tool(() => {
    expect make_set(`allow trailing record r { v: u8 in 1..2 }`)
      == summary(valid: 3, faulty: 3, rules: 2, missing: 0)
    expect valid_files() == [(1, "r.v = 1 (minimum)"), (1, "r.v = 2 (maximum)"), (2, spare)]
  })
}

test "the file with a spare byte is listed if there's no room for it" with scenarios {
  with_tool(() => {
    expect make_set(`allow trailing record r { v: u8 in 1..2 }`, "--max-bytes 1")
      == summary(valid: 2, faulty: 3, rules: 2, missing: 1)
    expect uncovered_rows() == ["boundary\t{spare}\tthe attempt was larger than --max-bytes"]
  })
}

test "with `allow trailing`, a layout without limits keeps a file that ends exactly"
    with scenarios {
  with_tool(() => {
    _ = make_set(`allow trailing record r { m: "OK" }`)
    expect valid_files() == [(2, "an ordinary file"), (3, spare)]
  })
}

test "the file with spare bytes also stands for a size that only they can give" with scenarios {
  size = each(3, 512)
  with_tool(() => {
    _ = make_set("allow trailing record r \{ s: u16le in 2, {size} size of this file }")
    expect valid_files() == [(2, "r.s = 2 (minimum)"), (size, "r.s = {size} (maximum); {spare}")]
  })
}

test "a format that needs spare bytes has its rules and limits" with scenarios {
  with_tool(() => {
    layout = `allow trailing record r { m: "FW"  s: u8 in 64..128 size of this file  v: u8 in 7 }`
    expect make_set(layout) == summary(valid: 2, faulty: 11, rules: 5, missing: 1)
    expect file_labeled("r.v = 8 (above the maximum)").bytes == concat(["FW", [64, 8], [u8(0); 60]])
  })
}

test "a file's size that spare bytes can raise has its rule tested" with scenarios {
  with_tool(() => {
    expect make_set(`allow trailing record r { s: u8 size of this file  d: bytes[3] }`)
      == summary(valid: 2, faulty: 4, rules: 2, missing: 1)
  })
}

test "spare bytes take a file's size to its limit, or as near as fits" with scenarios {
  (option, size) = each<(Text, Int)>(("", 255), ("--max-bytes 99", 99))
  with_tool(() => {
    _ = make_set(`allow trailing record r { s: u8 size of this file  d: bytes[3] }`, option)
    expect valid_files().map(file => file.0).sorted() == [4, size]
    expect is_listed_as_too_large("r.s = 255", "r.s = 99") == (size == 99)
  })
}

// Shared bytes

test "`allow overlap` gets a part that shares a byte" with scenarios {
  with_tool(() => {
    expect make_set(`allow overlap record r { o: u8 in 0..1  d: bytes[1] at o }`)
      == summary(valid: 2, faulty: 4, rules: 4, missing: 3, uncovered: ["r.d.in_bounds"])
    expect valid_bytes() == [[0], [1, 'a']]
    expect valid_files().has((1, "r.o = 0 (minimum); r.d shares bytes with another part (allowed)"))
  })
}

test "the file with shared bytes is listed if no byte suits both parts" with scenarios {
  with_tool(() => {
    _ = make_set(`allow overlap record r { o: u8 in 0..9  d: "X" at o }`)
    expect uncovered_rows()
      .has("boundary\tr.d shares bytes with another part (allowed)\tthe attempt broke r.d.magic")
  })
}

test "a format that needs shared bytes has its rules and limits" with scenarios {
  with_tool(() => {
    expect make_set(`allow overlap record r { v: u8 in 1..3  o: u8 in 0  d: bytes[4] at o }`)
      == summary(valid: 2, faulty: 7, rules: 5, missing: 3, uncovered: ["r.d.in_bounds"])
  })
}

test "several parts that all have to share bytes get a valid file" with scenarios {
  with_tool(() => {
    layout = `allow overlap record r { o: u8 in 0  p: u8 in 0  d: bytes[2] at o  e: bytes[2] at p }`
    expect make_set(layout) == summary(valid: 1, faulty: 5, rules: 6, missing: 8, uncovered: [
      "r.d.in_bounds", "r.e.in_bounds",
    ])
    expect valid_bytes() == [[0, 0]]
  })
}

// Checksums

test "a checksum has three faults and no boundary" with scenarios {
  with_tool(() => {
    expect make_set(`record r { m: "123456789"  c: u32be checksum crc32 of m }`)
      == summary(valid: 1, faulty: 9, rules: 4, missing: 0)
    expect file_labeled("an ordinary file").bytes[9..] == [0xcb, 0xf4, 0x39, 0x26]

    lowest = file_labeled("the lowest bit of r.c is wrong")
    highest = file_labeled("the highest bit of r.c is wrong")
    zero = file_labeled("r.c is left as 0")
    expect lowest.bytes[9..] == [0xcb, 0xf4, 0x39, 0x27]
    expect highest.bytes[9..] == [0x4b, 0xf4, 0x39, 0x26]
    expect zero.bytes[9..] == [0, 0, 0, 0]
    expect [lowest, highest, zero].all(file => file.rule == "r.c.checksum")
  })
}

test "each kind of checksum is stored in its field's byte order" with scenarios {
  with_tool(() => {
    layout = `
      endian little
      record r {
        m: "123456789"
        a: u16 checksum sum of m
        b: u8 checksum xor of m
        c: u16be checksum internet of m
        d: u16be checksum crc(0x1021, 0xffff, 0) of m
        e: u16 checksum crc(0x8005, 0xffff, 0, reflected) of m
        f: u24 checksum crc(0x65b, 0x555555, 0, reflected) of m
        g: u64 checksum crc(0x42f0e1eba9ea3693, 0xffffffffffffffff, 0xffffffffffffffff, reflected) of m
      }
      `
    expect make_set(layout) == summary(valid: 1, faulty: 33, rules: 10, missing: 0)
    expect codec.hex(file_labeled("an ordinary file").bytes[9..])
      == "dd01 31 f62a 29b1 374b 565ac2 fa3919dfbbc95d99".replace(" ", "")
  })
}

test "an array grows so that its CRC-32 isn't 0" with scenarios {
  with_tool(() => {
    expect make_set(`record r { n: u8 in 0..4  d: bytes[n]  checksum: u32le checksum crc32 of d }`)
      == summary(valid: 2, faulty: 9, rules: 4, missing: 0)
    expect file_labeled("r.checksum is left as 0").bytes == [1, 'a', 0, 0, 0, 0]
  })
}

test "a header's checksum covers itself as zeros" with scenarios {
  with_tool(() => {
    layout = `
      record r { v: u8 in 0x45  sum: u16be checksum internet of this record  n: u8 in 1..3  d: bytes[n] }
      `
    expect make_set(layout) == summary(valid: 2, faulty: 13, rules: 5, missing: 0)
    expect valid_bytes().has([0x45, 0x59, 0xfe, 1, 'a'])
  })
}

test "a checksum of the file covers those of its chunks" with scenarios {
  with_tool(() => {
    layout = `
      record chunk { t: "AB"  crc: u16be checksum crc(0x1021, 0xffff, 0) of t }
      record r { s: u8 size of this file  c: u32le checksum crc32 of this file  x: chunk[2] }
      `
    expect make_set(layout) == summary(valid: 1, faulty: 15, rules: 6, missing: 2)
  })
}

test "a checksum covers a part at an offset" with scenarios {
  with_tool(() => {
    expect make_set(`record r { c: u32le checksum crc32 of d  o: u8  d: "XY" at o }`)
      == summary(valid: 2, faulty: 12, rules: 6, missing: 2, uncovered: ["r.d.separate"])
  })
}

test "a checksum that's always 0 can't be left as 0, and that's listed" with scenarios {
  with_tool(() => {
    expect make_set(`record r { m: "AA"  c: u8 checksum xor of m }`)
      == summary(valid: 1, faulty: 8, rules: 4, missing: 1)
    expect uncovered_rows() == ["fault\tr.c is left as 0\tno such file was found"]
  })
}

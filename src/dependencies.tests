import random
import scan
import ./parser
import ./rings
import ./sketches

// Each `of` in the text stands for a checksum. Returns them in order, or else the mistake.
fn order_or_problem(text: Str) -> Text {
  layout = parser.parse(text.replace(" of ", " u8 checksum sum of ")) catch e { return e.message }
  layout.checksums.keys().map(id => layout.name_of(id)).join(" ")
}

test "a checksum comes after those that it covers, wherever they stand" {
  expect order_or_problem(`record r { a: of b  b: of c..d  c: u8  d: of c..d }`) == "r.d r.b r.a"
  expect order_or_problem(`record i { c: of c } record r { f: of this file  o: of x  x: i[2] }`)
    == "i.c r.o r.f"
}

test "two or three checksums can't cover each other" {
  expect order_or_problem(`record r { a: of this record  b: of a }`)
    == "`r.a` and `r.b` cover each other"
  expect order_or_problem(`record r { z: of a  a: of b  b: of c  c: of a }`)
    == "`r.a`, `r.b` and `r.c` cover each other"
}

test "nothing can cover a checksum of the file, at any depth" {
  holder = each("x: j", "x: j[1]", `t: u8  x: choice t { 0: nothing  1: j }`, "o: u8  x: j at o")
  records = `record i { f: of this file } record j { i: i }`
  expect order_or_problem("{records} record r \{ {holder}  c: of x }")
    == "`i.f` and `r.c` cover each other"
}

test "a part at an offset is only covered by its own name, or by the file" {
  expect order_or_problem(`record r { o: u8  f: of this file at o  c: of this record }`)
    == "r.c r.f"
  expect order_or_problem(`record i { o: u8  f: of this file at o } record r { x: i  c: of x }`)
    == "r.c i.f"
  expect order_or_problem(`record r { o: u8  f: of this file at o  c: of f }`)
    == "`r.f` and `r.c` cover each other"
}

const whole = `record i { f: of this file }`

test "a checksum of the file can't occur twice" {
  uses = each(
    "x: i[2]",
    "n: u8 in 0, 2  x: i[n]",
    "x: i  o: u8  y: i at o",
    `t: u8  x: choice t { 0: nothing  1: i }[2]`,
  )
  expect order_or_problem("{whole} record j \{ {uses} } record r \{ j: j }")
    == "`i.f` can occur twice, and then those checksums cover each other"
}

test "a checksum of the file may occur at most once, or as one of several alternatives" {
  uses = each("x: i[1]", "n: u8 in 0..1  x: i[n]", `t: u8  x: choice t { 0: i  1: i }`)
  expect order_or_problem("{whole} record r \{ {uses} }") == "i.f"

  both = "{whole} record j \{ f: of this file }"
  expect order_or_problem("{both} record r \{ t: u8  x: choice t \{ 0: i  1: j } }").size == 7
  expect order_or_problem("{both} record r \{ x: i  y: j }") == "`i.f` and `j.f` cover each other"
}

test "checksums that cover each other are reported at the first of them" {
  expect parser.parse(
    "record r \{ m: u8\n a: u8 checksum sum of b\n b: u8 checksum sum of a }"
  ) fails scan.ParseError { line: 2, column: 2, .. }
}

test "a random layout is refused just when a plain model finds a ring" (seed: u32) {
  var rng = random.new(seed)
  sketch = sketches.any_sketch(edit rng)
  _ = parser.parse(sketch.source()) catch e {
    expect e.message.ends_with("cover each other") and rings.has_ring(sketch)
    return
  }

  expect not rings.has_ring(sketch)
}

// Random layouts for tests. They have types of their own, so that model.tests can judge a file
// without any of the program's code, not even its parser. Records are named r0, r1 and so on, with
// fields f0, f1 and so on.
import random { Rng }
import ./arithmetic { Catalogued, Formula }
import ./rings

pub data Sketch {
  records: List<List<Field>>,
  allows_overlap: Bool,
  allows_trailing: Bool,
  is_big: List<Bool>,  // for each record, whether the `endian` above it is `big`
}

pub data Field { kind: Kind, repeat: Repeat = :once, at: At? = none, spelling: Spelling = :full }

// The last two leave out what goes without saying, such as `align 1` or the byte order above.
pub type Spelling = full | short | hex

pub type Kind =
  | integer(Integer)
  | bytes
  | magic(List<u8>)
  | align(Int)
  | record(Int)
  | choice(Int, Map<i128, Int?>)  // the tag's field, and the record for each of its values

pub type Repeat = once | times(Int) | by_field(Int)
pub data At { offset: Int, is_relative: Bool, align: Int }
pub type SizeOf = file | record | field(Int) | run(Int, Int)

pub data Integer {
  width: Int,
  is_signed: Bool = false,
  is_big: Bool,
  ranges: List<(i128, i128)> = [],  // in any order
  size_of: SizeOf? = none,
  checksum: Checksum? = none,
}

pub data Checksum { formula: Formula, of: SizeOf }

// Returns the lowest and the highest value of its type.
pub fn Integer.limits(self) -> (i128, i128) {
  var count: i128 = 1
  for _ in 0..@width { count *= 256 }
  if @is_signed { (-count / 2, count / 2 - 1) } else { (0, count - 1) }
}

pub fn random_sketch(edit rng: Rng) -> Sketch {
  var sketch = any_sketch(edit rng)
  while rings.has_ring(sketch) { sketch = sketch.with_plain_integers(() => rng.below(3) == 0) }
  sketch
}

// Replaces some of the checksums.
pub fn Sketch.with_plain_integers(take self, should_replace: fn() -> Bool) -> Sketch {
  for edit fields in @records {
    for edit field in fields {
      if edit field.kind is :integer(integer) and should_replace() { integer.checksum = none }
    }
  }

  self
}

// Its checksums may cover each other.
pub fn any_sketch(edit rng: Rng) -> Sketch {
  records = List.filled_by(1 + rng.below(3), index => random_record(edit rng, index))
  Sketch {
    is_big: List.filled_by(records.size, _ => rng.below(2) == 0),
    records,
    allows_overlap: rng.below(5) == 0,
    allows_trailing: rng.below(5) == 0,
  }
}

fn random_record(edit rng: Rng, index: Int) -> List<Field> {
  var fields = List<Field>()
  if rng.below(12) == 0 {
    fields.push(Field { kind: :align(random_alignment(edit rng)) })
  }

  count = 1 + rng.below(3)
  holder = rng.below(count)  // Each record has to use the one before it.
  for i in 0..count {
    if rng.below(3) == 0 {
      size = Integer { ..random_integer(edit rng, 200), is_signed: rng.below(8) == 0 }
      at: At? = if rng.below(6) == 0 { add_offset(edit rng, edit fields) } else { none }
      fields.push(Field { kind: :integer(Integer { ..fitted(size), size_of: :file }), at })
    }

    if rng.below(6) == 0 { add_checksum(edit rng, edit fields) }
    var inner: Int? = none
    if index > 0 and rng.below(6) == 0 { inner = rng.below(index) }
    if index > 0 and i == holder { inner = index - 1 }
    add_content(edit rng, edit fields, inner)
    if rng.below(6) == 0 { add_checksum(edit rng, edit fields) }
    if rng.below(4) == 0 {
      fields.push(Field { kind: :align(random_alignment(edit rng)) })
    }
  }

  size = fields.size
  for edit field in fields {
    field.spelling = Spelling.all[rng.below(3)]
    :integer(integer) = edit field.kind else continue
    if integer.size_of is not none { integer.size_of = random_extent(edit rng, size) }
    if edit integer.checksum is some(checksum) { checksum.of = random_extent(edit rng, size) }
  }

  fields
}

fn random_extent(edit rng: Rng, fields: Int) -> SizeOf {
  first = rng.below(fields)
  last = first + rng.below(fields - first)
  [SizeOf.file, :record, :field(first), :run(first, last)][rng.below(4)]
}

fn add_checksum(edit rng: Rng, edit fields: List<Field>) {
  any_width = 1 + rng.below(8)
  numbers = List.filled_by(3, _ => rng.next() >> (64 - 8 * any_width))
  crc = Catalogued {
    poly: numbers[0],
    init: numbers[1] * u64(rng.below(2)),
    xor_out: numbers[2] * u64(rng.below(2)),
    is_reflected: rng.below(2) == 0,
  }

  kinds: List<(Formula, Int)> = [
    (:sum, any_width),
    (:xor, 1),
    (:internet, 2),
    (:crc32, 4),
    (:crc(crc), any_width),
  ]
  (formula, width) = kinds[rng.below(kinds.size)]
  integer = Integer { width, is_big: rng.below(2) == 0, checksum: Checksum { formula, of: :file } }
  at: At? = if rng.below(6) == 0 { add_offset(edit rng, edit fields) } else { none }
  fields.push(Field { kind: :integer(integer), at })
}

// Adds a field, after the tag, the count and the offset that it needs.
fn add_content(edit rng: Rng, edit fields: List<Field>, inner: Int?) {
  var field = Field { kind: :bytes }
  if inner is some(record) and rng.below(2) == 0 {
    field.kind = :record(record)
  } else if inner is some(record) {
    tag = Integer { ..random_integer(edit rng, 1), is_signed: rng.below(3) == 0, ranges: [] }
    values = random_values(edit rng, tag, 3)
    var records = Map<i128, Int?>()
    for i, held in [some(record), none, rng.below(record + 1)] { records[values[i]] = held }
    field.kind = :choice(fields.size, records)
    fields.push(Field { kind: :integer(tag) })
  } else if rng.below(2) == 0 {
    field.kind = :integer(random_plain_integer(edit rng))
  } else if rng.below(2) == 0 {
    field.kind =
      :magic(List.filled_by(1 + rng.below(3), _ => magic_bytes[rng.below(magic_bytes.size)]))
  }

  counts =
    fields.filter_map(each => if each.repeat is :by_field(count) { some(count) } else { none })
  if rng.below(6) == 0 {
    field.repeat = :times(1 + rng.below(3))
  } else if rng.below(4) == 0 and rng.choice(counts) is some(count) {
    field.repeat = :by_field(count)
  } else if field.kind is :bytes or rng.below(3) == 0 {
    field.repeat = :by_field(fields.size)
    fields.push(Field { kind: :integer(random_integer(edit rng, 6)) })
  }

  if rng.below(3) == 0 { field.at = add_offset(edit rng, edit fields) }
  fields.push(field)
}

// Adds an offset, and returns the `at` that uses it.
fn add_offset(edit rng: Rng, edit fields: List<Field>) -> At {
  fields.push(Field { kind: :integer(random_integer(edit rng, 200)) })
  At { offset: fields.size - 1, is_relative: rng.below(3) == 0, align: random_alignment(edit rng) }
}

const magic_bytes: List<u8> = ['X', 'Y', 'Z', 'a', '#', '"', 0, 0xff]

fn random_alignment(edit rng: Rng) -> Int { [1, 2, 3, 4, 8][rng.below(5)] }

// Returns an unsigned integer with small ranges or none, as suits a count, a size or an offset.
fn random_integer(edit rng: Rng, spread: Int) -> Integer {
  low = i128(rng.below(3))
  high = low + rng.below(spread)
  lone = high + 1 + rng.below(3)
  ranges = [(low, high), (lone, lone)]
  Integer {
    width: [1, 1, 1, 2, 3, 4, 4, 8, 5 + rng.below(3)][rng.below(9)],
    is_big: rng.below(2) == 0,
    ranges: ranges[..rng.below(3)],
  }
}

// Drops the ranges that its type can't hold.
fn fitted(integer: Integer) -> Integer {
  Integer { ..integer, ranges: integer.ranges.filter(range => range.1 <= integer.limits().1) }
}

// Nothing depends on this one, so its ranges can be anywhere in its type.
fn random_plain_integer(edit rng: Rng) -> Integer {
  var integer = Integer { ..random_integer(edit rng, 99), is_signed: rng.below(2) == 0 }
  if rng.below(3) == 0 { return integer }
  ends = random_values(edit rng, integer, 1 + rng.below(5)).sorted()
  integer.ranges =
    List.filled_by(ends.size.ceil_div(2), i => (ends[2 * i], ends[min(2 * i + 1, ends.size - 1)]))
  rng.shuffle(edit integer.ranges)
  integer
}

// Returns different values in any order, each near zero, or the middle or an end of the type.
fn random_values(edit rng: Rng, integer: Integer, count: Int) -> List<i128> {
  (low, high) = integer.limits()
  var values = List<i128>()
  while values.size < count {
    value = [0, 0, 0, low, high / 2, high][rng.below(6)] + rng.between(-3, 3)
    if low <= value <= high { values.push_unique(value) }
  }

  values
}

pub fn Sketch.source(self) -> Text {
  var text = ""
  if @allows_overlap { text.add("allow overlap\n") }
  if @allows_trailing { text.add("allow trailing\n") }
  for r, fields in @records {
    is_big = @is_big[r]
    if @is_big.get(r - 1) != is_big { text.add("endian {if is_big { "big" } else { "little" }}\n") }
    text.add("record r{r} \{\n")
    for f, field in fields { text.add("  f{f}: {field.source(is_big)}\n") }
    text.add("}\n")
  }

  text
}

fn Field.source(self, is_endian_big: Bool) -> Text {
  is_full = @spelling is :full
  var text: Text = match @kind {
    :integer(integer) => {
      name = "{if integer.is_signed { "i" } else { "u" }}{8 * integer.width}"
      is_implied = integer.width == 1 or integer.is_big == is_endian_big
      if is_implied and not is_full {
        name
      } else if integer.is_big {
        name + "be"
      } else {
        name + "le"
      }
    }
    :bytes => "bytes"
    :magic(magic) => "\"{magic.map(byte => @spelling.character(byte)).join("")}\""
    :align(align) => "align {@spelling.number(align)}"
    :record(record) => "r{record}"
    :choice(tag, records) => {
      alternatives = records.map((value, record) => {
        "{@spelling.number(value)}: {record.map(r => "r{r}") else "nothing"}"
      })

      "choice f{tag} \{ {alternatives.join(" ")} }"
    }
  }

  if @repeat is :times(count) { text.add("[{@spelling.number(count)}]") }
  if @repeat is :by_field(count) { text.add("[f{count}]") }
  if @kind is :integer(integer) {
    for i, (low, high) in integer.ranges {
      text.add("{if i == 0 { " in" } else { "," }} {@spelling.number(low)}")
      if is_full or high > low { text.add("..{@spelling.number(high)}") }
    }

    if integer.size_of is some(extent) { text.add(" size of {extent.source()}") }
    if integer.checksum is some(checksum) {
      text.add(" checksum {@spelling.formula(checksum.formula)} of {checksum.of.source()}")
    }
  }

  at = @at else return text
  text.add(" at f{at.offset}")
  if at.is_relative {
    text.add(" from this record")
  } else if is_full {
    text.add(" from this file")
  }

  if is_full or at.align > 1 { text.add(" align {@spelling.number(at.align)}") }
  text
}

fn SizeOf.source(self) -> Text {
  match self {
    :file => "this file"
    :record => "this record"
    :field(field) => "f{field}"
    :run(first, last) => "f{first}..f{last}"
  }
}

fn Spelling.formula(self, formula: Formula) -> Text {
  match formula {
    :sum => "sum"
    :xor => "xor"
    :internet => "internet"
    :crc32 => "crc32"
    :crc(crc) => {
      numbers = [crc.poly, crc.init, crc.xor_out].map(number => @number(number)).join(", ")
      "crc({numbers}{if crc.is_reflected { ", reflected" } else { "" }})"
    }
  }
}

fn Spelling.number(self, value: i128) -> Text {
  if self is not :hex { return "{value}" }
  "{if value < 0 { "-" } else { "" }}0x{u64(value.abs()).hex(1)}"
}

fn Spelling.character(self, byte: u8) -> Text {
  is_plain = (byte.is_letter() or byte == '#') and self is not :hex
  if is_plain { "{Char(byte)}" } else { "\\x{Int(byte).hex(2)}" }
}

test "sketches use each feature of the language" {
  var rng = random.new(1)
  text = List.filled_by(200, _ => random_sketch(edit rng).source()).join("")
  missing = [
    "allow overlap",
    "allow trailing",
    "}\nendian big",
    "}\nendian little",
    ": u32 ",
    ": i32 ",
    "u32be",
    "i32le",
    "u40",
    "i64",
    " in -",
    "..-",
    "-0x",
    "\{ -",
    " 255: ",
    "\\x00",
    "size of this file",
    "size of this record",
    "size of f0\n",
    "size of this file at",
    "..f",
    "from this file",
    "from this record",
    "at f0\n",
    "align 8",
    "checksum sum of this file",
    "checksum xor of this record",
    "checksum internet of f",
    "checksum crc32",
    "checksum crc(0x",
    ", 0) of",
    ", reflected) of",
  ].filter(feature => not text.contains(feature))
  expect missing == []
}

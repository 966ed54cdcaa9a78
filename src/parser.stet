// Turns the text of a layout into a Layout. README.md describes the language.
import scan { ParseError, Scanner }
import ./checksums { Algorithm, Kind }
import ./dependencies
import ./layouts {
  Checksum, Choice, Count, Extent, Field, FieldId, Layout, Number, Pointer, Record, RecordId, Role,
  Shape,
}
import ./numbers { ByteOrder, Format, Span, Values }
import ./tokens

pub fn parse(text: Str) -> Layout {
  var parser = Parser { input: tokens.scanner(text) }
  while parser.input.skip_to_token() is not none { parser.declaration() }
  if parser.layout.records.is_empty() { fail parser.input.error("the layout has no record") }
  parser.check_all_used()
  parser.order_checksums()
  parser.layout
}

type Parser {
  input: Scanner,
  layout: Layout = Layout {},
  order: ByteOrder? = none,
  record_ids: Map<Text, RecordId> = Map(),
  record_titles: List<Mention> = [],
  checksum_titles: Map<FieldId, Mention> = Map(),
  field_ids: Map<Text, FieldId> = Map(),  // of the record that's being read
  sizes: List<(FieldId, Measured)> = [],  // These may name later fields, so they wait for the end.
  checksums: List<(FieldId, Algorithm, Measured)> = [],  // So may these.
}

// A name, and its position in the text.
type Mention { name: Text, at: Size }
type Measured = file | record | field(Mention) | run(Mention, Mention)

fn Parser.declaration(edit self) {
  if @keyword("record") {
    @record()
  } else if @keyword("endian") {
    word = @mention("`little` or `big`")
    @order = ByteOrder.from_name(word.name) else fail @error(word, "isn't `little` or `big`")
  } else if @keyword("allow") {
    word = @mention("`overlap` or `trailing`")
    match word.name {
      "overlap" => @layout.allows_overlap = true
      "trailing" => @layout.allows_trailing = true
      else => fail @error(word, "isn't `overlap` or `trailing`")
    }
  } else {
    fail @input.error("expected `record`, `endian` or `allow`")
  }
}

fn Parser.record(edit self) {
  title = @mention("a record's name")
  if @record_ids.has(title.name) { fail @error(title, "is already a record") }
  if title.name is "bytes" | "align" | "choice" | "nothing"
      or integer_type(title.name) is not none {
    fail @error(title, "is a built-in type")
  }

  first = @layout.fields.size
  @field_ids.clear()
  @input.expect_token("\{")
  while not @input.eat_token("}") { @field() }
  if @layout.fields[first..].all(field => field.shape is :padding(_)) {
    fail @error(title, "needs a field that isn't padding")
  }

  record = Record { name: title.name, first, end: @layout.fields.size }
  for (id, measured) in @sizes.take() { @add_size(id, @extent(measured, record)) }
  for (id, algorithm, measured) in @checksums.take() {
    @layout.checksums[id] = Checksum { algorithm, extent: @extent(measured, record) }
  }

  @record_ids[title.name] = @layout.records.size
  @record_titles.push(title)
  @layout.records.push(record)
}

fn Parser.field(edit self) {
  title = @mention("a field's name, or `}`")
  if @field_ids.has(title.name) { fail @error(title, "is already a field") }
  @input.expect_token(":")

  id = @layout.fields.size
  var shape = @shape(id)
  var count = Count.one, pointer: Pointer? = none
  if shape is not :padding(_) {
    count = @count()
    if shape is :byte and count is :one { fail @error(title, "needs a count, as in `bytes[4]`") }
    if edit shape is :number(number) and @keyword("in") {
      number.allowed = tokens.values(edit @input, number.format.span())
      number.has_rule = true
    }

    if shape is :number(_) and count is :one and @keyword("size") {
      measured = @measured()
      @sizes.push((id, measured))
    }

    if @keyword("checksum") { @checksum(title, edit shape, count) }
    if @keyword("at") { pointer = @pointer(id) }
  }

  if shape is :choice(choice) and choice.is_optional() {
    if count is :given_by(counter) { @number(counter).optional_choices.push(id) }
    if pointer?.offset is some(offset) { @number(offset).optional_choices.push(id) }
  }

  @field_ids[title.name] = id
  @layout.fields.push(Field {
    name: title.name,
    record: @layout.records.size,
    shape,
    count,
    pointer,
  })
}

fn Parser.shape(edit self, id: FieldId) -> Shape {
  if @input.skip_to_token() == '"' { return :magic(tokens.string(edit @input)) }
  word = @mention("a type")
  match word.name {
    "bytes" => :byte
    "align" => :padding(tokens.positive_integer(edit @input))
    "choice" => :choice(@choice(id))
    else => if @format(word) is some(format) {
      :number(Number { format, allowed: Values { spans: [format.span()] }, has_rule: false })
    } else {
      :record(@earlier_record(word))
    }
  }
}

// Reads a name such as u16 or i32be, and says whether it has a byte order of its own.
fn integer_type(name: Str) -> (Format, Bool)? {
  order: ByteOrder = if name.ends_with("be") { :big } else { :little }
  stem = name.strip_suffix("be") else name.trim_suffix("le")
  digits = try (stem.strip_prefix("u") else stem.strip_prefix("i"))
  bits = try digits.parse_digits(10)
  if bits % 8 != 0 { return none }
  format = Format { width: try numbers.Width.of(bits / 8), is_signed: name.starts_with("i"), order }
  (format, stem != name or format.width == 1)
}

fn Parser.format(self, word: Mention) -> Format? {
  (format, has_order) = try integer_type(word.name)
  if has_order { return format }
  order = @order else fail @error(word, "needs `endian little` or `endian big` above it")
  Format { ..format, order }
}

fn Parser.choice(edit self, id: FieldId) -> Choice {
  word = @mention("the tag's name")
  tag = @assign_role(word, :tag(id))
  if @number(tag).has_rule {
    fail @error(word, "can't have `in`, since the choice lists its values")
  }

  limits = @number(tag).format.span()
  var alternatives = Map<i128, RecordId?>()
  @input.expect_token("\{")
  while alternatives.is_empty() or not @input.eat_token("}") {
    at = tokens.position(edit @input)
    value = tokens.integer(edit @input, limits)
    if alternatives.has(value) { fail @input.error_at(at, "{value} is listed twice") }
    @input.expect_token(":")
    body = @mention("a record's name, or `nothing`")
    alternatives[value] = if body.name == "nothing" { none } else { @earlier_record(body) }
  }

  spans = alternatives.keys().sorted().map(value => Span { low: value, high: value })
  @number(tag).allowed = Values { spans }
  @number(tag).has_rule = true
  Choice { tag, alternatives }
}

fn Parser.count(edit self) -> Count {
  if not @input.eat_token("[") { return :one }
  count: Count = if @input.skip_to_token() is some('0'..='9') {
    :fixed(tokens.positive_integer(edit @input))
  } else {
    word = @mention("a count")
    :given_by(@assign_role(word, :count))
  }

  @input.expect_token("]")
  count
}

fn Parser.pointer(edit self, id: FieldId) -> Pointer {
  word = @mention("the offset's name")
  offset = @assign_role(word, :offset(id))
  is_from_record = @keyword("from") and @file_or_record() is :record
  alignment = if @keyword("align") { tokens.positive_integer(edit @input) } else { 1 }
  Pointer { offset, is_from_record, alignment }
}

// Reads the rest of the clause for the field that's being read, and gives it its role.
fn Parser.checksum(edit self, title: Mention, edit shape: Shape, count: Count) {
  id = @layout.fields.size
  not_one_number = "has to be a single unsigned integer, to be a checksum"
  :number(number) = edit shape else fail @error(title, not_one_number)
  if count is not :one or number.format.is_signed { fail @error(title, not_one_number) }

  algorithm = Algorithm { kind: @checksum_kind(number.format), width: number.format.width }
  measured = @measured()
  if number.has_rule or @keyword("in") {
    fail @error(title, "is a checksum, so it can't have `in`")
  }

  if @is_size(id) or @keyword("size") { fail @error(title, "can't be both a size and a checksum") }
  number.role = :checksum
  @checksums.push((id, algorithm, measured))
  @checksum_titles[id] = title
}

fn Parser.checksum_kind(edit self, format: Format) -> Kind {
  word = @mention("a kind of checksum")
  (kind, width): (Kind, Int) = match word.name {
    "sum" => return :sum
    "crc" => return @crc(format)
    "xor" => (:xor, 1)
    "internet" => (:internet, 2)
    "crc32" => (checksums.crc32(), 4)
    else => fail @error(word, "isn't `sum`, `xor`, `internet`, `crc32` or `crc`")
  }

  if format.width != width { fail @error(word, "needs a `u{8 * width}` field") }
  kind
}

fn Parser.crc(edit self, format: Format) -> Kind {
  poly = @number_after("(", format)
  init = @number_after(",", format)
  xor_out = @number_after(",", format)
  is_reflected = @input.eat_token(",")
  if is_reflected { tokens.expect_keyword(edit @input, "reflected") }
  @input.expect_token(")")
  checksums.crc_of(format.width, poly, init, xor_out, is_reflected)
}

fn Parser.number_after(edit self, token: Str, format: Format) -> u64 {
  @input.expect_token(token)
  u64(tokens.integer(edit @input, format.span()))
}

fn Parser.measured(edit self) -> Measured {
  tokens.expect_keyword(edit @input, "of")
  var ahead = copy @input
  if tokens.keyword(edit ahead, "this") { return @file_or_record() }
  first = @mention("a field's name, `this record` or `this file`")
  if @input.eat_token("..") { :run(first, @mention("a field's name")) } else { :field(first) }
}

fn Parser.file_or_record(edit self) -> Measured {
  tokens.expect_keyword(edit @input, "this")
  word = @mention("`file` or `record`")
  match word.name {
    "file" => :file
    "record" => :record
    else => fail @error(word, "isn't `file` or `record`")
  }
}

fn Parser.extent(self, measured: Measured, record: Record) -> Extent {
  match measured {
    :file => :file
    :record => :run(record.first, record.end - 1)
    :field(word) => :field(@any_field(word))
    :run(from, to) => {
      (first, last) = (@any_field(from), @any_field(to))
      if last < first { fail @error(to, "comes before `{from.name}`") }
      :run(first, last)
    }
  }
}

fn Parser.add_size(edit self, id: FieldId, extent: Extent) {
  @number(id).role = :size(extent)
  for sized in extent.fields() { @layout.fields[sized].is_sized = true }
}

// Makes an earlier field a count, a tag or an offset. Only a count can serve several fields.
fn Parser.assign_role(edit self, word: Mention, role: Role) -> FieldId {
  id: FieldId =
    @field_ids.get(word.name) else fail @error(word, "isn't an earlier field of this record")
  Field { shape: :number(number), count: :one, pointer: none, .. } =
    @layout.fields[id] else fail @error(word, "has to be a single number, without `at`")

  if number.format.is_signed and role is not :tag(_) { fail @error(word, "has to be unsigned") }
  if number.role is :checksum {
    fail @error(word, "is a checksum, so it can't be a count, an offset or a tag")
  }

  if @is_size(id) or (number.role is not :plain and number.role != role) {
    fail @error(word, "is already a count, a size, an offset or a tag")
  }

  @number(id).role = role
  id
}

fn Parser.is_size(self, id: FieldId) -> Bool { @sizes.any(size => size.0 == id) }

fn Parser.any_field(self, word: Mention) -> FieldId {
  @field_ids.get(word.name) else fail @error(word, "isn't a field of this record")
}

fn Parser.earlier_record(self, word: Mention) -> RecordId {
  @record_ids.get(word.name) else fail @error(word, "isn't a record that's defined above")
}

fn Parser.number(self, id: FieldId) -> edit Number {
  :number(number) = edit @layout.fields[id].shape else panic("the field should be a number")
  number
}

fn Parser.keyword(edit self, word: Str) -> Bool { tokens.keyword(edit @input, word) }

fn Parser.mention(edit self, what: Str) -> Mention {
  at = tokens.position(edit @input)
  Mention { name: tokens.name(edit @input, what), at }
}

fn Parser.error(self, word: Mention, problem: Str) -> ParseError {
  @input.error_at(word.at, "`{word.name}` {problem}")
}

// An unused record usually means that the one for the whole file doesn't come last.
fn Parser.check_all_used(self) {
  used = Set.of(@layout.fields.flat_map(field => field.shape.records()))
  for id, title in @record_titles[..@layout.root()] {
    if not used.has(id) {
      fail @error(title, "isn't used, and only the last record is the file")
    }
  }
}

fn Parser.order_checksums(edit self) {
  order = dependencies.in_order(@layout) catch ring { fail @ring_error(ring.members) }
  @layout.checksums = Map.of(order, id => (id, @layout.checksums[id]))
}

fn Parser.ring_error(self, members: [FieldId]) -> ParseError {
  var names = members.map(id => "`{@layout.name_of(id)}`")
  last = names.pop() else panic("a ring has members")
  subject = if names == [last] {
    "{last} can occur twice, and then those checksums"
  } else {
    "{names.join(", ")} and {last}"
  }

  @input.error_at(@checksum_titles[members[0]].at, "{subject} cover each other")
}

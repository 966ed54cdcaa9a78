// The description of a binary format. Only the parser makes one, and it sees to it that each id in
// a layout refers to a field or a record of the right kind.
import ./checksums { Algorithm }
import ./numbers { Format, Span, Values }

pub type FieldId = Size   // a position in Layout.fields
pub type RecordId = Size  // a position in Layout.records
pub type Alignment = Int where it >= 1

// A record only holds records that come before it, and the last one is the whole file.
pub data Layout {
  records: List<Record> = [],
  fields: List<Field> = [],
  checksums: Map<FieldId, Checksum> = Map(),  // Each comes after those that it covers.
  allows_overlap: Bool = false,
  allows_trailing: Bool = false,
}

// A record has the fields `first..end`, and always takes at least one byte.
pub data Record { name: Text, first: FieldId, end: FieldId }

pub data Field {
  name: Text,
  record: RecordId,
  shape: Shape,
  count: Count,
  pointer: Pointer?,       // A field with one lies elsewhere, and takes no room in its record.
  is_sized: Bool = false,  // A size in its record measures it, alone or with other fields.
}

pub type Shape =
  | number(Number)
  | byte
  | magic(List<u8>)
  | padding(Alignment)
  | record(RecordId)
  | choice(Choice)

pub type Count = one | fixed(Int) | given_by(FieldId)
pub data Pointer { offset: FieldId, is_from_record: Bool, alignment: Alignment }

// An alternative without a record holds nothing.
pub data Choice { tag: FieldId, alternatives: Map<i128, RecordId?> }

// A number without a rule allows every value of its format.
pub data Number {
  format: Format,
  allowed: Values,
  has_rule: Bool,
  role: Role = :plain,
  optional_choices: List<FieldId> = [],  // the optional ones that it's the count or the offset of
}

// Returns the run of values that aren't allowed, around one of them.
pub fn Number.hole_around(self, value: i128) -> Span {
  @allowed.holes_in(@format.span()).first_where(each => each.has(value))
    else panic("a faulty value is one that isn't allowed")
}

// A tag names its choice, and an offset names the field that it points at.
pub type Role = plain | count | tag(FieldId) | offset(FieldId) | size(Extent) | checksum

pub data Checksum { algorithm: Algorithm, extent: Extent }

// What a size measures, or a checksum covers. A run is the room that its fields, from the first to
// the last, take in their record.
pub type Extent = file | field(FieldId) | run(FieldId, FieldId)

// The size of the file measures no field in particular.
pub fn Extent.fields(self) -> List<FieldId> {
  match self {
    :file => []
    :field(id) => [id]
    :run(first, last) => List.filled_by(last + 1 - first, at => first + at)
  }
}

pub fn Layout.root(self) -> RecordId { @records.size - 1 }

pub fn Layout.name_of(self, id: FieldId) -> Text {
  field = @fields[id]
  "{@records[field.record].name}.{field.name}"
}

pub fn Layout.number(self, id: FieldId) -> read Number {
  :number(number) = @fields[id].shape else panic("the field should be a number")
  number
}

pub fn Layout.choice(self, id: FieldId) -> read Choice {
  :choice(choice) = @fields[id].shape else panic("the field should be a choice")
  choice
}

pub fn Layout.pointer(self, id: FieldId) -> Pointer {
  @fields[id].pointer else panic("an offset should point at the field")
}

// Returns the record that a tag selects. An unknown tag selects none, as `nothing` does.
pub fn Choice.record_for(self, tag: i128) -> RecordId? { try @alternatives.get(tag) }

// An optional choice has both `nothing` and a record.
pub fn Choice.is_optional(self) -> Bool {
  @alternatives.any((_, record) => record is none)
    and @alternatives.any((_, record) => record is not none)
}

pub fn Choice.without_nothing(self) -> Choice {
  Choice { tag: @tag, alternatives: @alternatives.filter((_, record) => record is not none) }
}

// An empty array is only an example of `nothing`, whichever record its tag names.
pub fn Choice.shows_alternative(self, tag: i128, items: i128) -> Bool {
  @alternatives.get(tag) is some(record) and (record is none or items > 0)
}

// Returns the records that a field of this shape may hold.
pub fn Shape.records(self) -> List<RecordId> {
  match self {
    :record(record) => [record]
    :choice(choice) => choice.alternatives.filter_map((_, record) => record)
    :number(_) | :byte | :magic(_) | :padding(_) => []
  }
}

// Whether a valid file can give the field no bytes, by its count or its tag.
pub fn Layout.can_be_empty(self, id: FieldId) -> Bool {
  field = @fields[id]
  (field.count is :given_by(count) and @number(count).allowed.has(0))
    or (field.shape is :choice(choice) and choice.alternatives.any((_, record) => record is none))
}

// Returns the fields of each record that a field may hold, at any depth.
pub fn Layout.fields_inside(self, outer: FieldId) -> List<FieldId> {
  var inside = List<FieldId>(), records = Set.of(@fields[outer].shape.records())
  for id, field in reverse @fields[..outer] {
    if not records.has(field.record) { continue }
    inside.push(id)
    records.extend(field.shape.records())
  }

  inside
}

// Returns the sizes in the records that a size measures, without going any deeper.
pub fn Layout.sizes_just_inside(self, size: FieldId) -> List<FieldId> {
  :size(extent) = @number(size).role else panic("the field should be a size")
  extent.fields()
    .flat_map(id => @fields[id].shape.records())
    .flat_map(id => Extent.run(@records[id].first, @records[id].end - 1).fields())
    .filter(id => @fields[id].shape is :number(Number { role: :size(_), .. }))
}

// Returns the field at which an extent's bytes start, or none if it's the file or takes no room.
pub fn Layout.first_field(self, extent: Extent) -> FieldId? {
  match extent {
    :file => none
    :field(id) => id
    :run(first, last) =>
      first + try @fields[first..=last].find_where(field => field.pointer is none)
  }
}

// An extent ranks above each one that's inside it.
pub fn Layout.rank(self, extent: Extent) -> Size {
  count = @fields.size
  match extent {
    :file => count * count
    :field(id) => if @fields[id].shape is :record(_) | :choice(_) { id * count } else { 0 }
    :run(first, last) => last * count + last - first
  }
}

// Returns the fields that may take up an extent's bytes, at any depth, unless it's the file.
pub fn Layout.fields_within(self, extent: Extent) -> List<FieldId> {
  var within = List<FieldId>(), inner_records = Set<RecordId>()
  for id, field in reverse @fields {
    is_in_run = extent is :run(first, last) and first <= id <= last
    takes_room = field.pointer is none and (is_in_run or inner_records.has(field.record))
    if not takes_room and extent != :field(id) { continue }
    within.push(id)
    inner_records.extend(field.shape.records())
  }

  within
}

// Whether a count or a tag governs something in the extent. Anything can make the file grow.
pub fn Layout.can_grow(self, extent: Extent, governor: FieldId) -> Bool {
  extent is :file or @fields_within(extent).any(id => {
    field = @fields[id]
    field.count == :given_by(governor)
      or (field.shape is :choice(choice) and choice.tag == governor)
  })
}

// A number is listed if its `in` has more than one span.
pub fn Layout.has_listed_size(self) -> Bool {
  @fields.any(
    field => field.shape is :number(Number { role: :size(_), allowed, .. })
      and allowed.spans.size > 1
  )
}

pub fn Layout.has_listed_offset(self) -> Bool {
  @fields.any(
    field => field.pointer is some(pointer) and @number(pointer.offset).allowed.spans.size > 1
  )
}

// A record other than the file's own may occur more than once.
pub fn Layout.may_have_two_parts(self) -> Bool {
  @fields.count(field => field.pointer is not none) > 1
    or @fields.any(field => field.pointer is not none and field.record != @root())
}

pub fn Layout.largest_alignment(self) -> Alignment {
  var largest: Alignment = 1
  for field in @fields {
    if field.shape is :padding(alignment) { largest = max(largest, alignment) }
    if field.pointer is some(pointer) { largest = max(largest, pointer.alignment) }
  }

  largest
}

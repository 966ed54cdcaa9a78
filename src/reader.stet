// The reference reader, which judges every file before it gets a label. It sees only the layout
// and the bytes. It carries on after a fault, so that a second one can't hide behind the first.
import ./cases { Boundary, Case, Fault }
import ./checksums { Site, Stretch }
import ./layouts { Alignment, Checksum, Choice, Extent, FieldId, Layout, Number, Pointer, RecordId }

pub data Findings { faults: List<Fault> = [], boundaries: Set<Boundary> = Set() }

// A boundary only counts in a valid file, and a fault only if it's the file's one fault.
pub fn Findings.shows(self, case: Case) -> Bool {
  match case {
    :valid(boundary) => @faults.is_empty() and @boundaries.has(boundary)
    :faulty(fault) => @faults.size == 1 and @faults[0] == fault
  }
}

// Spare bytes can hide a reader that reads too far, and a faulty file might be refused for its
// spare or shared bytes, and not for its fault. So such a file only serves where no other will.
pub fn Findings.is_last_resort(self) -> Bool {
  @boundaries.has(:trailing)
    or (not @faults.is_empty() and @boundaries.any(boundary => boundary is :shared(_)))
}

// It follows no more offsets once it has `enough_faults`, and two are enough to rule a file out.
// Parts that overlap can lead to the same bytes again and again, with no end in practice.
pub fn inspect(layout: Layout, bytes: [u8], enough_faults: Int = 2) -> Findings {
  inspect_within(layout, bytes, Int.max_value(), enough_faults)
    else panic("no file has that many fields")
}

// Returns none if the file's records have more than `max_fields` in all. Where overlap is allowed,
// it's no fault, so only this limit stops the reader from going over the same bytes.
pub fn inspect_within(
  layout: Layout,
  bytes: [u8],
  max_fields: Int,
  enough_faults: Int = 2,
) -> Findings? {
  if bytes.is_empty() { return Findings { faults: [:empty] } }
  var reader = Reader { bytes, latest: List<i128?>.filled(layout.fields.size, none) }
  reader.record(layout, layout.root())
  reader.is_taken = List.filled(reader.at, true)
  while reader.slots.size <= max_fields
      and reader.findings.faults.size < enough_faults
      and reader.targets.pop_front() is some(target) {
    reader.follow(layout, target)
  }

  if reader.slots.size > max_fields { return none }
  reader.find_gaps(layout)
  reader.check_sizes(layout)
  reader.check_checksums(layout, enough_faults)
  has_trailing = reader.targets.is_empty() and reader.is_taken.size < bytes.size
  if has_trailing and layout.allows_trailing { reader.findings.boundaries.add(:trailing) }
  if has_trailing and not layout.allows_trailing { reader.report(:trailing) }
  reader.findings.boundaries.add(:ordinary)
  reader.findings
}

type Reader {
  bytes: [u8],
  at: Size = 0,
  is_cut: Bool = false,
  is_taken: List<Bool> = [],             // for each byte, up to the end of the furthest part so far
  precedes_empty_part: List<Bool> = [],  // for each byte, up to the furthest such part so far
  openings: List<(FieldId, Size)> = [],  // where parts start whose gap a later part may yet fill
  slots: List<Slot> = [],
  targets: Deque<Target> = Deque(),
  sizes: List<StatedSize> = [],
  checksums: List<StatedChecksum> = [],
  latest: List<i128?>,  // Each field's last allowed value, which saves hashing it in a long array.
  findings: Findings = Findings {},
}

// What was found for one field of one record. The field `id` has the slot `frame + id`.
type Frame = Int
type Slot { value: i128? = none, start: Size = 0, size: Size? = none }

type Target { frame: Frame, id: FieldId, pointer: Pointer, record_start: Size }
type StatedSize { frame: Frame, id: FieldId, extent: Extent, value: i128 }
type StatedChecksum { frame: Frame, id: FieldId, own: Stretch, value: u64 }

fn Reader.report(edit self, fault: Fault) { @findings.faults.push(fault) }

fn Reader.has_run_out(self) -> Bool { @is_cut and @at == @bytes.size }

// A file only ends once, however many fields that leaves out.
fn Reader.run_out(edit self, fault: Fault) {
  if not @is_cut { @report(fault) }
  @is_cut = true
  @at = @bytes.size
}

// Moves past `size` bytes of a field, and returns whether they were all there.
fn Reader.advance(edit self, id: FieldId, size: i128) -> ignorable Bool {
  is_there = size <= @bytes.size - @at
  if is_there { @at += Int(size) } else { @run_out(:cut(id)) }
  is_there
}

fn Reader.record(edit self, layout: Layout, record_id: RecordId) {
  record = layout.records[record_id]
  frame = @slots.size - record.first
  record_start = @at
  @slots.grow_by(record.end - record.first, Slot {})
  for id in record.first..record.end {
    if layout.fields[id].pointer is some(pointer) {
      @targets.push_back(Target { frame, id, pointer, record_start })
    } else {
      @field(layout, frame, id)
    }
  }
}

fn Reader.field(edit self, layout: Layout, frame: Frame, id: FieldId) {
  start = @at
  var left = @item_count(layout, frame, id)
  if layout.fields[id].shape is :choice(choice)
      and @slots[frame + choice.tag].value is some(tag)
      and choice.shows_alternative(tag, left) {
    @findings.boundaries.add(:value(choice.tag, tag))
  }

  if left > 0
      and layout.fields[id].count is :given_by(count)
      and @has_records(layout, frame, count, id) {
    @findings.boundaries.add(:records(count, left))
  }

  if layout.fields[id].shape is :byte {
    @advance(id, left)
  } else {
    while left > 0 and not @has_run_out() {
      @item(layout, frame, id)
      left -= 1
    }
  }

  @slots[frame + id].start = start
  @slots[frame + id].size = @at - start
}

// Whether the field is the count's last optional choice, by when all their tags are known, and each
// of those names a record.
fn Reader.has_records(self, layout: Layout, frame: Frame, count: FieldId, id: FieldId) -> Bool {
  choices = layout.number(count).optional_choices
  choices.last() == id and choices.all(each => @selected(layout.choice(each), frame) is not none)
}

fn Reader.item_count(edit self, layout: Layout, frame: Frame, id: FieldId) -> i128 {
  // An array of `nothing` is complete with no bytes, whatever its count.
  if layout.fields[id].shape is :choice(choice) and @selected(choice, frame) is none { return 0 }

  match layout.fields[id].count {
    :one => 1
    :fixed(count) => count
    :given_by(counter) => {
      count = @slots[frame + counter].value else return 0  // The file ended before the count.
      is_highest = count > 1 and count == layout.number(counter).allowed.highest()
      if is_highest and @at == @bytes.size { @run_out(:no_items(id)) }
      count
    }
  }
}

fn Reader.item(edit self, layout: Layout, frame: Frame, id: FieldId) {
  match layout.fields[id].shape {
    :number(number) => @number(number, frame, id)
    :byte => @advance(id, 1)
    :magic(expected) => @magic(expected, id)
    :padding(alignment) => @padding(alignment, id)
    :record(record) => @record(layout, record)
    :choice(choice) => if @selected(choice, frame) is some(record) { @record(layout, record) }
  }
}

fn Reader.selected(self, choice: Choice, frame: Frame) -> RecordId? {
  choice.record_for(try @slots[frame + choice.tag].value)
}

fn Reader.number(edit self, number: Number, frame: Frame, id: FieldId) {
  start = @at
  if not @advance(id, number.format.width) { return }
  value = number.format.load(@bytes[start..@at])
  @slots[frame + id].value = value
  if number.role is :size(extent) { @sizes.push(StatedSize { frame, id, extent, value }) }
  if number.role is :checksum {
    own = Stretch { start, end: @at }
    return @checksums.push(StatedChecksum { frame, id, own, value: u64(value) })
  }

  if @latest[id] == value { return }
  if not number.allowed.has(value) { return @report(:value(id, value)) }
  @latest[id] = value
  if number.role is not :tag(_) { @findings.boundaries.add(:value(id, value)) }
}

fn Reader.magic(edit self, expected: [u8], id: FieldId) {
  start = @at
  @advance(id, expected.size)
  for i in 0..@at - start {
    if @bytes[start + i] != expected[i] { return @report(:magic(id, i)) }
  }
}

fn Reader.padding(edit self, alignment: Alignment, id: FieldId) {
  start = @at
  size = (-start).floor_mod(alignment)
  if @advance(id, size) { @findings.boundaries.add(:padding(id, size)) }
  if @bytes[start..@at].any(byte => byte != 0) { @report(:padding(id)) }
}

fn Reader.follow(edit self, layout: Layout, target: Target) {
  Target { frame, id, pointer, record_start } = target
  offset = @slots[frame + pointer.offset].value else return  // The file ended before the offset.
  position = if pointer.is_from_record { offset + record_start } else { offset }
  excess = position % pointer.alignment
  if excess != 0 { @report(:misaligned(id, excess)) }
  if position > @bytes.size {
    is_highest = offset + pointer.alignment > layout.number(pointer.offset).allowed.highest()
    return @report(if is_highest { :far_past_end(id) } else { :past_end(id) })
  }

  start = Int(position)
  @at = start
  @field(layout, frame, id)
  if @at == start and start > 0 {
    @precedes_empty_part.grow_to(start, false)
    @precedes_empty_part[start - 1] = true
  } else if is_clear(@is_taken, start, pointer) and is_clear(@precedes_empty_part, start, pointer) {
    @openings.push((id, start))
  }

  @is_taken.grow_to(@at, false)
  if @is_taken[start..@at].has(true) {
    if layout.allows_overlap {
      @findings.boundaries.add(:shared(id))
    } else {
      @report(:overlap(id))
    }
  }

  @is_taken[start..@at].fill(true)
}

// Whether there's a whole step of the part's alignment before it, with none of its bytes marked.
fn is_clear(marks: [Bool], start: Size, pointer: Pointer) -> Bool {
  first = start - pointer.alignment
  first >= 0 and not marks[min(first, marks.size)..min(start, marks.size)].has(true)
}

fn Reader.find_gaps(edit self, layout: Layout) {
  for (id, start) in @openings.take() {
    if is_clear(@is_taken, start, layout.pointer(id)) { @findings.boundaries.add(:gap(id)) }
  }
}

// This comes last, since a size may be about a part that an offset points at.
fn Reader.check_sizes(edit self, layout: Layout) {
  for stated in @sizes.take() {
    actual = @measure(layout, stated.frame, stated.extent) else continue
    if stated.value != actual { @report(:size(stated.id, stated.value - actual)) }
  }
}

// Misread bytes can hold any number of checksums of one large part, so this stops early too.
fn Reader.check_checksums(edit self, layout: Layout, enough_faults: Int) {
  for stated in @checksums.take() {
    if @findings.faults.size >= enough_faults { return }
    StatedChecksum { frame, id, own, value } = stated
    Checksum { algorithm, extent } = layout.checksums[id]
    size = @measure(layout, frame, extent) else continue
    start = layout.first_field(extent).map(first => @slots[frame + first].start) else 0
    actual = algorithm.value_in(@bytes, Site { own, covered: Stretch { start, end: start + size } })
    if checksums.damage_to(actual, value, algorithm.width) is some(damage) {
      @report(:checksum(id, damage))
    }
  }
}

// Returns none for a part whose offset couldn't be followed.
fn Reader.measure(self, layout: Layout, frame: Frame, extent: Extent) -> Int? {
  match extent {
    :file => @bytes.size
    :field(id) => try @slots[frame + id].size
    :run(first, last) => {
      var total = 0
      for id in first..=last {
        if layout.fields[id].pointer is none { total += try @slots[frame + id].size }
      }

      total
    }
  }
}

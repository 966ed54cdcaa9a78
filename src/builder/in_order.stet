// Writes a file whose parts follow one another, in the order of reading.
import ../layouts { Pointer }
import ./drafts { junk_byte }
import ./needs { Need }
import ./writers { Target, Writer }

pub fn write(edit writer: Writer) {
  writer.root()
  var earlier = EarlierParts { last_end: writer.end() }, next = 0
  while next < writer.parts.size {
    write_part(edit writer, edit earlier, writer.parts[next])
    next += 1
  }

  writer.append(max(earlier.least_file_size - writer.end(), 0), junk_byte)
}

type EarlierParts {
  last_start: Size = 0,  // of the last one that isn't empty
  last_end: Size,
  twin_start: Size? = none,  // of the last one that has the shape of the part that's to share bytes
  least_file_size: Size = 0,  // No empty part may start past the end of the file.
}

// A part usually goes after all that's been written.
fn write_part(edit writer: Writer, edit earlier: EarlierParts, part: Target) {
  need = writer.need(part)
  if need is :left_out { return writer.leave_out(part) }
  if need is :overlap {
    return overlap(edit writer, part, earlier.twin_start else earlier.last_start)
  }

  if need is :overlap_at_end { return overlap(edit writer, part, earlier.last_end - 1) }

  Target { frame, id } = part
  is_empty = writer.count(frame, id) == 0 or writer.holds_nothing(frame, id)
  if is_empty and position_out_of_turn(edit writer, part, need) is some(position) {
    writer.check_room(position)
    writer.field(frame, id)
    writer.slot(frame, id).start = Int(position)
    earlier.least_file_size = max(earlier.least_file_size, Int(position))
    if need is :misaligned(_) { writer.show_case() }
    return
  }

  if writer.is_cut { return writer.field(frame, id) }

  Pointer { offset, alignment, .. } = writer.layout.pointer(id)
  gap = writer.knob(:gap, frame, offset) + if need is :gap { 1 } else { 0 }
  writer.append((-writer.end()).floor_mod(alignment), 0)
  writer.append(gap * alignment + need.excess(), junk_byte)
  start = writer.end()
  writer.field(frame, id)
  if need is :misaligned(_) or (need is :gap and writer.end() > start) { writer.show_case() }
  if writer.end() == start { return }
  (earlier.last_start, earlier.last_end) = (start, writer.end())
  if writer.plan.case is :valid(:shared(other))
      and writer.layout.fields[other].shape == writer.layout.fields[id].shape {
    earlier.twin_start = start
  }
}

// An empty part shares no byte with another, so it can start anywhere in the file. This returns
// none if it should just follow the part before.
fn position_out_of_turn(edit writer: Writer, part: Target, need: Need) -> i128? {
  Target { frame, id } = part
  Pointer { offset, alignment, .. } = writer.layout.pointer(id)
  allowed = writer.layout.number(offset).allowed
  base = writer.base(part)
  if writer.plan.method is :empty_part {
    gap = writer.knob(:gap, frame, offset) * alignment
    if need is :offset_of(wanted) { return base + wanted - (base + wanted) % alignment + gap }
    return base + try allowed.first_by_steps(base.round_up(alignment) - base + gap, alignment)
  }

  in_turn = writer.end().round_up(alignment) + need.excess() - base
  if allowed.has(in_turn) or need is :faulty_offset_near(_) { return none }
  lowest = try allowed.first_by_steps((need.excess() - base).floor_mod(alignment), alignment)

  // Pointing ahead of the later parts would hide a gap before them, or fill in their cut.
  needs_order = writer.plan.case is :valid(:gap(_)) | :faulty(:cut(_) | :no_items(_))
  if (lowest > in_turn and needs_order) or writer.knob(:gap, frame, offset) > 0 { return none }
  base + lowest
}

// Starts the part at the byte `shared`, or as soon before it as is aligned. The shared bytes may
// not suit both parts. Only the reader can tell, once the file is done.
fn overlap(edit writer: Writer, part: Target, shared: Int) {
  Target { frame, id } = part
  Pointer { offset, alignment, .. } = writer.layout.pointer(id)
  steps_back = if writer.plan.case is :valid(_) {
    writer.knob(:steps_back, frame, offset)
  } else {
    0
  }

  position = (shared / alignment - steps_back) * alignment
  if position < 0 { return writer.field(frame, id) }
  writer.field_over(part, Int(position), overwrites: writer.plan.method is :overwrite)
  if writer.slot(frame, id).size > 0 { writer.show_case() }
}

// Gives each size and offset the value that's true of what was written, unless it's the fault.
import ../layouts { FieldId, Pointer }
import ./slots
import ./writers { Frame, Target, Writer }

pub fn fill_blanks(edit writer: Writer) {
  for blank in writer.blanks.take() {
    Target { frame, id } = blank
    number = writer.layout.number(id)
    slot = writer.slot(frame, id)
    if not writer.is_whole(frame, id) { continue }
    error = if writer.case_at(frame, id) is some(:faulty(:size(_, amount))) { amount } else { 0 }
    if error != 0 { writer.show_case() }
    value = match number.role {
      :size(extent) =>
        error + slots.measure(writer.layout, writer.slots, frame.slots, extent, writer.end())
      :offset(target) => offset_of(edit writer, frame, target)
      :plain | :count | :tag(_) | :checksum => panic("only sizes and offsets are left blank")
    }

    writer.store(number, blank, slot.start, value)
  }
}

fn offset_of(edit writer: Writer, frame: Frame, id: FieldId) -> i128 {
  pointer = writer.layout.pointer(id)
  base = writer.base(Target { frame, id })
  if writer.need(Target { frame, id }) is :left_out {
    return offset_past_end(edit writer, pointer, base)
  }

  // A part that a cut left out starts at the end of the file, which may not be aligned.
  start = writer.slot(frame, id).start
  if writer.is_cut and start % pointer.alignment != 0 {
    writer.add_strain(1, :breaks(:of_field(id, :aligned)))
  }

  start - base
}

fn offset_past_end(edit writer: Writer, pointer: Pointer, base: Size) -> i128 {
  allowed = writer.layout.number(pointer.offset).allowed
  first_outside = i128(writer.end() + 1 - base)
  farthest = allowed.highest() - (allowed.highest() + base) % pointer.alignment
  writer.show_case()
  if writer.plan.case is :faulty(:far_past_end(_)) {
    writer.add_strain(max(first_outside - farthest, 0), :no_place)
    return farthest
  }

  unaligned = allowed.at_least(first_outside) else first_outside
  aligned = unaligned + (-unaligned - base).floor_mod(pointer.alignment)
  nearest = allowed.step_through(aligned, pointer.alignment, 0)
  if nearest == farthest { writer.add_strain(1, :no_place) }
  nearest
}

// Writes a file whose parts needn't follow one another. They're measured, given places, and then
// written one at a time and painted onto a canvas.
import ./canvas { Canvas }
import ./drafts { junk_byte }
import ./placement
import ./sheets { Sheet }
import ./surveys
import ./writers { Target, Writer }

pub fn write(edit writer: Writer) {
  survey = surveys.measure(writer.layout, writer.plan, writer.settings)
  places = placement.choose(writer.layout, survey.header, survey.parts, survey.shared_room)
  writer.add_work(survey.work + places.work)

  var canvas = Canvas(junk_byte), cut: Size? = none, next = 0
  writer.change_sheet(Sheet.placed())
  writer.root()
  _ = canvas.paint(0, writer.sheet.bytes, writer.sheet.firmness())
  if writer.is_cut { cut = writer.end() }
  while next < writer.parts.size {
    invariant canvas.bytes.size <= writer.plan.max_bytes

    // The survey only has other parts if it cut some padding that's now empty.
    start = places.starts.get(next) else canvas.bytes.size
    part = writer.parts[next]
    next += 1
    if not writer.field_alone(part, start) { continue }

    // The survey went by this knob, so the draft has to list it for the search to turn.
    _ = writer.knob(:skipped_places, part.frame, writer.layout.pointer(part.id).offset)
    if writer.is_cut {
      cut = writer.end()
      writer.add_strain(max(canvas.bytes.size - writer.end(), 0), :no_place)
    }

    is_past_cut = cut is some(end) and start >= end and not writer.is_cut
    if not is_past_cut { paint(edit writer, edit canvas, part) }
  }

  writer.change_sheet(Sheet.whole_file(canvas.bytes))
  if cut is some(end) { writer.end_file_at(end) }
}

// Puts the part that was just written on the canvas, and sees whether it has what the case needs.
fn paint(edit writer: Writer, edit canvas: Canvas, part: Target) {
  space_before = writer.sheet.start - canvas.bytes.size
  has_bytes = not writer.sheet.bytes.is_empty()
  contact = canvas.paint(writer.sheet.start, writer.sheet.bytes, writer.sheet.firmness())
  writer.note_contact(part, contact)
  match writer.need(part) {
    :gap if has_bytes => writer.show_case()
    :overlap if contact is not :apart => writer.show_case()
    :overlap_at_end if has_bytes => {
      writer.show_case()
      if contact is :apart { writer.add_strain(1 + max(space_before, 0), :no_place) }
    }
    :misaligned(_) => writer.show_case()
    else => {}
  }
}

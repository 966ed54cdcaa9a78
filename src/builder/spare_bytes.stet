// The bytes that follow a file's last part.
import ../layouts { FieldId }
import ../numbers { Span }
import ../plans
import ./drafts { data_byte }
import ./writers { Writer }

// Adds the spare bytes that the plan's case, its method and its reach call for, if any.
pub fn add(edit writer: Writer) {
  if writer.plan.case is :valid(:trailing) | :faulty(:trailing) {
    writer.append(1, 0)
    writer.show_case()
  }

  // This suits the numbers one after another, so a later one may spoil it for an earlier one.
  if writer.plan.method is :fill_up {
    for blank in writer.blanks.filter(each => writer.layout.number(each.id).role is :size(:file)) {
      fill_to(edit writer, writer.layout.number(blank.id).allowed.spans, goal: none)
    }
  }

  if writer.plan.reach is :spare {
    // Zeros may leave a checksum at a value that hides its fault.
    if plans.is_fault_in_file_checksum(writer.layout, writer.plan.case) {
      writer.append(1, data_byte)
    }

    (sizes, goal) = file_sizes(writer)
    fill_to(edit writer, sizes, goal)
  }
}

// Pads the file to the one of `sizes` that's nearest to the goal, or with no goal, to the smallest.
fn fill_to(edit writer: Writer, sizes: [Span], goal: i128?) {
  var size = numbers.nearest_in(sizes, goal else 0, writer.end(), i128.max_value()) else return
  if size > writer.plan.max_bytes
      and numbers.nearest_in(sizes, size, writer.end(), writer.plan.max_bytes) is some(most) {
    size = most
    writer.note_out_of_room()
  }

  writer.append(size - writer.end(), 0)
}

// Returns the sizes of the file that suit each number that states it, and any that the case wants.
pub fn file_sizes(writer: Writer) -> (List<Span>, i128?) {
  var sizes: List<Span> = [Span { low: 0, high: u64.max_value() }], goal: i128? = none
  var done = Set<FieldId>()
  for blank in writer.blanks {
    number = writer.layout.number(blank.id)
    if number.role is not :size(:file) or not writer.is_whole(blank.frame, blank.id) { continue }
    case = writer.case_at(blank.frame, blank.id)
    if case is none and not done.put(blank.id) { continue }
    if case is some(:valid(:value(_, wanted)) | :faulty(:value(_, wanted))) { goal = wanted }
    sizes = numbers.common(sizes, match case {
      some(:faulty(:value(_, wanted))) => [number.hole_around(wanted)]
      some(:faulty(:size(_, error))) =>
        number.allowed.spans.map(span => Span { low: span.low - error, high: span.high - error })
      else => number.allowed.spans
    })
  }

  (sizes, goal)
}

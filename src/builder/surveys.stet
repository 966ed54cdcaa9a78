// Measures a file's parts before they have places, by writing each one and dropping its bytes.
import ../knobs { Knobs }
import ../layouts { Layout }
import ../plans { Plan }
import ./placement { Body, Part }
import ./sheets { Sheet }
import ./spare_bytes
import ./writers { Writer }

const max_shared_bytes = 1 << 16

pub data Survey {
  header: Body,  // the file's own record
  parts: List<Part>,
  shared_room: i128?,  // where the parts have to end by, if they may share bytes for that
  work: Int,
}

pub fn measure(layout: Layout, plan: Plan, knobs: Knobs) -> Survey {
  var writer = Writer(layout, plan, knobs)
  writer.change_sheet(Sheet.unplaced())
  writer.root()
  header = last_body(writer)

  // The parts may add up to more than the file, but that mustn't take much longer to build.
  may_share = plan.reach.shares(layout)
  shareable = if may_share { max_shared_bytes } else { 0 }
  var parts = List<Part>(), holders = List<Size>(), total = header.size
  while parts.size < writer.parts.size {
    holders.grow_to(writer.parts.size, parts.size)
    part = writer.parts[parts.size]
    is_in_file = writer.field_alone(part, 0)
    skip = if is_in_file {
      writer.knob(:skipped_places, part.frame, layout.pointer(part.id).offset)
    } else {
      0
    }

    total += writer.end()
    writer.add_work(writer.end() / writers.bytes_per_work)
    writer.check_room((total - shareable) / 2)
    need = writer.need(part)
    parts.push(Part {
      field: part.id,
      body: last_body(writer),
      holder: holders[parts.size],
      record_start: part.frame.start,
      skip,
      need,
      offsets: need.offsets(layout, part.id),
    })
  }

  shared_room: i128? = if may_share { room(writer) } else { none }
  Survey { header, parts, shared_room, work: writer.work() }
}

fn last_body(writer: Writer) -> Body {
  Body { size: writer.end(), paddings: writer.sheet.paddings(), is_cut: writer.is_cut }
}

// Returns the largest size that suits the file, less a spare byte that its case needs.
fn room(writer: Writer) -> i128 {
  (sizes, goal) = spare_bytes.file_sizes(writer)
  size = min(goal else (sizes.last()?.high else 0), writer.plan.max_bytes)
  if writer.plan.case is :valid(:trailing) | :faulty(:trailing) { size - 1 } else { size }
}

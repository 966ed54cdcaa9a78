// Writes a file whose parts needn't follow one another. A first builder surveys the parts, and a
// second writes the same ones where they've been arranged to lie. Each holds one part at a time.
part of writers

const max_shared_bytes = 1 << 16

pub fn Writer.write_arranged(edit self) {
  var surveyor = Writer {
    layout: @layout,
    plan: @plan,
    settings: @settings,
    focus: @focus,
    sheet: Sheet.unplaced(),
  }

  (header, parts) = surveyor.survey()
  room: i128? = if @plan.reach.shares(@layout) { surveyor.room() } else { none }
  Arrangement { starts, work } = arrangement.arrange(@layout, header, parts, room)
  @draft.work = surveyor.work() + work

  var canvas = Canvas(junk_byte), cut: Size? = none, next = 0
  @sheet = Sheet.placed()
  @record(@layout.root(), is_on_route: true, scope: Scope {})
  _ = canvas.paint(0, @sheet.bytes, @sheet.firmness())
  if @is_cut { cut = @end() }
  while next < @parts.size {
    invariant canvas.bytes.size <= @plan.max_bytes

    // The survey only has other parts if it cut some padding that's now empty.
    start = starts.get(next) else canvas.bytes.size
    target = @parts[next]
    next += 1
    if @write_part(target, start) is none { continue }
    if @is_cut {
      cut = @end()
      @draft.add_strain(max(canvas.bytes.size - @end(), 0), :no_place)
    }

    if cut is some(end) and @sheet.start >= end and not @is_cut { continue }
    space_before = @sheet.start - canvas.bytes.size
    contact = canvas.paint(@sheet.start, @sheet.bytes, @sheet.firmness())
    is_shared = contact is not :apart
    if contact is :competing { @draft.competitors += 1 }
    if is_shared { @draft.sharers.add(@layout.pointer(target.id).offset) }
    match @need(target) {
      :gap if @end() > @sheet.start => @show_case()
      :overlap if is_shared => @show_case()
      :overlap_at_end if @end() > @sheet.start => {
        @show_case()
        if not is_shared { @draft.add_strain(1 + max(space_before, 0), :no_place) }
      }
      :misaligned(_) => @show_case()
      else => {}
    }
  }

  @sheet = Sheet.whole_file(canvas.bytes)
  if cut is some(end) { @end_file_at(end) }
}

fn Writer.survey(edit self) -> (Body, List<Part>) {
  @record(@layout.root(), is_on_route: true, scope: Scope {})
  header = @body()

  // The parts may add up to more than the file, but that mustn't take much longer to build.
  shareable = if @plan.reach.shares(@layout) { max_shared_bytes } else { 0 }
  var parts = List<Part>(), holders = List<Size>(), total = header.size
  while parts.size < @parts.size {
    holders.grow_to(@parts.size, parts.size)
    target = @parts[parts.size]
    skip = @write_part(target, 0) else 0
    total += @end()
    @draft.work += @end() / 64
    if (total - shareable) / 2 > @plan.max_bytes { fail TooLarge { work: @work() } }
    parts.push(Part {
      field: target.id,
      body: @body(),
      holder: holders[parts.size],
      record_start: target.frame.start,
      skip,
      need: @need(target),
    })
  }

  (header, parts)
}

// Returns where the parts have to end by.
fn Writer.room(self) -> i128 {
  (sizes, goal) = spare_bytes.file_sizes(self)
  size = min(goal else (sizes.last()?.high else 0), @plan.max_bytes)
  if @plan.case is :valid(:trailing) | :faulty(:trailing) { size - 1 } else { size }
}

fn Writer.body(self) -> Body {
  Body { size: @end(), paddings: @sheet.paddings(), is_cut: @is_cut }
}

// Returns the knob of the part's offset, or none if the part is left out.
fn Writer.write_part(edit self, target: Target, start: i128) -> i128? {
  if start > @plan.max_bytes { fail TooLarge { work: @work() } }
  @sheet.restart_at(Int(start))
  @is_cut = false
  if @need(target) is :left_out {
    @leave_out(target)
    @sheet.restart_at(Int(start))
    return none
  }

  if @can_be_read(target) {
    @field(target.frame, target.id)
  } else {
    @slot(target.frame, target.id).start = @sheet.start
  }

  @knob(target.frame, @layout.pointer(target.id).offset)
}

// A reader finds nothing of a part if the file ends before its offset, its count or its tag does.
fn Writer.can_be_read(self, target: Target) -> Bool {
  field = @layout.fields[target.id]
  @is_whole(target.frame, @layout.pointer(target.id).offset)
    and (if field.count is :given_by(count) { @is_whole(target.frame, count) } else { true })
    and (if field.shape is :choice(choice) { @is_whole(target.frame, choice.tag) } else { true })
}

// Drops what lies past a cut, from the bytes and from what the sizes and checksums go by.
fn Writer.end_file_at(edit self, end: Size) {
  @sheet.end_at(end)
  @is_cut = true
  for edit slot in @slots {
    slot.start = min(slot.start, end)
    slot.size = min(slot.size, end - slot.start)
  }
}

// Notes how firm the bytes are that have been written since the last call.
fn Writer.note_firmness(edit self, frame: Frame, id: FieldId) {
  firmness: Firmness = match @layout.fields[id].shape {
    :byte => :any_value
    :record(_) | :choice(_) => return
    _
      if @case_at(frame, id)
        is some(:valid(:value(_, _)) | :faulty(:value(_, _) | :magic(_, _) | :padding(_))) =>
          :of_the_case
    :number(Number { role: :plain, has_rule, .. }) => if has_rule { :in_range } else { :any_value }
    :number(_) | :magic(_) | :padding(_) => :exact
  }

  @sheet.note_firmness(firmness)
}

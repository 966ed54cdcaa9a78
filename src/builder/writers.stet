// Writes records and their fields, and makes the plan's case in the bytes that it's about. It only
// lists the parts that it meets, and leaves sizes and offsets blank, for the later stages.
import ../cases { Case }
import ../knobs { Kind, Knob, Knobs, Scope }
import ../layouts { FieldId, Layout, Number, RecordId }
import ../numbers { Span }
import ../plans { Plan }
import ./canvas { Contact, Firmness }
import ./drafts { Draft, Obstacle, TooLarge, data_byte, is_measured }
import ./needs { Need }
import ./sheets { Sheet }
import ./slots { Base, Slot }

pub const bytes_per_work = 64  // Writing this many bytes takes about as long as one field.

pub type Writer {
  pub readonly layout: read Layout,
  pub readonly plan: read Plan,
  pub readonly settings: read Knobs,
  focus: FieldId?,
  pub readonly sheet: Sheet = Sheet.whole_file(),
  draft: Draft = Draft {},            // all but its bytes
  pub readonly is_cut: Bool = false,  // Nothing is written after a cut.
  pub slots: List<Slot> = [],
  pub readonly parts: List<Target> = [],  // those that it has met so far, in the order of reading
  pub blanks: List<Target> = [],          // the sizes and offsets
  left_out: Target? = none,
}
  claim @sheet.start + @sheet.bytes.size <= @plan.max_bytes
  claim @focus == @plan.case.field() and is_measured(@plan, @draft)
  claim every method except [slot] { @plan.case == old @plan.case }

// One record in the file. Its field `id` has the slot `slots + id`.
pub data Frame { slots: Base, start: Size, is_on_route: Bool, scope: Scope }

// One field of one record in the file.
pub data Target { frame: Frame, id: FieldId }

pub fn Writer.new(layout: Layout, plan: Plan, settings: Knobs) -> Writer {
  var writer = Writer { layout, plan, settings, focus: plan.case.field() }

  // A search builds many small drafts, and growing these would take much of their time.
  writer.draft.knobs.reserve(settings.size)
  writer.slots.reserve(layout.fields.size)
  writer
}

pub fn Writer.end(self) -> Size { @sheet.end() }
pub fn Writer.work(self) -> Int { @draft.work + @slots.size + @end() / bytes_per_work }
pub fn Writer.slot(self, frame: Frame, id: FieldId) -> edit Slot { @slots[frame.slots + id] }
pub fn Writer.show_case(edit self) { @draft.show(@plan.case) }

// Returns the plan's case if this is the place for it.
pub fn Writer.case_at(self, frame: Frame, id: FieldId) -> Case? {
  if frame.is_on_route and @focus == id { @plan.case } else { none }
}

// Returns where a part's offset counts from.
pub fn Writer.base(self, target: Target) -> Size {
  if @layout.pointer(target.id).is_from_record { target.frame.start } else { 0 }
}

// Whether a number is all there, and not cut short.
pub fn Writer.is_whole(self, frame: Frame, id: FieldId) -> Bool {
  @slot(frame, id).size >= @layout.number(id).format.width
}

pub fn Writer.need(self, part: Target) -> Need {
  if part.frame.is_on_route { needs.on_route(@layout, @plan, part.id) } else { :any_place }
}

pub fn Writer.add_strain(edit self, amount: i128, obstacle: Obstacle) {
  @draft.add_strain(amount, obstacle)
}

pub fn Writer.note_contact(edit self, part: Target, contact: Contact) {
  if contact is not :apart { @draft.sharers.add(@layout.pointer(part.id).offset) }
  if contact is :competing { @draft.competitors += 1 }
}

pub fn Writer.add_work(edit self, work: Int) { @draft.work += work }
pub fn Writer.note_out_of_room(edit self) { @draft.is_out_of_room = true }

// Fails if the file can't be this long.
pub fn Writer.check_room(self, size: i128) {
  if size > @plan.max_bytes { fail TooLarge { work: @work() } }
}

pub fn Writer.append(edit self, count: i128, byte: u8) {
  if count > @plan.max_bytes - @end() { fail TooLarge { work: @work() } }
  @sheet.append(Int(count), byte)
}

pub fn Writer.knob(edit self, kind: Kind, frame: Frame, field: FieldId) -> i128 {
  var knob = Knob {
    kind,
    field,
    instance: if frame.is_on_route { :on_route } else { :rest(frame.scope.id) },
  }

  if @draft.knobs.get(knob) is some(value) { return value }
  first = Knob { kind, field, instance: :first(frame.scope.id) }
  if not frame.is_on_route and not @draft.knobs.has(first) { knob = first }

  value = @settings.get(knob) else @plan.default_for(@layout, knob)
  @draft.knobs[knob] = value
  value
}

// Writes the file's own record, without its parts.
pub fn Writer.root(edit self) { @record(@layout.root(), is_on_route: true, scope: Scope {}) }

fn Writer.record(edit self, record_id: RecordId, is_on_route: Bool, scope: Scope) {
  record = @layout.records[record_id]
  frame = Frame { slots: @slots.size - record.first, start: @end(), is_on_route, scope }
  @slots.grow_by(record.end - record.first, Slot {})
  if @plan.case is :faulty(:checksum(_, _)) {
    @draft.seals.all_records.push((record_id, frame.slots))
  }

  for id in record.first..record.end {
    if @layout.fields[id].pointer is none {
      @field(frame, id)
    } else {
      @parts.push(Target { frame, id })
    }
  }
}

pub fn Writer.count(self, frame: Frame, id: FieldId) -> i128 {
  match @layout.fields[id].count {
    :one => 1
    :fixed(count) => count
    :given_by(counter) => @slot(frame, counter).value
  }
}

pub fn Writer.holds_nothing(self, frame: Frame, id: FieldId) -> Bool {
  @layout.fields[id].shape is :choice(choice)
    and choice.record_for(@slot(frame, choice.tag).value) is none
}

// The route goes through an array's last item, which catches a reader that only checks the first.
pub fn Writer.field(edit self, frame: Frame, id: FieldId) {
  field = @layout.fields[id]
  start = @end()
  var left = @count(frame, id)
  if field.shape is :choice(choice) {
    tag = @slot(frame, choice.tag).value
    if @case_at(frame, choice.tag) is some(:valid(_)) and choice.shows_alternative(tag, left) {
      @show_case()
    }

    // An array of `nothing` has no bytes, whatever its count.
    if @holds_nothing(frame, id) { left = 0 }
  }

  if field.count is :given_by(counter)
      and @case_at(frame, id) is some(:faulty(:no_items(_)))
      and left == @layout.number(counter).allowed.highest() {
    @cut_at(start)
  }

  if field.shape is :byte and left > 1 and not @is_cut {
    @append(left - 1, data_byte)
    left = 1
  }

  while left > 0 and not @is_cut {
    left -= 1
    is_on_route = frame.is_on_route and (left == 0 or @plan.method is :any_item)
    @item(Frame { ..frame, is_on_route }, id)
  }

  @slot(frame, id).start = start
  @slot(frame, id).size = @end() - start
}

fn Writer.item(edit self, frame: Frame, id: FieldId) {
  start = @end()
  match @layout.fields[id].shape {
    :number(number) => @number(number, frame, id)
    :byte => @append(1, data_byte)
    :magic(bytes) => {
      @append(bytes.size, 0)
      @sheet.put(start, bytes)
    }
    :padding(alignment) => @append(@sheet.begin_padding(alignment), 0)
    :record(record) => @record_in(frame, id, record)
    :choice(choice) => {
      if choice.record_for(@slot(frame, choice.tag).value) is some(record) {
        @record_in(frame, id, record)
      }
    }
  }

  if @sheet.notes_firmness() { @note_firmness(frame, id) }
  if @case_at(frame, id) is some(case) { @finish_item(case, start) }
}

fn Writer.record_in(edit self, frame: Frame, id: FieldId, record: RecordId) {
  is_on_route = frame.is_on_route and @plan.route.has(id)
  @record(record, is_on_route, @plan.scope_inside(@layout, id, frame.scope))
}

// Notes how firm the bytes are that have been written since the last call.
fn Writer.note_firmness(edit self, frame: Frame, id: FieldId) {
  firmness: Firmness = match @layout.fields[id].shape {
    :byte => :any_value
    :record(_) | :choice(_) => return
    _
      if @case_at(frame, id)
        is some(:valid(:value(_, _)) | :faulty(:value(_, _) | :magic(_, _) | :padding(_))) =>
          :of_the_case
    :number(Number { role: :plain, has_rule, .. }) => if has_rule { :in_range } else { :any_value }
    :number(_) | :magic(_) | :padding(_) => :exact
  }

  @sheet.note_firmness(firmness)
}

// Makes a case that's about the bytes just written, which begin at `start`.
fn Writer.finish_item(edit self, case: Case, start: Size) {
  proved require case == @plan.case

  end = @end()
  match case {
    :valid(:padding(id, size)) => {
      distance = (size - (end - start)).abs()
      if @draft.shown is none or distance < @draft.distance {
        @draft.show(:valid(:padding(id, end - start)), distance)
      }
    }
    :faulty(:magic(_, index)) => @flip_bit(start + index)
    :faulty(:padding(_)) if end > start and @draft.shown is none => @flip_bit(end - 1)
    :faulty(:cut(_)) if end > start =>
      @cut_at(if @plan.method is :whole_item { start } else { end - 1 })
    else => {}
  }
}

fn Writer.flip_bit(edit self, at: Size) {
  @sheet.flip_bit(at)
  @show_case()
}

fn Writer.cut_at(edit self, at: Size) {
  @sheet.end_at(at)
  @is_cut = true
  if at > 0 { @show_case() }  // An empty file is a case of its own.
}

fn Writer.number(edit self, number: Number, frame: Frame, id: FieldId) {
  start = @end()
  @append(number.format.width, 0)
  match number.role {
    :size(_) | :offset(_) => return @blanks.push(Target { frame, id })
    :checksum => return @add_seal(frame, id)
    :plain | :count | :tag(_) => {}
  }

  // A count at its limit stays a knob, since another rule may stop it short of that limit.
  case = @case_at(frame, id)
  value = match (number.role, case) {
    (_, some(:faulty(:value(_, wanted)))) => wanted
    (:plain | :tag(_), some(:valid(:value(_, wanted)))) => wanted
    (:plain, _) => @plan.defaults[id]
    (:tag(_), _) => @knob(:tag, frame, id)
    else => @knob(:count, frame, id)
  }

  @slot(frame, id).value = value

  // Any other value than the case's is an allowed one, so there's nothing to note.
  if case is none { return @sheet.put_number(start, number.format, value) }
  @store(number, Target { frame, id }, start, value)
}

fn Writer.add_seal(edit self, frame: Frame, id: FieldId) {
  @draft.seals.add(frame.slots, id)
  if @case_at(frame, id) is some(:faulty(:checksum(_, damage))) {
    @draft.seals.fault = (frame.slots, id, damage)
  }
}

// Writes a number, and notes how far it is from what it should be.
pub fn Writer.store(edit self, number: Number, target: Target, at: Size, value: i128) {
  Target { frame, id } = target
  if number.format.span().has(value) { @sheet.put_number(at, number.format, value) }

  rank = if number.role is :size(extent) { @layout.rank(extent) } else { 0 }
  case = @case_at(frame, id)
  if case is some(:faulty(:value(_, wanted))) {
    @draft.show(:faulty(:value(id, value)), (value - wanted).abs())
    return @draft.add_strain(number.hole_around(wanted).distance_to(value), :no_place, rank)
  }

  if case is some(:valid(:value(_, wanted))) and number.role is not :tag(_) {
    @draft.show(:valid(:value(id, value)), (value - wanted).abs())
  }

  // The plan sees to it that the tags name records.
  if case is some(:valid(:records(_, wanted))) and value > 0 {
    @draft.show(:valid(:records(id, value)), (value - wanted).abs())
  }

  if number.role is not :size(_) | :offset(_) { return }
  if @plan.reach is :narrow and number.allowed.has(value) { return }
  strain = @span_to_head_for(number, target, value)?.distance_to(value)
    else number.allowed.distance_to(value)
  if strain == 0 { return }
  obstacle: Obstacle = if number.has_rule { :breaks(:of_field(id, :range)) } else { :overflows(id) }
  @draft.add_strain(strain, if number.allowed.has(value) { none } else { obstacle }, rank)
  if number.has_rule and number.role is :size(_) { @draft.misfits.add(id) }
}

// The nearest of the values that a size lists may be out of reach, as 0 is for the size of a file.
fn Writer.span_to_head_for(edit self, number: Number, target: Target, value: i128) -> Span? {
  spans = number.allowed.spans
  if @plan.reach is :narrow or number.role is not :size(_) or spans.size == 1 { return none }
  if @case_at(target.frame, target.id) is some(:valid(:value(_, wanted))) {
    return number.allowed.span_from(wanted)
  }

  chosen = Int(@knob(:span, target.frame, target.id))
  if chosen > 0 { spans[chosen - 1] } else { number.allowed.span_from(value) }
}

// A part whose offset is past the end would be left as trailing bytes. So it's only written to
// learn its size, and then taken away, with all that's inside it.
pub fn Writer.leave_out(edit self, target: Target) {
  // A record that won't be in the file needn't fit in it, and `nothing` would be a worse test.
  if @plan.filled.has(target.id) and not @layout.fields[target.id].is_sized { return }

  (end, parts, blanks, first_slot) = (@end(), @parts.size, @blanks.size, @slots.size)
  @field(target.frame, target.id)
  @sheet.end_at(end)
  @parts.truncate(parts)
  @blanks.truncate(blanks)
  @slots[first_slot..].fill(Slot {})
  @left_out = target
}

// Writes a part over the bytes from `start` on. They keep their values, unless it `overwrites`
// them.
pub fn Writer.field_over(edit self, part: Target, start: Size, overwrites: Bool) {
  earlier = @sheet.split_off(start)
  @field(part.frame, part.id)
  lost = if overwrites { min(@end() - start, earlier.size) } else { 0 }
  @sheet.put(start + lost, earlier[lost..])
}

// Writes a part at `start`, on an emptied sheet. Returns false if the part is left out.
pub fn Writer.field_alone(edit self, part: Target, start: i128) -> Bool {
  @check_room(start)
  @sheet.restart_at(Int(start))
  @is_cut = false
  if @need(part) is :left_out {
    @leave_out(part)
    @sheet.restart_at(Int(start))
    return false
  }

  if @can_be_read(part) {
    @field(part.frame, part.id)
  } else {
    @slot(part.frame, part.id).start = @sheet.start
  }

  true
}

// A reader finds nothing of a part if the file ends before its offset, its count or its tag does.
fn Writer.can_be_read(self, part: Target) -> Bool {
  field = @layout.fields[part.id]
  @is_whole(part.frame, @layout.pointer(part.id).offset)
    and (if field.count is :given_by(count) { @is_whole(part.frame, count) } else { true })
    and (if field.shape is :choice(choice) { @is_whole(part.frame, choice.tag) } else { true })
}

// Goes on with another sheet, and drops the bytes of this one.
pub fn Writer.change_sheet(edit self, take sheet: Sheet) {
  proved require sheet.start + sheet.bytes.size <= @plan.max_bytes

  @sheet = sheet
}

// Drops what lies past a cut, from the bytes and from what the sizes and checksums go by.
pub fn Writer.end_file_at(edit self, end: Size) {
  @sheet.end_at(end)
  @is_cut = true
  for edit slot in @slots {
    slot.start = min(slot.start, end)
    slot.size = min(slot.size, end - slot.start)
  }
}

pub fn Writer.finish(take self) -> Draft {
  @draft.work = @work()
  if not @draft.seals.records.is_empty() {
    // A part that's left out had a size for the repairs, but has no bytes for a checksum.
    if @left_out is some(part) { @slot(part.frame, part.id) = Slot {} }
    @draft.seals.slots = @slots.take()
  }

  Draft { ..take @draft, bytes: (take @sheet).into_bytes() }
}

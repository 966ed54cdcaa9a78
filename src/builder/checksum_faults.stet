// Seals a draft at once, where it takes the true checksums to tell which faults it has.
import ../layouts { FieldId, Layout, Number }
import ../plans { Plan }
import ./seals { Seals }
import ./drafts { Draft, data_byte }

const other_data_byte: u8 = 'b'

// Whether a checksum can have its fault depends on its true value, so these seals can't wait. If it
// can't, one item of each free field under it is tried with another value.
pub fn spoil(layout: Layout, plan: Plan, edit draft: Draft) {
  claim if drafts.is_measured(plan, old draft) { drafts.is_measured(plan, draft) }

  seals = draft.take_seals()
  if seals.apply(layout, edit draft.bytes) { return draft.show(plan.case) }
  work_of_one_try = draft.work
  for id, at in free_items(layout, seals, draft.bytes.size) {
    rewrite(layout, plan, edit draft.bytes, id, at, is_usual: false)
    if seals.apply(layout, edit draft.bytes) { return draft.show(plan.case) }
    rewrite(layout, plan, edit draft.bytes, id, at, is_usual: true)
    draft.work += work_of_one_try
  }
}

// Returns where to find an item of each plain integer or `bytes` that goes into the faulty
// checksum.
fn free_items(layout: Layout, seals: Seals, file_size: Size) -> Map<FieldId, Size> {
  is_input = seals.inputs_to_fault(layout, file_size)
  var items = Map<FieldId, Size>()
  for (record, base) in seals.all_records {
    for id in layout.records[record].first..layout.records[record].end {
      width = match layout.fields[id].shape {
        :byte => 1
        :number(Number { role: :plain, format, .. }) => format.width
        else => continue
      }

      slot = seals.slots[base + id]
      if slot.size > 0 and is_input[slot.start] { items[id] = slot.start + slot.size - width }
    }
  }

  items
}

// Gives a free item its usual value, or else the next that's allowed, if there is one.
fn rewrite(layout: Layout, plan: Plan, edit file: [u8], id: FieldId, at: Size, is_usual: Bool) {
  :number(Number { format, allowed, .. }) = layout.fields[id].shape else {
    file[at] = if is_usual { data_byte } else { other_data_byte }
    return
  }

  usual = plan.defaults[id]
  value = if is_usual { usual } else { allowed.at_least(usual + 1) else usual }
  format.store(value, edit file[at..at + format.width])
}

// Its uses cover each other, so they're only right if writing them again changes nothing.
pub fn check_repeated(layout: Layout, edit draft: Draft, id: FieldId) {
  seals = draft.take_seals()
  seals.apply(layout, edit draft.bytes)
  var again = copy draft.bytes
  seals.apply(layout, edit again)
  if again != draft.bytes { draft.add_strain(1, :breaks(:of_field(id, :checksum))) }
}

// The checksums of a file that's been built. They wait until every other byte is final. Most of the
// search's drafts are dropped without ever needing them, so even finding their bytes is put off.
import ../checksums { Damage, Site, Stretch }
import ../layouts { FieldId, Layout, RecordId }
import ./slots { Base, Slot }

pub data Seals {
  records: Map<FieldId, List<Base>> = Map(),  // those that have each checksum
  slots: List<Slot> = [],
  fault: (Base, FieldId, Damage)? = none,  // the one that's to be wrong
  // only listed for that fault, which may need other data
  all_records: List<(RecordId, Base)> = [],
}

pub fn Seals.add(edit self, base: Base, id: FieldId) { @records.get_or_insert(id, []).push(base) }

// Writes each checksum, after those that it covers. Returns whether the file got the fault, which
// the true value may rule out.
pub fn Seals.apply(self, layout: Layout, edit file: [u8]) -> ignorable Bool {
  var has_fault = false
  for id, checksum in layout.checksums {
    bases = @records.get(id) else continue
    format = layout.number(id).format
    for base in bases {
      site = @site(layout, base, id, file.size) else continue
      var value = checksum.algorithm.value_in(file, site)
      if @fault is some((faulty_base, faulty_id, damage))
          and (faulty_base, faulty_id) == (base, id)
          and damage.done_to(value, format.width) is some(wrong) {
        (value, has_fault) = (wrong, true)
      }

      format.store(value, edit file[site.own.start..site.own.end])
    }
  }

  has_fault
}

// Returns none if the checksum is cut short, or left out of the file.
fn Seals.site(self, layout: Layout, base: Base, id: FieldId, file_size: Size) -> Site? {
  own = @slots[base + id]
  if own.size < layout.number(id).format.width { return none }
  extent = layout.checksums[id].extent
  start = layout.first_field(extent).map(first => @slots[base + first].start) else 0
  Site {
    own: Stretch { start: own.start, end: own.start + own.size },
    covered: Stretch { start, end: start + slots.measure(layout, @slots, base, extent, file_size) },
  }
}

// Returns a checksum of the whole file that's in it twice, which only a faulty count can cause.
pub fn Seals.repeated(self, layout: Layout) -> FieldId? {
  for id, bases in @records {
    if bases.size > 1 and layout.checksums[id].extent is :file { return id }
  }

  none
}

// Returns whether each byte of the file goes into the faulty checksum, directly or through another.
pub fn Seals.inputs_to_fault(self, layout: Layout, file_size: Size) -> List<Bool> {
  var is_input = List.filled(file_size, false)
  if @fault is some((base, id, _)) { is_input[@slots[base + id].start] = true }
  for id in layout.checksums.keys().reversed() {
    bases = @records.get(id) else continue
    for base in bases {
      Site { own, covered } = @site(layout, base, id, file_size) else continue
      if is_input[own.start] { is_input[covered.start..covered.end].fill(true) }
    }
  }

  is_input
}

// Where the builder put each field of each record in a file.
import ../layouts { Extent, FieldId, Layout }

pub data Slot { start: Size = 0, size: Size = 0, value: i128 = 0 }

// One record in the file. Its field `id` has the slot `base + id`.
pub type Base = Int

pub fn measure(layout: Layout, slots: [Slot], base: Base, extent: Extent, file_size: Size) -> Int {
  match extent {
    :file => file_size
    :field(id) => slots[base + id].size
    :run(first, last) => {
      var total = 0
      for id in first..=last {
        if layout.fields[id].pointer is none { total += slots[base + id].size }
      }

      total
    }
  }
}

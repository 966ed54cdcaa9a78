// Which checksums cover which others, going by what they name and not by where their bytes fall.
import graph
import ./layouts { Field, FieldId, Layout }

// Checksums that cover each other. A field is in it twice if two uses of it do.
pub data Ring { members: List<FieldId> }

// Returns a layout's checksums, each after those that it covers.
pub fn in_order(layout: Layout) -> List<FieldId> {
  whole = whole_file_checksums(layout)
  if whole.size > 1 { fail Ring { members: whole } }

  ids = layout.checksums.keys()
  edges = ids.flat_map(id => covered_by(layout, id).map(other => (id, other)))
  match graph.dependency_order(ids, edges) {
    :sorted(order) => order
    :cycle(members) => fail Ring { members: members.sorted() }
  }
}

// This leaves out whether one checksum of the file covers another, since they may never meet.
fn covered_by(layout: Layout, id: FieldId) -> List<FieldId> {
  extent = layout.checksums[id].extent
  if extent is :file {
    return layout.checksums.filter((_, other) => other.extent is not :file).keys()
  }

  layout.fields_within(extent).filter(other => other != id and layout.checksums.has(other))
}

// Returns as many checksums of `this file` as one valid file can hold, but stops at two.
fn whole_file_checksums(layout: Layout) -> List<FieldId> {
  var held = List.filled(layout.records.size, List<FieldId>())
  for id, field in layout.fields {
    item: List<FieldId> = if layout.checksums.get(id)?.extent is some(:file) {
      [id]
    } else {
      field.shape.records().map(record => held[record]).max_by(ids => ids.size) else []
    }

    held[field.record].extend(item)
    if can_repeat(layout, field) { held[field.record].extend(item) }
    held[field.record].truncate(2)
  }

  held[layout.root()]
}

fn can_repeat(layout: Layout, field: Field) -> Bool {
  match field.count {
    :one => false
    :fixed(count) => count > 1
    :given_by(count) => layout.number(count).allowed.highest() > 1
  }
}

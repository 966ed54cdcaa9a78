// A layout's rules, and the cases that a set of files should show.
import ./checksums { Damage }
import ./layouts { Field, FieldId, Layout, Number }
import ./numbers

pub type Rule = complete | no_trailing | of_field(FieldId, Clause)
pub type Clause = range | tag | size | checksum | magic | padding | in_bounds | aligned | separate

pub type Case = valid(Boundary) | faulty(Fault)

// A limit or an alternative that a valid file can have.
pub type Boundary =
  | value(FieldId, i128)
  | records(FieldId, i128)  // a count, where each of its optional choices holds that many records
  | padding(FieldId, i128)  // how many bytes it takes
  | gap(FieldId)  // Unused bytes come before the field, so a reader has to follow its offset.
  | shared(FieldId)  // The field overlaps a part that's read before it, as the layout allows.
  | trailing  // Spare bytes follow the last part, as the layout allows.
  | ordinary  // Every valid file has this. It's wanted where a layout has no other boundary.

// One way to break a rule.
pub type Fault =
  | value(FieldId, i128)
  | size(FieldId, i128)  // how far it is above the true size
  | checksum(FieldId, Damage)
  | magic(FieldId, Size)  // the first byte that's wrong
  | padding(FieldId)
  | past_end(FieldId)
  | far_past_end(FieldId)      // The offset is as large as it can be.
  | misaligned(FieldId, i128)  // how far it is past a multiple of the alignment
  | overlap(FieldId)
  | cut(FieldId)
  | no_items(FieldId)  // The count is at its highest, and the file ends before the first item.
  | empty
  | trailing

pub fn Fault.rule(self, layout: Layout) -> Rule {
  match self {
    :value(id, _) => value_rule(layout, id)
    :size(id, _) => :of_field(id, :size)
    :checksum(id, _) => :of_field(id, :checksum)
    :magic(id, _) => :of_field(id, :magic)
    :padding(id) => :of_field(id, :padding)
    :past_end(id) | :far_past_end(id) => :of_field(id, :in_bounds)
    :misaligned(id, _) => :of_field(id, :aligned)
    :overlap(id) => :of_field(id, :separate)
    :cut(_) | :no_items(_) | :empty => :complete
    :trailing => :no_trailing
  }
}

pub fn value_rule(layout: Layout, id: FieldId) -> Rule {
  :of_field(id, if layout.number(id).role is :tag(_) { :tag } else { :range })
}

// Returns the field that the case is about, or none if it's about the whole file.
pub fn Case.field(self) -> FieldId? {
  match self {
    :valid(:value(id, _) | :records(id, _) | :padding(id, _) | :gap(id) | :shared(id)) => id
    :faulty(:value(id, _) | :size(id, _) | :checksum(id, _) | :magic(id, _) | :padding(id)) => id
    :faulty(:past_end(id) | :far_past_end(id) | :misaligned(id, _) | :overlap(id)) => id
    :faulty(:cut(id) | :no_items(id)) => id
    :valid(:trailing | :ordinary) | :faulty(:empty | :trailing) => none
  }
}

// Returns none unless `other` is this case, or the same field with another number.
pub spec fn Case.distance_to(self, other: Case) -> Int? {
  match (self, other) {
    (:valid(:value(id, a)), :valid(:value(other_id, b)))
      | (:valid(:records(id, a)), :valid(:records(other_id, b)))
      | (:valid(:padding(id, a)), :valid(:padding(other_id, b)))
      | (:faulty(:value(id, a)), :faulty(:value(other_id, b))) => if id == other_id {
        max(a - b, b - a)
      } else {
        none
      }
    else => if other == self { 0 } else { none }
  }
}

// Returns every rule, even one that no file could break. So it doesn't go by `wanted`.
pub fn rules(layout: Layout) -> List<Rule> {
  var all = List<Rule>()
  for id, field in layout.fields {
    match field.shape {
      :number(number) => {
        if number.has_rule { all.push(value_rule(layout, id)) }
        if number.role is :size(_) { all.push(:of_field(id, :size)) }
        if number.role is :checksum { all.push(:of_field(id, :checksum)) }
      }
      :magic(_) => all.push(:of_field(id, :magic))
      :padding(_) => all.push(:of_field(id, :padding))
      :byte | :record(_) | :choice(_) => {}
    }

    pointer = field.pointer else continue
    all.push(:of_field(id, :in_bounds))
    if pointer.alignment > 1 { all.push(:of_field(id, :aligned)) }
    if not layout.allows_overlap { all.push(:of_field(id, :separate)) }
  }

  all.push(:complete)
  if not layout.allows_trailing { all.push(:no_trailing) }
  all
}

// Returns the cases to look for: first the valid ones, and then the faulty ones.
pub fn wanted(layout: Layout) -> List<Case> {
  ids = List.filled_by(layout.fields.size, id => id)
  var faults = ids.flat_map(id => content_faults(layout, id) + placement_faults(layout, id))
  faults.push(:empty)
  if not layout.allows_trailing { faults.push(:trailing) }
  var valid = ids.flat_map(id => boundaries(layout, id)).map(boundary => Case.valid(boundary))
  if valid.is_empty() { valid.push(:valid(:ordinary)) }

  // This comes last, so that its file saves no other boundary from being looked for.
  if layout.allows_trailing { valid.push(:valid(:trailing)) }
  valid + faults.map(fault => Case.faulty(fault))
}

fn boundaries(layout: Layout, id: FieldId) -> List<Boundary> {
  field = layout.fields[id]
  var all: List<Boundary> = match field.shape {
    :number(Number { role: :checksum, .. }) => []
    :number(number) => numbers.edges(number.allowed.spans).map(value => Boundary.value(id, value))
    :padding(alignment) => [:padding(id, 0), :padding(id, alignment - 1)]
    :byte | :magic(_) | :record(_) | :choice(_) => []
  }

  if field.shape is :number(number)
      and number.role is :count
      and not number.optional_choices.is_empty()
      and number.allowed.highest() > 0 {
    all.push(:records(id, number.allowed.highest()))
  }

  if field.pointer is not none { all.push(:gap(id)) }
  if field.pointer is not none and layout.allows_overlap { all.push(:shared(id)) }
  all.dedup()
  all
}

fn content_faults(layout: Layout, id: FieldId) -> List<Fault> {
  field = layout.fields[id]
  var all = List<Fault>()
  match field.shape {
    :number(number) => {
      for hole in number.allowed.holes_in(number.format.span()) {
        if number.allowed.has(hole.low - 1) { all.push(:value(id, hole.low)) }
        if number.allowed.has(hole.high + 1) { all.push(:value(id, hole.high)) }
      }

      if number.role is :size(_) { all.extend([:size(id, -1), :size(id, 1)]) }
      if number.role is :checksum {
        for damage in [Damage.lowest_bit, :highest_bit, :zero] { all.push(:checksum(id, damage)) }
      }
    }
    :magic(bytes) => all.extend([:magic(id, 0), :magic(id, bytes.size - 1)])
    :padding(_) => all.push(:padding(id))
    :byte | :record(_) | :choice(_) => {}
  }

  // A file that ends inside a record ends inside one of that record's fields.
  is_leaf = field.shape is not :record(_) | :choice(_)
  if is_leaf and not is_first_byte(layout, id) { all.push(:cut(id)) }
  if field.count is :given_by(count) and layout.number(count).allowed.highest() > 1 {
    all.push(:no_items(id))
  }

  all.dedup()
  all
}

// Whether the field is just the file's first byte, so that the empty file is the one that cuts it.
fn is_first_byte(layout: Layout, id: FieldId) -> Bool {
  var first = layout.records[layout.root()].first
  while layout.fields[first] is Field { shape: :record(inner), count: :one, .. } {
    first = layout.records[inner].first
  }

  shape = layout.fields[id].shape
  is_one_byte = (shape is :number(number) and number.format.width == 1) or (shape is :magic([_]))
  id == first and is_one_byte and layout.fields[id].count is :one
}

fn placement_faults(layout: Layout, id: FieldId) -> List<Fault> {
  pointer = layout.fields[id].pointer else return []
  var all: List<Fault> = [:past_end(id), :far_past_end(id)]
  if pointer.alignment > 1 { all.push(:misaligned(id, 1)) }

  // This one catches a reader that checks for too small an alignment.
  if pointer.alignment > 3 { all.push(:misaligned(id, pointer.alignment / 2)) }
  if not layout.allows_overlap { all.push(:overlap(id)) }
  all
}

pub fn Rule.name_in(self, layout: Layout) -> Text {
  match self {
    :complete => "complete"
    :no_trailing => "no_trailing"
    :of_field(id, clause) => "{layout.name_of(id)}.{clause.name}"
  }
}

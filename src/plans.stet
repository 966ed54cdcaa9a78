// A plan says where in a file one case goes, and what the rest of the file holds at first.
import ./cases { Case }
import ./knobs { Instance, Knob, Knobs, Scope }
import ./layouts { Alignment, FieldId, Layout, Number, RecordId }
import ./numbers

pub type MaxBytes = Int where it >= 1

pub data Plan {
  case: Case,
  route: List<FieldId>,  // the fields that lead from the file's record to the case's field, and it
  method: Method,
  reach: Reach,
  is_arranged: Bool,      // The parts go where their offsets allow, and not one after another.
  filled: List<FieldId>,  // choices in the case's record whose tags have to name a record
  defaults: List<i128>,   // each field's value, or for an offset, the gap before what it points at
  apart: Set<FieldId>,    // sized fields whose contents share no knob with what's outside them
  max_bytes: MaxBytes,
}

// There's more than one way to make some cases, and one may work where another breaks more rules.
pub type Method =
  // Every case has this one. A cut drops one byte, and an overlap shares the end of the part
  // before, which stays as it is.
  | direct
  | whole_item  // A cut drops the field's last item.
  | overwrite   // An overlap writes over the end of the part before.
  | same_start  // An overlap starts where the part before does, or in a valid file, its twin.
  | fill_up     // Spare bytes go on until the file has a size that's allowed.
  | no_item     // A tag names a record, but its array starts at its lowest count, which may be 0.
  | empty_part  // An offset takes its value wherever that points, since its part is empty.
  | pinned      // An arranged part goes where the case's offset points, and the others make way.
  | any_item    // Padding is tested in whichever item has some, and not just in the last.

// How far the search goes. Each reach includes those before it, and waits until they fall short.
pub type Reach =
  | narrow   // Parts follow one another, and a size heads for its nearest allowed value.
  | wider    // Parts are arranged, sizes head for each span, and padding gets each count.
  | sharing  // Parts that have no place of their own also share bytes.
  | spare    // Spare bytes also give the file a size that's allowed.

fn Reach.uses_allowance(self) -> Bool { self is :sharing | :spare }

pub fn Reach.arranges(self, layout: Layout) -> Bool {
  @shares(layout)
    or (self is not :narrow and (layout.has_listed_offset() or layout.may_have_two_parts()))
}

pub fn Reach.shares(self, layout: Layout) -> Bool {
  @uses_allowance()
    and layout.allows_overlap
    and layout.fields.any(field => field.pointer is not none)
}

pub fn is_fault_in_file_checksum(layout: Layout, case: Case) -> Bool {
  case is :faulty(:checksum(id, _)) and layout.checksums[id].extent is :file
}

// Returns none unless the case is about padding.
pub fn padding_alignment(layout: Layout, case: Case) -> Alignment? {
  :padding(alignment) = layout.fields[try case.field()].shape else return none
  alignment
}

// Returns the alignment of the padding that the plan goes out of its way for.
pub fn Plan.sought_padding(self, layout: Layout) -> Alignment? {
  if @reach is :narrow { none } else { padding_alignment(layout, @case) }
}

pub fn Plan.scope_inside(self, layout: Layout, field: FieldId, outer: Scope) -> Scope {
  if not layout.fields[field].is_sized { return outer }
  id = outer.innermost_apart *% 1_000_003 +% u64(field + 1)
  Scope { id, innermost_apart: if @apart.has(field) { id } else { outer.innermost_apart } }
}

// Returns the fields that a size measures, and that have a scope inside them which is also used
// elsewhere. Keeping any other field apart would change nothing.
pub fn sharing_fields(layout: Layout, size: FieldId) -> List<FieldId> {
  :number(Number { role: :size(extent), .. }) = layout.fields[size].shape else return []
  extent.fields().filter(id => {
    layout.fields_inside(id).any(inner => {
      field = layout.fields[inner]
      field.is_sized and not field.shape.records().is_empty() and routes_to(layout, inner).size > 1
    })
  })
}

// A record that's used in many places is only tried in this many of them.
const max_routes = 8

// Returns the plans to try for a case, with the plainest first.
pub fn for_case(layout: Layout, case: Case, max_bytes: MaxBytes, reaches: [Reach]) -> List<Plan> {
  claim every plan in result { plan.case == case and plan.max_bytes == max_bytes }

  // Even a fault with `nothing` comes before one that uses what the layout allows.
  with_reaches(layout, case, max_bytes, reaches.filter(reach => not reach.uses_allowance()))
    + with_reaches(layout, case, max_bytes, reaches.filter(reach => reach.uses_allowance()))
}

fn with_reaches(layout: Layout, case: Case, max_bytes: MaxBytes, reaches: [Reach]) -> List<Plan> {
  claim every plan in result { plan.case == case and plan.max_bytes == max_bytes }

  if reaches.is_empty() { return [] }
  defaults = default_values(layout, edge_number(layout, case))
  routes: List<List<FieldId>> = if case.field() is some(id) { routes_to(layout, id) } else { [[]] }
  apart = Set.of(case.field().map(id => sharing_fields(layout, id)) else [])
  var all = List<Plan>()
  for filled in choices_to_fill(layout, case) {
    for reach in reaches {
      is_arranged = reach.arranges(layout)
      for route in routes {
        for method in methods_for(layout, case, filled, route, reach) {
          all.push(Plan {
            case,
            route,
            method,
            reach,
            is_arranged,
            filled,
            defaults,
            apart,
            max_bytes,
          })
        }
      }
    }
  }

  all
}

// Returns the sets of choices that have to name a record, in the order to try them. A reader may
// ignore the count or the offset of `nothing`. So a fault in one is tried with all of its optional
// choices, then with each alone, and only then with none.
fn choices_to_fill(layout: Layout, case: Case) -> List<List<FieldId>> {
  subject = match case {
    :valid(:records(id, _)) => return [layout.number(id).optional_choices]
    :faulty(:value(id, _) | :cut(id)) => id
    :faulty(:past_end(id) | :far_past_end(id) | :misaligned(id, _)) => layout.pointer(id).offset
    else => return [[]]
  }

  :number(Number { optional_choices: all, .. }) = layout.fields[subject].shape else return [[]]
  var attempts: List<List<FieldId>> = [all]
  for id in all { attempts.push_unique([id]) }
  attempts.push_unique([])
  attempts
}

fn methods_for(
  layout: Layout,
  case: Case,
  filled: [FieldId],
  route: [FieldId],
  reach: Reach,
) -> List<Method> {
  is_arranged = reach.arranges(layout)
  var methods: List<Method> = match case {
    :faulty(:cut(_)) => [:direct, :whole_item]
    :faulty(:overlap(_)) | :valid(:shared(_)) if is_arranged => [:same_start, :direct]
    :valid(:value(id, _)) | :faulty(:value(id, _))
      if is_arranged and layout.number(id).role is :offset(_) => [:pinned, :direct]
    :faulty(:overlap(_)) => [:direct, :overwrite, :same_start]
    :valid(:shared(_)) => [:same_start, :direct, :overwrite]
    :valid(:trailing) if reach is not :spare => [:direct, :fill_up]
    :valid(:value(id, _)) | :faulty(:value(id, _))
      if layout.number(id).role is :offset(part) and layout.can_be_empty(part) => [
        :direct,
        :empty_part,
      ]
    else => [:direct]
  }

  if filled is [id] and layout.fields[id].count is :given_by(count) and case.field() != count {
    methods.insert(1, :no_item)
  }

  is_in_array = route.any(id => layout.fields[id].count is not :one)
  if reach is not :narrow and is_in_array and padding_alignment(layout, case) is not none {
    methods.push(:any_item)
  }

  methods
}

fn routes_to(layout: Layout, id: FieldId) -> List<List<FieldId>> {
  var routes = List<List<FieldId>>(), unfinished: List<List<FieldId>> = [[id]]
  while routes.size < max_routes and unfinished.pop() is some(route) {
    record = layout.fields[route[0]].record
    if record == layout.root() { routes.push(route) }
    for user, field in reverse layout.fields {
      if field.shape.records().has(record) { unfinished.push([user] + route) }
    }
  }

  routes.sorted_by(route => route.size)
}

// Returns the counts and tags that put the plan's field in the file.
pub fn Plan.starting_knobs(self, layout: Layout) -> Knobs {
  // A part can most easily overlap its twin, so that takes two of each record.
  needs_twin = @case is :faulty(:overlap(_)) or @method is :same_start
  var knobs = Knobs(), scope = Scope {}
  for step, id in @route {
    field = layout.fields[id]
    next = @route.get(step + 1)
    instances: List<Instance> = if needs_twin { [:on_route, :first(scope.id)] } else { [:on_route] }
    if field.count is :given_by(count) {
      allowed = layout.number(count).allowed
      items = if needs_twin and next is not none { 2 } else { 1 }
      value = if @case == :faulty(:no_items(id)) { none } else { allowed.at_least(items) }
      for instance in instances {
        knobs[Knob { kind: :count, field: count, instance }] = value else allowed.highest()
      }
    }

    if field.shape is :choice(choice) and next is some(inner) {
      tags = choice.alternatives.filter((_, record) => record == layout.fields[inner].record)
      for instance in instances {
        knobs[Knob { kind: :tag, field: choice.tag, instance }] = tags.keys()[0]
      }
    }

    scope = @scope_inside(layout, id, scope)
  }

  for id in @filled {
    knob = Knob { kind: :tag, field: layout.choice(id).tag, instance: :on_route }
    set_knob(layout, edit knobs, knob, @default_for(layout, knob))
    if @method is :no_item | :empty_part and layout.fields[id].count is :given_by(field) {
      knobs[Knob { ..knob, kind: :count, field }] = @defaults[field]
    }
  }

  if @case is :valid(:value(field, tag)) and layout.number(field).role is :tag(_) {
    set_knob(layout, edit knobs, Knob { kind: :tag, field, instance: :on_route }, tag)
  }

  knobs
}

// Returns the value of a knob that isn't set. The search drops the knobs of a record that it takes
// out of the file, so a tag that has to name a record can't rely on where it started.
pub fn Plan.default_for(self, layout: Layout, knob: Knob) -> i128 {
  id = @filled.first_where(
    id => knob == Knob { kind: :tag, field: layout.choice(id).tag, instance: :on_route }
  ) else return @defaults[knob.field]
  smallest_alternative(layout.choice(id).without_nothing(), smallest_sizes(layout)).0
}

// Returns the values that the search may give a knob for the choice's tag.
pub fn Plan.tags_for(self, layout: Layout, id: FieldId, instance: Instance) -> List<i128> {
  choice = layout.choice(id)
  needs_record = instance is :on_route and @filled.has(id)
  choice.alternatives.keys().filter(tag => not needs_record or choice.record_for(tag) is not none)
}

// A tag changes nothing in an empty array, so one that names a record gives its array an item too.
pub fn set_knob(layout: Layout, edit knobs: Knobs, knob: Knob, value: i128) {
  knobs[knob] = value
  :tag(id) = layout.number(knob.field).role else return
  :given_by(field) = layout.fields[id].count else return
  count = Knob { ..knob, kind: :count, field }
  if not layout.choice(id).shows_alternative(value, knobs.get(count) else 0)
      and layout.number(field).allowed.at_least(1) is some(items) {
    knobs[count] = items
  }
}

// While one field is at its nth limit, so is every other plain number. A few files then have the
// limits of all of them.
fn edge_number(layout: Layout, case: Case) -> Size {
  :valid(:value(id, value)) = case else return 0
  numbers.edges(layout.number(id).allowed.spans).count(edge => edge < value)
}

// Counts, tags and gaps start where they make the file small.
fn default_values(layout: Layout, edge: Size) -> List<i128> {
  sizes = smallest_sizes(layout)
  layout.fields.map(field => {
    :number(number) = field.shape else return i128(0)
    match number.role {
      :plain => {
        edges = numbers.edges(number.allowed.spans)
        edges[edge % edges.size]
      }
      :count => number.allowed.lowest()
      :tag(choice) => smallest_alternative(layout.choice(choice), sizes).0
      :offset(_) | :size(_) | :checksum => 0
    }
  })
}

// Estimates each record's smallest size, with the most padding that it could need. These are floats
// because nested arrays can describe more bytes than any integer holds.
fn smallest_sizes(layout: Layout) -> List<F64> {
  var sizes = List.filled(layout.records.size, 0.0)
  for field in layout.fields {
    count: i128 = match field.count {
      :one => 1
      :fixed(fixed) => fixed
      :given_by(id) => layout.number(id).allowed.lowest()
    }

    item_size = match field.shape {
      :number(number) => F64(number.format.width)
      :byte => 1.0
      :magic(bytes) => F64(bytes.size)
      :padding(alignment) => F64(alignment - 1)
      :record(record) => sizes[record]
      :choice(choice) => smallest_alternative(choice, sizes).1
    }

    if count > 0 { sizes[field.record] += F64(u64(count)) * item_size }
    if field.pointer is some(pointer) { sizes[field.record] += F64(pointer.alignment - 1) }
  }

  sizes
}

// Returns the alternative's tag and its size.
fn smallest_alternative(choice: layouts.Choice, sizes: [F64]) -> (i128, F64) {
  all = choice.alternatives.map((tag, record) => (tag, record.map(id => sizes[id]) else 0.0))
  all.min_by(each => each.1) else panic("a choice has an alternative")
}

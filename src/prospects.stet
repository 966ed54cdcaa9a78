// Which searches are worth their time, for a case that has no file yet.
import ./cases { Boundary, Case }
import ./excuses { Excuse }
import ./layouts { Layout, Number }
import ./plans { MaxBytes, Reach }

// A file that's made for a later case may have a boundary too, so further reaches can wait for
// that. A fault needs a file of its own, and gets them all at once.
pub fn first_reaches(layout: Layout, case: Case, max_bytes: MaxBytes) -> List<Reach> {
  if case is :valid(_) { [:narrow] } else { useful_reaches(layout, case, max_bytes) }
}

// Whether to try a further reach for a boundary, given how its search has fallen short so far.
pub fn is_worth_retrying(
  layout: Layout,
  boundary: Boundary,
  excuse: Excuse,
  max_bytes: MaxBytes,
  reach: Reach,
) -> Bool {
  not is_beyond_help(layout, boundary, excuse, max_bytes, reach)
    and can_help(layout, :valid(boundary), max_bytes, reach)
}

pub fn useful_reaches(layout: Layout, case: Case, max_bytes: MaxBytes) -> List<Reach> {
  Reach.all.filter(reach => can_help(layout, case, max_bytes, reach))
}

// Whether the layout and the case give the reach anything to try.
fn can_help(layout: Layout, case: Case, max_bytes: MaxBytes, reach: Reach) -> Bool {
  if case is :faulty(:value(id, value))
      and layout.number(id).role is :size(_) | :offset(_)
      and value > max_bytes {
    return reach is :narrow
  }

  match reach {
    :narrow => true
    :wider => plans.padding_alignment(layout, case) is not none
      or layout.has_listed_size()
      or reach.arranges(layout)
    :sharing => reach.shares(layout)
    :spare => layout.allows_trailing
      and case is not :faulty(:cut(_) | :no_items(_) | :empty)
      and (plans.is_fault_in_file_checksum(layout, case)
        or layout.fields.any(field => field.shape is :number(Number { role: :size(:file), .. })))
  }
}

// Whether the search already came as near as a further reach could be expected to.
fn is_beyond_help(
  layout: Layout,
  boundary: Boundary,
  excuse: Excuse,
  max_bytes: MaxBytes,
  reach: Reach,
) -> Bool {
  :value(id, limit) | :records(id, limit) = boundary else return false
  if excuse.nearest is none or (reach is :spare and layout.number(id).role is :size(:file)) {
    return false
  }

  if limit > max_bytes { return excuse.obstacle is :too_large }

  // An empty part can lie anywhere in a file, so the order of the parts isn't what's in its way.
  reach is :wider
    and layout.number(id).role is :offset(part)
    and layout.can_be_empty(part)
    and not layout.has_listed_offset()
    and not layout.has_listed_size()
}

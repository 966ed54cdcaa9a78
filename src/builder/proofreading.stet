// Asks the reference reader about the few drafts whose strain the builder can't know by itself.
import ../layouts { Layout }
import ../plans { Plan }
import ../reader
import ./drafts { Draft }

pub fn is_needed(plan: Plan, draft: Draft) -> Bool {
  plan.case is :valid(:shared(_))
    or not draft.sharers.is_empty()
    or (plan.is_arranged and plan.case is :valid(:gap(_)))  // An empty part may lie in the gap.
}

// Shared bytes can read as other counts and offsets than were written. Even if that breaks no rule,
// it could leave spare bytes, or lead a reader through far more than the `fields` written.
pub fn check(layout: Layout, plan: Plan, edit draft: Draft, fields: Size) {
  shown = draft.shown else return
  most_faults = 1 + draft.sharers.size
  if draft.obstacle is not none {
    // Other strain saves the reader's time, but mustn't make the draft look better for that.
    return draft.add_strain(
      if draft.competitors > 0 { most_faults + draft.competitors } else { 0 },
      none,
    )
  }

  draft.take_seals().apply(layout, edit draft.bytes)
  findings = reader.inspect_within(layout, draft.bytes, fields, enough_faults: most_faults + 1)
    else return draft.add_strain(most_faults + draft.competitors, :no_place)
  others = findings.faults.filter(fault => shown != :faulty(fault))
  if others.first() is some(fault) {
    // Where several parts share bytes, this lets the search put them right one at a time.
    return draft.add_strain(
      min(others.size, most_faults) + draft.competitors,
      :breaks(fault.rule(layout)),
    )
  }

  has_stray_bytes = findings.boundaries.has(:trailing)
    and shown is not :valid(:trailing)
    and plan.reach is not :spare
  if not findings.shows(shown) or has_stray_bytes { draft.add_strain(1, :no_place) }
}

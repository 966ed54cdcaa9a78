// What a plan's case asks of a part's place, in whichever order the parts are written.
import ../layouts { FieldId, Layout, Number }
import ../numbers { Span, Values }
import ../plans { Plan }

pub type Need =
  | any_place
  | offset_in(Values)  // These take the place of the values that the offset allows.
  | gap
  | misaligned(i128)
  | overlap         // It starts where another part does, if it can.
  | overlap_at_end  // It shares the end of what's before it, or comes as near to that as it can.
  | left_out        // Its offset is past the end of the file.

// Returns how far past a multiple of its alignment the part has to start.
pub fn Need.excess(self) -> i128 {
  if self is :misaligned(amount) { amount } else { 0 }
}

// This is for a part whose record is on the plan's route. Nothing is asked of any other.
pub fn on_route(layout: Layout, plan: Plan, part: FieldId) -> Need {
  match plan.case {
    :valid(:gap(id)) if id == part => :gap
    :faulty(:misaligned(id, excess)) if id == part => :misaligned(excess)
    :faulty(:overlap(id)) | :valid(:shared(id)) if id == part => {
      if plan.method is :same_start { :overlap } else { :overlap_at_end }
    }
    :faulty(:past_end(id) | :far_past_end(id)) if id == part => :left_out
    :valid(:value(id, value)) | :faulty(:value(id, value)) if id == layout.pointer(part).offset =>
      for_offset(layout.number(id), plan, value)
    else => :any_place
  }
}

// Unless the method insists on the very value, it's left to the search to come near it.
fn for_offset(offset: Number, plan: Plan, wanted: i128) -> Need {
  if plan.method is :pinned | :empty_part {
    :offset_in(Values { spans: [Span { low: wanted, high: wanted }] })
  } else if plan.case is :faulty(_) {
    :offset_in(Values { spans: [offset.hole_around(wanted)] })
  } else {
    :any_place
  }
}

// What a plan's case asks of a part's place, in whichever order the parts are written.
import ../layouts { FieldId, Layout }
import ../numbers { Span, Values }
import ../plans { Plan }

pub type Need =
  | any_place
  | offset_of(i128)
  | faulty_offset_near(i128)  // It's left to the search to reach the very value.
  | gap
  | misaligned(i128)
  | overlap         // It starts where another part does, if it can.
  | overlap_at_end  // It shares the end of what's before it, or comes as near to that as it can.
  | left_out        // Its offset is past the end of the file.

// Returns how far past a multiple of its alignment the part has to start.
pub fn Need.excess(self) -> i128 {
  if self is :misaligned(amount) { amount } else { 0 }
}

// Returns the values that the part's offset has to have, in place of those that it allows.
pub fn Need.offsets(self, layout: Layout, part: FieldId) -> Values? {
  span = match self {
    :offset_of(value) => Span { low: value, high: value }
    :faulty_offset_near(value) => layout.number(layout.pointer(part).offset).hole_around(value)
    else => return none
  }

  Values { spans: [span] }
}

// This is for a part whose record is on the plan's route. Nothing is asked of any other.
pub fn on_route(layout: Layout, plan: Plan, part: FieldId) -> Need {
  match plan.case {
    :valid(:gap(id)) if id == part => :gap
    :faulty(:misaligned(id, excess)) if id == part => :misaligned(excess)
    :faulty(:overlap(id)) | :valid(:shared(id)) if id == part => {
      if plan.method is :same_start { :overlap } else { :overlap_at_end }
    }
    :faulty(:past_end(id) | :far_past_end(id)) if id == part => :left_out
    :valid(:value(id, value)) | :faulty(:value(id, value))
      if id == layout.pointer(part).offset => if plan.method is :pinned | :empty_part {
        :offset_of(value)
      } else if plan.case is :faulty(_) {
        :faulty_offset_near(value)
      } else {
        :any_place
      }
    else => :any_place
  }
}

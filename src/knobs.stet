// A knob is a number that the search may change, and that the builder then goes by.
import ./layouts { FieldId }

// A field occurs many times in an array, but has few knobs: one for the record on the route, and in
// each scope, one for the first other record and one for all the rest. That's enough to make a size
// grow in large steps, and then to adjust it in small ones.
pub data Knob { kind: Kind, field: FieldId, instance: Instance }
pub type Instance = on_route | first(ScopeId) | rest(ScopeId)
pub type Knobs = Map<Knob, i128>

// What a knob's number means.
pub type Kind =
  | count  // the count's value
  | tag  // the tag's value
  | gap  // for an offset, how many steps of its alignment come before a part that's in order
  | steps_back  // for an offset, how many of those steps such a part goes back to share bytes
  | skipped_places  // for an offset, how many places that would suit an arranged part it passes
  | span  // for a size that lists values, which span to head for, from 1, or 0 for the next one up

// Whether the number is an amount, and doesn't just name one of several alternatives.
pub fn Kind.is_amount(self) -> Bool {
  match self {
    :count | :gap | :steps_back | :skipped_places => true
    :tag | :span => false
  }
}

// A scope lets one size change while the others stay. Its id is a hash of the innermost sized field
// around a record, and of those further out that the plan keeps apart. Keeping them all apart would
// give a nested layout knobs for each of its places, so that's left for sizes that need it.
pub data Scope { id: ScopeId = 0, innermost_apart: ScopeId = 0 }
pub type ScopeId = u64

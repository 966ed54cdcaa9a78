// Sizes can hold each other out of range: by sharing the knobs of a record that they both use, when
// one has grown too far to satisfy a size around them, or when one heads for the wrong span. The
// ways out cost time, so they wait until a run has fallen short, and go by what hindered it.
import ../layouts { FieldId, Layout }
import ../plans { Plan }
import ./points { Score }

// How a run gets the sizes into range.
pub type Tactic =
  | together    // It lowers their total strain.
  | inside_out  // It gets inner sizes right first, whatever that does to outer ones.
  // It does that for each span that a size lists, since a near one may be out of reach.
  | each_span

pub data Tangle {
  tactic: Tactic = :together,
  starts_tangled: Bool = false,  // A starting point of this run had strain of several ranks.
  headings_tried: Set<List<i128>> = Set(),  // the spans that it has headed for, with the tags
  hindrance: Hindrance = Hindrance {},
}

// The sizes that were out of range in the best strained drafts that would have been nearer.
pub data Hindrance { score: Score? = none, misfits: Set<FieldId> = Set() }

// Returns whether the draft is better than an earlier one.
pub fn Hindrance.note(edit self, score: Score, misfits: Set<FieldId>) -> Bool {
  best = @score else score
  if best < score { return false }
  if @score != score { self = Hindrance { score } }
  @misfits.add_all(misfits)
  score < best
}

pub fn Tactic.is_inside_out(self) -> Bool { self is not :together }

pub fn Tangle.next_tactic(self, layout: Layout, plan: Plan, has_file: Bool) -> Tactic {
  if plan.reach is not :narrow and layout.has_listed_size() { return :each_span }
  is_stuck = not has_file and @starts_tangled and not @hindrance.misfits.is_empty()
  if is_stuck { :inside_out } else { @tactic }
}

// Returns the sized fields that should have knobs of their own, in a run with that tactic.
pub fn Tangle.fields_to_keep_apart(
  self,
  layout: Layout,
  plan: Plan,
  tactic: Tactic,
) -> List<FieldId> {
  misfits = @hindrance.misfits.keys()
  var sizes = copy misfits
  if tactic.is_inside_out() {
    sizes += misfits.flat_map(size => layout.sizes_just_inside(size))
  }

  // A field on the route has knobs of its own already.
  sizes.flat_map(size => plans.sharing_fields(layout, size)).filter(id => not plan.route.has(id))
}
